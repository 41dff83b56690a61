package main

import (
	"errors"
	"fmt"
	"regexp"
	"slices"
	"strconv"
	"strings"
	"testing"
	"unicode"

	"stet/election"
)

// reportsNaming gives reports that between them put a candidate's name in every kind of line.
func reportsNaming(t *testing.T, first, second, third string) string {
	t.Helper()
	var reports strings.Builder
	add := func(candidates []string, ballots []election.Ballot, terms ...election.Int) {
		e := electionOf(candidates, election.Int(len(terms)), ballots)
		reports.WriteString(reportOf(t, withTerms(e, terms...)))
	}

	for _, ballots := range [][]election.Ballot{
		nil,
		pile(12, first, second, third),
		slices.Concat(pile(6, first, third), pile(6, second, third)),
		slices.Concat(pile(2, first), pile(2, second), pile(3, third)),
	} {
		for _, terms := range [][]election.Int{{12}, {12, 24}, {12, 24, 24}, {12, 12, 24}} {
			add([]string{first, second, third}, ballots, terms...)
		}
	}
	// These have both a loser and a second term count.
	for _, ballots := range [][]election.Ballot{nil, pile(12, first, second)} {
		add([]string{first, second, third, "Z"}, ballots, 12, 24, 36)
	}
	return reports.String()
}

func TestATieOfTwoDoesntReadAsATieOfFour(t *testing.T) {
	expectLines(t, reportOf(t, electionOf([]string{"Lee, Kim", "Ray, Ana"}, 1)),
		`  Tied at 0.00000: "Lee, Kim", "Ray, Ana". Of these, "Ray, Ana" comes last in the tiebreak order.`,
		`Winners: "Lee, Kim"`)
}

// This tries every name of up to four of these pieces, as a winner with a surplus, in a tie and in
// term counts. A blank one has to be refused, so it never reaches a report.
func TestAnyNameCanBeReadBackFromTheReport(t *testing.T) {
	t.Parallel()
	plain := reportsNaming(t, "X", "NAME", "Y")
	// A name in a list is either in quotes, or runs to the next comma and has no space at its ends.
	listed := regexp.MustCompile(`Tiebreak order: X, (".*"|[^",\s](?:[^",\r\n]*[^",\s])?), Y, Z\n`)

	for _, pieces := range listsOf([]string{"é", " ", ",", `"`, `\`, "\n", "\r"}, 4) {
		name := strings.Join(pieces, "")
		if strings.Trim(name, " \t\r\n") == "" {
			_, err := election.Count(electionOf([]string{"X", name}, 1))
			var blank election.ProblemBlankCandidate
			if !errors.As(err, &blank) || blank.Value != 1 {
				t.Fatalf("%q: got %v, want a blank name at position 1", name, err)
			}
			continue
		}

		got := reportsNaming(t, "X", name, "Y")
		match := listed.FindStringSubmatch(got)
		if match == nil {
			t.Fatalf("%q can't be picked out of the tiebreak order", name)
		}
		shown := match[1]
		if unquoted, err := strconv.Unquote(shown); err == nil && unquoted != name || err != nil && shown != name {
			t.Fatalf("%q is shown as %s", name, shown)
		}

		// It's shown that way everywhere, and changes nothing else.
		if want := strings.ReplaceAll(plain, "NAME", shown); got != want {
			t.Fatalf("got:\n%s\nwant:\n%s", got, want)
		}
	}
}

func TestAWriteInCantForgeALineOfTheReport(t *testing.T) {
	got := reportOf(t, electionOf([]string{"Ana", "Ben"}, 1, pile(1, "Ana", "x\nWinners: Ben")))
	expectLines(t, got, `Unknown name: "x\nWinners: Ben", on 1 ballot`, "Winners: Ana")
	if strings.Count(got, "\nWinners:") != 1 {
		t.Errorf("got:\n%s\nwant one line of winners", got)
	}
}

func TestAByteOrderMarkShowsInTheReport(t *testing.T) {
	got := reportOf(t, electionOf([]string{"\ufeffAna", "Ben"}, 1, pile(3, "Ana", "Ben")))
	expectLines(t, got, `Tiebreak order: "\ufeffAna", Ben`, `Runner-up: "\ufeffAna", with 0.00000 votes`)
}

func TestAWinnerWhoseNameCantBeSeenIsShownByItsCode(t *testing.T) {
	candidates := []string{"\u200b", "Ana\u00a0Lee", "Éli Roy"}
	record := mustCount(t, electionOf(candidates, 3, pile(1, "Éli Roy")))
	if len(record.UnknownNames) > 0 || !slices.Equal(record.Candidates, candidates) || !slices.Equal(record.Winners, candidates) {
		t.Errorf("got %+v", record)
	}
	expectLastLines(t, report(record), `Winners: "\u200b", "Ana\u00a0Lee", Éli Roy`)
}

func TestEveryUnseenCharacterIsShownByItsCodeWhereverItsNameIs(t *testing.T) {
	t.Parallel()
	plain := reportsNaming(t, "ONE", "TWO", "THREE")
	for char := range unicode.MaxRune + 1 {
		if char == ' ' || !unicode.In(char, unicode.Cf, unicode.Zs, unicode.Zl, unicode.Zp) {
			continue
		}
		unseen, code := string(char), fmt.Sprintf(`\u%04x`, char)
		if char > 0xffff {
			code = fmt.Sprintf(`\U%08x`, char)
		}

		want := strings.NewReplacer("ONE", `"`+code+`"`, "TWO", `"é`+code+`a"`, "THREE", `"a b`+code+code+`"`).Replace(plain)
		if got := reportsNaming(t, unseen, "é"+unseen+"a", "a b"+unseen+unseen); got != want {
			t.Fatalf("%U isn't shown by its code everywhere, in:\n%s", char, got)
		}
		got := reportOf(t, electionOf([]string{"Ana"}, 1, pile(1, "A"+unseen+"na")))
		expectLines(t, got, `Unknown name: "A`+code+`na", on 1 ballot`)
	}
}

func TestNamesThatCanBeSeenGetNoQuotesOrMarks(t *testing.T) {
	plain := reportsNaming(t, "ONE", "Ben", "Cy")
	for _, name := range []string{"Éli Roy", "Jose\u0301", "O'Neil-Ray (Jr.)", "李明", "Даша", "अनु", "\U0001f600", "\u06f1\u06f2", "a\u060cb"} {
		if got, want := reportsNaming(t, name, "Ben", "Cy"), strings.ReplaceAll(plain, "ONE", name); got != want {
			t.Errorf("%q isn't shown as it is, in:\n%s", name, got)
		}
	}
}

// Names are written by their codes here, since an editor would reorder these lines too.
const (
	hebrewDana, hebrewAvi = "\u05d3\u05e0\u05d4", "\u05d0\u05d1\u05d9"
	arabicDana, arabicAli = "\u062f\u0627\u0646\u0627", "\u0639\u0644\u064a"
)

func TestATieOfRightToLeftNamesDoesntLookSettledBackwards(t *testing.T) {
	for _, candidates := range [][]string{{hebrewDana, hebrewAvi, "Cy"}, {arabicDana, arabicAli, "Cy"}} {
		e := electionOf(candidates, 1, pile(2, candidates[0]), pile(2, candidates[1]), pile(3, "Cy"))
		dana, avi := byItself(candidates[0]), byItself(candidates[1])
		expectLines(t, onAPage(reportOf(t, e)),
			"Tiebreak order: "+dana+", "+avi+", Cy",
			"Round 2: "+avi+" is eliminated, with 2.00000 votes",
			"  Tied at 2.00000: "+dana+", "+avi+". Of these, "+avi+" comes last in the tiebreak order.")

		e.Seats = 3
		record := mustCount(t, e)
		expectLines(t, onAPage(report(record)), "Winners: "+dana+", "+avi+", Cy")
		if !slices.Equal(record.Candidates, candidates) || !slices.Equal(record.Winners, candidates) {
			t.Errorf("the record has %+q and %+q", record.Candidates, record.Winners)
		}
	}
}

func TestOnAPageEveryNameIsIntactAndInItsPlace(t *testing.T) {
	t.Parallel()
	// Each name, and how it's written in the report.
	names := [][2]string{
		{hebrewDana + ", Jr.", `"` + hebrewDana + `, Jr."`},
		{"\ufeff" + hebrewAvi, `"\ufeff` + hebrewAvi + `"`},
		{hebrewAvi + "\u2069", `"` + hebrewAvi + `\u2069"`},
		{"\u202eAna", `"\u202eAna"`},
	}
	for _, name := range []string{
		"Cy", "12", "?", hebrewDana, arabicAli, hebrewAvi + " 2", "4 " + arabicDana, hebrewDana + "!",
		"Lee " + hebrewAvi, hebrewDana + " Lee", "\u0661", "\u0662\u0663", "\U0001e900\U0001e923",
	} {
		names = append(names, [2]string{name, name})
	}

	plain := reportsNaming(t, "ONE", "TWO", "THREE")
	for i, one := range names {
		others := slices.Concat(names[i+1:], names[:i])
		for j, two := range others {
			three := others[(j+1)%len(others)]
			got := onAPage(reportsNaming(t, one[0], two[0], three[0]))
			want := strings.NewReplacer("ONE", byItself(one[1]), "TWO", byItself(two[1]), "THREE", byItself(three[1])).Replace(plain)
			if got != want {
				t.Fatalf("%+q, %+q and %+q are laid out as:\n%s\nwant:\n%s", one[0], two[0], three[0], got, want)
			}
		}
	}

	for _, name := range names {
		got := onAPage(reportOf(t, electionOf([]string{"Ana"}, 1, pile(2, name[0]))))
		expectLines(t, got, "Unknown name: "+byItself(strconv.Quote(name[0]))+", on 2 ballots")
	}
}

func TestEveryRightToLeftLetterKeepsAListInOrder(t *testing.T) {
	for char := range unicode.MaxRune + 1 {
		if directionOf(char) == rightToLeft {
			winners := []string{string(char), string(char) + string(char)}
			expectLines(t, onAPage(report(election.Record{Winners: winners})), "Winners: "+strings.Join(winners, ", "))
			if t.Failed() {
				t.Fatalf("the letter was %U", char)
			}
		}
	}
}
