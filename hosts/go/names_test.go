package main

import (
	"fmt"
	"slices"
	"strconv"
	"strings"
	"testing"
	"time"
	"unicode"

	"stet/election"
)

// electionOf makes an election whose tiebreak order is its list of candidates.
func electionOf(candidates []string, seats election.Int, piles ...[]election.Ballot) election.Election {
	return election.Election{Candidates: candidates, Seats: seats, Tiebreak: candidates, Ballots: slices.Concat(piles...)}
}

// pile makes this many ballots, with one of these names at each rank.
func pile(size int, names ...string) []election.Ballot {
	return slices.Repeat([]election.Ballot{{Ranks: slices.Collect(slices.Chunk(names, 1))}}, size)
}

func expectLines(t *testing.T, report string, lines ...string) {
	t.Helper()
	for _, line := range lines {
		if !strings.Contains("\n"+report, "\n"+line+"\n") {
			t.Errorf("got:\n%s\nwant it to have the line %s", report, line)
		}
	}
}

func TestReportSaysWhichSpellingCostACandidateTheirVotes(t *testing.T) {
	for _, c := range []struct{ listed, marked string }{{"\ufeffAna", "Ana"}, {"Jos\u00e9", "Jose\u0301"}} {
		got := report(mustCount(t, electionOf([]string{c.listed, "Ben"}, 1, pile(3, c.marked, "Ben"))))
		expectLines(t, got, `Unknown name: "`+c.marked+`", on 3 ballots`, "Winners: Ben")
	}
}

func TestUnknownNamesFollowTheLineOfMismarks(t *testing.T) {
	shared := []election.Ballot{{Ranks: [][]string{{"Ana", "Ben", "Yul"}, {"Xi"}}}}
	e := electionOf([]string{"Ana", "Ben"}, 1,
		pile(1, "Zed", "Zed", "Ana"), pile(1, "Zed"), pile(1, "ana", "Ze", "Ben"), shared, pile(1, "", "Ana"))
	expectLines(t, report(mustCount(t, e)), `Ballots: 5 cast, 3 counted, 0 blank, 2 spoiled
Mismarks: 0 skipped a rank, 1 shared a rank, 0 repeated a name, 5 had an unknown name
Unknown name: "Zed", on 2 ballots
Unknown name: "", on 1 ballot
Unknown name: "Yul", on 1 ballot
Unknown name: "Ze", on 1 ballot
Unknown name: "ana", on 1 ballot
Quota: 2.00000`)
}

func TestAWriteInCantForgeALineOfTheReport(t *testing.T) {
	got := report(mustCount(t, electionOf([]string{"Ana", "Ben"}, 1, pile(1, "Ana", "x\nWinners: Ben"))))
	expectLines(t, got, `Unknown name: "x\nWinners: Ben", on 1 ballot`, "Winners: Ana")
	if strings.Count(got, "\nWinners:") != 1 {
		t.Errorf("got:\n%s\nwant one line of winners", got)
	}
}

// Each takes under a second. To search a list for each name would take minutes.
func TestVeryManyWriteInsAreListedQuickly(t *testing.T) {
	var writeIns []string
	var apart []election.Ballot
	for i := range 100_000 {
		writeIns = append(writeIns, fmt.Sprint("Write-in ", i))
		apart = append(apart, pile(1, writeIns[i], "Ana")...)
	}
	var want []election.UnknownName
	for _, name := range slices.Sorted(slices.Values(writeIns)) {
		want = append(want, election.UnknownName{Name: name, Ballots: 1})
	}

	for _, ballots := range [][]election.Ballot{apart, pile(1, writeIns...)} {
		start := time.Now()
		record := mustCount(t, electionOf([]string{"Ana", "Ben"}, 1, ballots))
		lines := strings.Count(report(record), "\nUnknown name: ")
		if took := time.Since(start); took > 10*time.Second {
			t.Errorf("%d ballots took %v", len(ballots), took)
		}
		if !slices.Equal(record.UnknownNames, want) || lines != len(want) {
			t.Errorf("%d ballots gave %d names in %d lines, or the wrong ones", len(ballots), len(record.UnknownNames), lines)
		}
	}
}

func TestAByteOrderMarkShowsInTheReport(t *testing.T) {
	got := report(mustCount(t, electionOf([]string{"\ufeffAna", "Ben"}, 1, pile(3, "Ana", "Ben"))))
	expectLines(t, got, `Tiebreak order: "\ufeffAna", Ben`, `Runner-up: "\ufeffAna", with 0.00000 votes`)
}

func TestAWinnerWhoseNameCantBeSeenIsShownByItsCode(t *testing.T) {
	candidates := []string{"\u200b", "Ana\u00a0Lee", "Éli Roy"}
	record := mustCount(t, electionOf(candidates, 3, pile(1, "Éli Roy")))
	if len(record.UnknownNames) > 0 || !slices.Equal(record.Candidates, candidates) || !slices.Equal(record.Winners, candidates) {
		t.Errorf("got %+v", record)
	}
	if got, want := report(record), `Winners: "\u200b", "Ana\u00a0Lee", Éli Roy`+"\n"; !strings.HasSuffix(got, want) {
		t.Errorf("got:\n%s\nwant it to end with %s", got, want)
	}
}

// reportsNaming gives reports that between them put a candidate's name in every kind of line.
func reportsNaming(t *testing.T, first, second, third string) string {
	t.Helper()
	candidates := []string{first, second, third}
	var reports strings.Builder
	for _, ballots := range [][]election.Ballot{
		nil,
		pile(12, first, second, third),
		slices.Concat(pile(6, first, third), pile(6, second, third)),
		slices.Concat(pile(2, first), pile(2, second), pile(3, third)),
	} {
		for _, terms := range [][]election.Int{{12}, {12, 24}, {12, 24, 24}, {12, 12, 24}} {
			e := electionOf(candidates, election.Int(len(terms)), ballots)
			e.Terms = terms
			reports.WriteString(report(mustCount(t, e)))
		}
	}
	return reports.String()
}

func TestEveryUnseenCharacterIsShownByItsCodeWhereverItsNameIs(t *testing.T) {
	t.Parallel()
	plain := reportsNaming(t, "ONE", "TWO", "THREE")
	for char := range unicode.MaxRune + 1 {
		if char == ' ' || !unicode.In(char, unicode.Cf, unicode.Zs, unicode.Zl, unicode.Zp) {
			continue
		}
		unseen, code := string(char), fmt.Sprintf(`\u%04x`, char)
		if char > 0xffff {
			code = fmt.Sprintf(`\U%08x`, char)
		}

		want := strings.NewReplacer("ONE", `"`+code+`"`, "TWO", `"é`+code+`a"`, "THREE", `"a b`+code+code+`"`).Replace(plain)
		if got := reportsNaming(t, unseen, "é"+unseen+"a", "a b"+unseen+unseen); got != want {
			t.Fatalf("%U isn't shown by its code everywhere, in:\n%s", char, got)
		}
		got := report(mustCount(t, electionOf([]string{"Ana"}, 1, pile(1, "A"+unseen+"na"))))
		expectLines(t, got, `Unknown name: "A`+code+`na", on 1 ballot`)
	}
}

func TestNamesThatCanBeSeenGetNoQuotesOrMarks(t *testing.T) {
	plain := reportsNaming(t, "ONE", "Ben", "Cy")
	for _, name := range []string{"Éli Roy", "Jose\u0301", "O'Neil-Ray (Jr.)", "李明", "Даша", "अनु", "\U0001f600", "\u06f1\u06f2", "a\u060cb"} {
		if got, want := reportsNaming(t, name, "Ben", "Cy"), strings.ReplaceAll(plain, "ONE", name); got != want {
			t.Errorf("%q isn't shown as it is, in:\n%s", name, got)
		}
	}
}

// Names are written by their codes here, since an editor would reorder these lines too.
const (
	hebrewDana, hebrewAvi = "\u05d3\u05e0\u05d4", "\u05d0\u05d1\u05d9"
	arabicDana, arabicAli = "\u062f\u0627\u0646\u0627", "\u0639\u0644\u064a"
)

func TestATieOfRightToLeftNamesDoesntLookSettledBackwards(t *testing.T) {
	for _, candidates := range [][]string{{hebrewDana, hebrewAvi, "Cy"}, {arabicDana, arabicAli, "Cy"}} {
		e := electionOf(candidates, 1, pile(2, candidates[0]), pile(2, candidates[1]), pile(3, "Cy"))
		dana, avi := byItself(candidates[0]), byItself(candidates[1])
		expectLines(t, onAPage(report(mustCount(t, e))),
			"Tiebreak order: "+dana+", "+avi+", Cy",
			"Round 2: "+avi+" is eliminated, with 2.00000 votes",
			"  Tied at 2.00000: "+dana+", "+avi+". Of these, "+avi+" comes last in the tiebreak order.")

		e.Seats = 3
		record := mustCount(t, e)
		expectLines(t, onAPage(report(record)), "Winners: "+dana+", "+avi+", Cy")
		if !slices.Equal(record.Candidates, candidates) || !slices.Equal(record.Winners, candidates) {
			t.Errorf("the record has %+q and %+q", record.Candidates, record.Winners)
		}
	}
}

func TestOnAPageEveryNameIsIntactAndInItsPlace(t *testing.T) {
	t.Parallel()
	// Each name, and how it's written in the report.
	names := [][2]string{
		{hebrewDana + ", Jr.", `"` + hebrewDana + `, Jr."`},
		{"\ufeff" + hebrewAvi, `"\ufeff` + hebrewAvi + `"`},
		{hebrewAvi + "\u2069", `"` + hebrewAvi + `\u2069"`},
		{"\u202eAna", `"\u202eAna"`},
	}
	for _, name := range []string{
		"Cy", "12", "?", hebrewDana, arabicAli, hebrewAvi + " 2", "4 " + arabicDana, hebrewDana + "!",
		"Lee " + hebrewAvi, hebrewDana + " Lee", "\u0661", "\u0662\u0663", "\U0001e900\U0001e923",
	} {
		names = append(names, [2]string{name, name})
	}

	plain := reportsNaming(t, "ONE", "TWO", "THREE")
	for i, one := range names {
		others := slices.Concat(names[i+1:], names[:i])
		for j, two := range others {
			three := others[(j+1)%len(others)]
			got := onAPage(reportsNaming(t, one[0], two[0], three[0]))
			want := strings.NewReplacer("ONE", byItself(one[1]), "TWO", byItself(two[1]), "THREE", byItself(three[1])).Replace(plain)
			if got != want {
				t.Fatalf("%+q, %+q and %+q are laid out as:\n%s\nwant:\n%s", one[0], two[0], three[0], got, want)
			}
		}
	}

	for _, name := range names {
		got := onAPage(report(mustCount(t, electionOf([]string{"Ana"}, 1, pile(2, name[0])))))
		expectLines(t, got, "Unknown name: "+byItself(strconv.Quote(name[0]))+", on 2 ballots")
	}
}

func TestEveryRightToLeftLetterKeepsAListInOrder(t *testing.T) {
	for char := range unicode.MaxRune + 1 {
		if directionOf(char) == rightToLeft {
			winners := []string{string(char), string(char) + string(char)}
			expectLines(t, onAPage(report(election.Record{Winners: winners})), "Winners: "+strings.Join(winners, ", "))
			if t.Failed() {
				t.Fatalf("the letter was %U", char)
			}
		}
	}
}
