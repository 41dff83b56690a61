package main

import (
	"errors"
	"os"
	"regexp"
	"slices"
	"strconv"
	"strings"
	"testing"

	"stet/election"
)

// The figures in board.txt and staggered.txt were checked by hand. RULES.md works through them.
func TestReportsOfTheExamples(t *testing.T) {
	for _, example := range []string{"board", "staggered"} {
		if got, want := mustReport(t, testdata(t, example+".json")), testdata(t, example+".txt"); got != want {
			t.Errorf("got:\n%s\nwant:\n%s", got, want)
		}
	}
}

func TestTermsOnlyAddToTheEndOfTheReport(t *testing.T) {
	for _, c := range []struct{ terms, added string }{
		{`null`, ""},
		{`[]`, ""},
		{`[24, 24]`, "\nTerms of office\n  Ana serves 24 months.\n  Ben serves 24 months.\n"},
		{`[36, 12]`, testdata(t, "board_terms.txt")},
	} {
		input := strings.Replace(testdata(t, "board.json"), "{", `{"terms": `+c.terms+",", 1)
		if got, want := mustReport(t, input), testdata(t, "board.txt")+c.added; got != want {
			t.Errorf("got:\n%s\nwant:\n%s", got, want)
		}
	}
}

func testdata(t *testing.T, name string) string {
	t.Helper()
	data, err := os.ReadFile("testdata/" + name)
	if err != nil {
		t.Fatal(err)
	}
	return string(data)
}

func mustReport(t *testing.T, input string) string {
	t.Helper()
	var out strings.Builder
	if err := run(strings.NewReader(input), &out); err != nil {
		t.Fatal(err)
	}
	return out.String()
}

func TestReportExplainsRarerEvents(t *testing.T) {
	const vacancy = `{"candidates": ["A"], "seats": 3, "tiebreak": ["A"]}`
	const equalSurpluses = `{"candidates": ["A", "B", "C", "D"], "seats": 3, "tiebreak": ["D", "C", "B", "A"],
		"ballots": [{"ranks": [["A"]]}, {"ranks": [["A"]]}, {"ranks": [["A"]]},
		            {"ranks": [["B"]]}, {"ranks": [["B"]]}, {"ranks": [["B"]]}]}`
	// A loses the main count, so B and C have other positions in the term count.
	const tiedForATerm = `{"candidates": ["A", "B", "C"], "seats": 2, "terms": [24, 12], "tiebreak": ["C", "B", "A"]}`
	const vacantTerms = `{"candidates": ["A"], "seats": 3, "terms": [1, 36, 24], "tiebreak": ["A"]}`

	for _, c := range []struct{ input, want string }{
		{vacancy, "A is elected, as there's a seat for everyone who remains.\n"},
		{vacancy, "Winners: A\nVacant seats: 2\n"},
		{equalSurpluses, "Tied at 3.00000: B, A. Of these, B comes first in the tiebreak order.\n"},
		{tiedForATerm, "Round 2: B is eliminated from this count, with 0.00000 votes, and still has a seat\n" +
			"  Tied at 0.00000: C, B. Of these, B comes last in the tiebreak order.\n"},
		{vacantTerms, "  A serves 36 months.\n  A term of 24 months is vacant.\n  A term of 1 month is vacant.\n"},
		{`{"seats": 1, "terms": [12]}`, "Vacant seats: 1\n\nTerms of office\n  A term of 12 months is vacant.\n"},
	} {
		var got strings.Builder
		if err := run(strings.NewReader(c.input), &got); err != nil || !strings.Contains(got.String(), c.want) {
			t.Errorf("got %v and:\n%s\nwant it to have %q", err, &got, c.want)
		}
	}
}

func TestReportEndsWithAnyRunnerUp(t *testing.T) {
	const threeForAna = `"ballots": [{"ranks": [["Ana"]]}, {"ranks": [["Ana"]]}, {"ranks": [["Ana"]]}]`
	for _, c := range []struct{ input, want string }{
		{
			`{"candidates": ["Ana", "Ben, Jr."], "seats": 1, "tiebreak": ["Ana", "Ben, Jr."], ` + threeForAna + `}`,
			"Winners: Ana\nRunner-up: \"Ben, Jr.\", with 0.00000 votes\n",
		},
		{
			`{"candidates": ["Ana", "Cy", "Ben, Jr."], "seats": 1, "tiebreak": ["Ben, Jr.", "Ana", "Cy"], ` + threeForAna + `}`,
			"Winners: Ana\nRunner-up: \"Ben, Jr.\", with 0.00000 votes\n" +
				"  Tied at 0.00000: \"Ben, Jr.\", Cy. Of these, \"Ben, Jr.\" comes first in the tiebreak order.\n",
		},
		{
			// Round 2 eliminates Ben, and shows the tie.
			`{"candidates": ["Ana", "Ben"], "seats": 1, "tiebreak": ["Ana", "Ben"],
				"ballots": [{"ranks": [["Ana"]]}, {"ranks": [["Ben"]]}]}`,
			"Winners: Ana\nRunner-up: Ben, with 1.00000 votes\n",
		},
		{`{"seats": 2}`, "Winners: \nVacant seats: 2\n"},
	} {
		if got := mustReport(t, c.input); !strings.HasSuffix(got, c.want) {
			t.Errorf("got:\n%s\nwant it to end with %q", got, c.want)
		}
	}
}

func TestReportOfAnUnknownNameATiedRunnerUpAndTermsTogether(t *testing.T) {
	e := electionOf([]string{"Ana", "Ben", "Cy", "Dee"}, 2,
		pile(4, "Zed", "Ana"), pile(4, "Ben"), pile(1, "Cy", "Ben"), pile(1, "Dee"))
	e.Tiebreak, e.Terms = []string{"Dee", "Cy", "Ana", "Ben"}, []election.Int{12, 24}
	got := report(mustCount(t, e))
	if strings.Count(got, "Unknown name:") != 1 {
		t.Errorf("got:\n%s\nwant one line for an unknown name", got)
	}
	expectLines(t, got, `Unknown name: "Zed", on 4 ballots`)
	expectLines(t, got, `Winners: Ana, Ben
Runner-up: Dee, with 1.00000 votes
  Tied at 1.00000: Dee, Cy. Of these, Dee comes first in the tiebreak order.

Term count 1: who serves longer than 12 months`)
	expectLines(t, got, `Ballots: 9 used, 1 set aside
Quota: 5.00000

Round 1: first choices
       4.00000  Ana (continuing)
       5.00000  Ben (elected)`)
	expectLines(t, got, "  Ana serves 12 months.", "  Ben serves 24 months.")
}

func TestATieOfTwoDoesntReadAsATieOfFour(t *testing.T) {
	candidates := []string{"Lee, Kim", "Ray, Ana"}
	got := report(mustCount(t, election.Election{Candidates: candidates, Seats: 1, Tiebreak: candidates}))
	for _, want := range []string{`Tied at 0.00000: "Lee, Kim", "Ray, Ana".`, `Winners: "Lee, Kim"`} {
		if !strings.Contains(got, want) {
			t.Fatalf("got:\n%s\nwant it to have %s", got, want)
		}
	}
}

// This tries every name of up to four of these pieces, as a winner with a surplus, in a tie and in
// term counts. A blank one has to be refused, so it never reaches a report.
func TestAnyNameCanBeReadBackFromTheReport(t *testing.T) {
	reportFor := func(name string, votes int) string {
		candidates := []string{"X", name, "Y", "Z"}
		ballots := slices.Repeat([]election.Ballot{{Ranks: [][]string{{"X"}, {name}}}}, votes)
		return report(mustCount(t, election.Election{
			Candidates: candidates, Seats: 3, Terms: []election.Int{12, 24, 36}, Tiebreak: candidates, Ballots: ballots,
		}))
	}
	// A name in a list is either in quotes, or runs to the next comma and has no space at its ends.
	listed := regexp.MustCompile(`Tiebreak order: X, (".*"|[^",\s](?:[^",\r\n]*[^",\s])?), Y, Z\n`)

	for _, pieces := range listsOf([]string{"é", " ", ",", `"`, `\`, "\n", "\r"}, 4) {
		name := strings.Join(pieces, "")
		if strings.Trim(name, " \t\r\n") == "" {
			candidates := []string{"X", name}
			_, err := election.Count(election.Election{Candidates: candidates, Seats: 1, Tiebreak: candidates})
			var blank election.ProblemBlankCandidate
			if !errors.As(err, &blank) || blank.Value != 1 {
				t.Fatalf("%q: got %v, want a blank name at position 1", name, err)
			}
			continue
		}

		match := listed.FindStringSubmatch(reportFor(name, 0))
		if match == nil {
			t.Fatalf("%q can't be picked out of the tiebreak order", name)
		}
		shown := match[1]
		if unquoted, err := strconv.Unquote(shown); err == nil && unquoted != name || err != nil && shown != name {
			t.Fatalf("%q is shown as %s", name, shown)
		}

		// It's shown that way everywhere, and changes nothing else.
		for _, votes := range []int{0, 12} {
			if got, want := reportFor(name, votes), strings.ReplaceAll(reportFor("NAME", votes), "NAME", shown); got != want {
				t.Fatalf("got:\n%s\nwant:\n%s", got, want)
			}
		}
	}
}

func TestBadInputPrintsNoReport(t *testing.T) {
	for _, c := range []struct{ input, want string }{
		{`{"seats": 1, "ballots": [{"rank": []}]}`, `can't read the election: json: unknown field "rank"`},
		{`{"seats": 1} {"seats": 2}`, `can't read the election: there's more input after it`},
		{`{"seats": 1, "candidates": ["A"]}`, `the tiebreak order leaves out "A"`},
		{`{"seats": 2, "terms": [12, null]}`, `the term at position 1, counting from 0, is under 1 month`},
	} {
		var got strings.Builder
		if err := run(strings.NewReader(c.input), &got); err == nil || err.Error() != c.want || got.Len() > 0 {
			t.Errorf("%s: got %v and %q, want %s", c.input, err, &got, c.want)
		}
	}
}
