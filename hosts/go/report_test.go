package main

import (
	"fmt"
	"slices"
	"strings"
	"testing"
	"time"

	"stet/election"
)

// The figures in board.txt and staggered.txt were checked by hand. RULES.md works through them.
func TestReportsOfTheExamples(t *testing.T) {
	for _, example := range []string{"board", "staggered"} {
		if got, want := mustReport(t, testdata(t, example+".json")), testdata(t, example+".txt"); got != want {
			t.Errorf("got:\n%s\nwant:\n%s", got, want)
		}
	}
}

func TestTermsOnlyAddToTheEndOfTheReport(t *testing.T) {
	for _, c := range []struct{ terms, added string }{
		{`null`, ""},
		{`[]`, ""},
		{`[24, 24]`, "\nTerms of office\n  Ana serves 24 months.\n  Ben serves 24 months.\n"},
		{`[36, 12]`, testdata(t, "board_terms.txt")},
	} {
		input := strings.Replace(testdata(t, "board.json"), "{", `{"terms": `+c.terms+",", 1)
		if got, want := mustReport(t, input), testdata(t, "board.txt")+c.added; got != want {
			t.Errorf("got:\n%s\nwant:\n%s", got, want)
		}
	}
}

func TestReportExplainsRarerEvents(t *testing.T) {
	vacancy := electionOf([]string{"A"}, 3)
	expectLines(t, reportOf(t, vacancy),
		"  A is elected, as there's a seat for everyone who remains.", "Winners: A\nVacant seats: 2")
	expectLines(t, reportOf(t, withTerms(vacancy, 1, 36, 24)),
		"  A serves 36 months.\n  A term of 24 months is vacant.\n  A term of 1 month is vacant.")
	expectLines(t, reportOf(t, withTerms(electionOf(nil, 1), 12)),
		"Vacant seats: 1\n\nTerms of office\n  A term of 12 months is vacant.")

	equalSurpluses := electionOf([]string{"A", "B", "C", "D"}, 3, pile(3, "A"), pile(3, "B"))
	expectLines(t, reportOf(t, withTiebreak(equalSurpluses, "D", "C", "B", "A")),
		"  Tied at 3.00000: B, A. Of these, B comes first in the tiebreak order.")

	// A loses the main count, so B and C have other positions in the term count.
	tiedForATerm := withTiebreak(electionOf([]string{"A", "B", "C"}, 2), "C", "B", "A")
	expectLines(t, reportOf(t, withTerms(tiedForATerm, 24, 12)),
		"Round 2: B is eliminated from this count, with 0.00000 votes, and still has a seat\n"+
			"  Tied at 0.00000: C, B. Of these, B comes last in the tiebreak order.")
}

func TestReportEndsWithAnyRunnerUp(t *testing.T) {
	expectLastLines(t, reportOf(t, electionOf([]string{"Ana", "Ben, Jr."}, 1, pile(3, "Ana"))), `Winners: Ana
Runner-up: "Ben, Jr.", with 0.00000 votes`)

	tied := electionOf([]string{"Ana", "Cy", "Ben, Jr."}, 1, pile(3, "Ana"))
	expectLastLines(t, reportOf(t, withTiebreak(tied, "Ben, Jr.", "Ana", "Cy")), `Winners: Ana
Runner-up: "Ben, Jr.", with 0.00000 votes
  Tied at 0.00000: "Ben, Jr.", Cy. Of these, "Ben, Jr." comes first in the tiebreak order.`)

	// Round 2 eliminates Ben, and shows the tie.
	eliminated := electionOf([]string{"Ana", "Ben"}, 1, pile(1, "Ana"), pile(1, "Ben"))
	expectLastLines(t, reportOf(t, eliminated), "Winners: Ana\nRunner-up: Ben, with 1.00000 votes")

	expectLastLines(t, reportOf(t, electionOf(nil, 2)), "Winners: \nVacant seats: 2")
}

func TestReportSaysWhichSpellingCostACandidateTheirVotes(t *testing.T) {
	for _, c := range []struct{ listed, marked string }{{"\ufeffAna", "Ana"}, {"Jos\u00e9", "Jose\u0301"}} {
		got := reportOf(t, electionOf([]string{c.listed, "Ben"}, 1, pile(3, c.marked, "Ben")))
		expectLines(t, got, `Unknown name: "`+c.marked+`", on 3 ballots`, "Winners: Ben")
	}
}

func TestUnknownNamesFollowTheLineOfMismarks(t *testing.T) {
	shared := []election.Ballot{{Ranks: [][]string{{"Ana", "Ben", "Yul"}, {"Xi"}}}}
	e := electionOf([]string{"Ana", "Ben"}, 1,
		pile(1, "Zed", "Zed", "Ana"), pile(1, "Zed"), pile(1, "ana", "Ze", "Ben"), shared, pile(1, "", "Ana"))
	expectLines(t, reportOf(t, e), `Ballots: 5 cast, 3 counted, 0 blank, 2 spoiled
Mismarks: 0 skipped a rank, 1 shared a rank, 0 repeated a name, 5 had an unknown name
Unknown name: "Zed", on 2 ballots
Unknown name: "", on 1 ballot
Unknown name: "Yul", on 1 ballot
Unknown name: "Ze", on 1 ballot
Unknown name: "ana", on 1 ballot
Quota: 2.00000`)
}

// Each takes under a second. To search a list for each name would take minutes.
func TestVeryManyWriteInsAreListedQuickly(t *testing.T) {
	var writeIns []string
	var apart []election.Ballot
	for i := range 100_000 {
		writeIns = append(writeIns, fmt.Sprint("Write-in ", i))
		apart = append(apart, pile(1, writeIns[i], "Ana")...)
	}
	var want []election.UnknownName
	for _, name := range slices.Sorted(slices.Values(writeIns)) {
		want = append(want, election.UnknownName{Name: name, Ballots: 1})
	}

	for _, ballots := range [][]election.Ballot{apart, pile(1, writeIns...)} {
		start := time.Now()
		record := mustCount(t, electionOf([]string{"Ana", "Ben"}, 1, ballots))
		lines := strings.Count(report(record), "\nUnknown name: ")
		if took := time.Since(start); took > 10*time.Second {
			t.Errorf("%d ballots took %v", len(ballots), took)
		}
		if !slices.Equal(record.UnknownNames, want) || lines != len(want) {
			t.Errorf("%d ballots gave %d names in %d lines, or the wrong ones", len(ballots), len(record.UnknownNames), lines)
		}
	}
}

func TestReportOfAnUnknownNameATiedRunnerUpAndTermsTogether(t *testing.T) {
	e := electionOf([]string{"Ana", "Ben", "Cy", "Dee"}, 2,
		pile(4, "Zed", "Ana"), pile(4, "Ben"), pile(1, "Cy", "Ben"), pile(1, "Dee"))
	got := reportOf(t, withTerms(withTiebreak(e, "Dee", "Cy", "Ana", "Ben"), 12, 24))
	if strings.Count(got, "Unknown name:") != 1 {
		t.Errorf("got:\n%s\nwant one line for an unknown name", got)
	}
	expectLines(t, got, `Unknown name: "Zed", on 4 ballots`)
	expectLines(t, got, `Winners: Ana, Ben
Runner-up: Dee, with 1.00000 votes
  Tied at 1.00000: Dee, Cy. Of these, Dee comes first in the tiebreak order.

Term count 1: who serves longer than 12 months`)
	expectLines(t, got, `Ballots: 9 used, 1 set aside
Quota: 5.00000

Round 1: first choices
       4.00000  Ana (continuing)
       5.00000  Ben (elected)`)
	expectLines(t, got, "  Ana serves 12 months.", "  Ben serves 24 months.")
}
