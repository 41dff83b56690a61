package main

import (
	"os"
	"slices"
	"strings"
	"testing"

	"stet/election"
)

// A vote, in the units of election.Votes.
const oneVote = 100_000

// electionOf makes an election whose tiebreak order is its list of candidates.
func electionOf(candidates []string, seats election.Int, piles ...[]election.Ballot) election.Election {
	return election.Election{Candidates: candidates, Seats: seats, Tiebreak: candidates, Ballots: slices.Concat(piles...)}
}

// pile makes this many ballots, with one of these names at each rank.
func pile(size int, names ...string) []election.Ballot {
	return slices.Repeat([]election.Ballot{{Ranks: slices.Collect(slices.Chunk(names, 1))}}, size)
}

func withTiebreak(e election.Election, order ...string) election.Election {
	e.Tiebreak = order
	return e
}

func withTerms(e election.Election, months ...election.Int) election.Election {
	e.Terms = months
	return e
}

func testdata(t *testing.T, name string) string {
	t.Helper()
	data, err := os.ReadFile("testdata/" + name)
	if err != nil {
		t.Fatal(err)
	}
	return string(data)
}

func mustCount(t *testing.T, e election.Election) election.Record {
	t.Helper()
	record, err := election.Count(e)
	if err != nil {
		t.Fatal(err)
	}
	return record
}

func reportOf(t *testing.T, e election.Election) string {
	t.Helper()
	return report(mustCount(t, e))
}

// mustReport runs the whole caller on an election that's written as JSON.
func mustReport(t *testing.T, input string) string {
	t.Helper()
	var out strings.Builder
	if err := run(strings.NewReader(input), &out); err != nil {
		t.Fatalf("%q: %v", input, err)
	}
	return out.String()
}

// expectLines looks for each of these as a whole line, or as several that come together.
func expectLines(t *testing.T, report string, lines ...string) {
	t.Helper()
	for _, line := range lines {
		if !strings.Contains("\n"+report, "\n"+line+"\n") {
			t.Errorf("got:\n%s\nwant it to have the line %s", report, line)
		}
	}
}

func expectLastLines(t *testing.T, report, lines string) {
	t.Helper()
	if !strings.HasSuffix(report, "\n"+lines+"\n") {
		t.Errorf("got:\n%s\nwant it to end with %s", report, lines)
	}
}
