package main

import (
	"errors"
	"fmt"
	"math/rand/v2"
	"reflect"
	"slices"
	"strings"
	"sync"
	"testing"

	"stet/election"
)

func TestEveryVoteIsAccountedFor(t *testing.T) {
	forManyElections(t, func(t *testing.T, e election.Election, record election.Record) {
		usable := election.Int(len(e.Ballots)) - record.Ballots.Blank - record.Ballots.Spoiled
		for i, round := range record.Rounds {
			total := round.Exhausted.Units() + round.LostToRounding.Units()
			for _, standing := range round.Standings {
				total += standing.Votes.Units()
			}
			if total != int64(usable)*oneVote {
				t.Errorf("round %d has %v of %d votes", i+1, election.VotesFromUnits(total), usable)
			}
		}
	})
}

func TestNobodyIsEliminatedAheadOfSomeoneWithFewerVotes(t *testing.T) {
	forManyElections(t, func(t *testing.T, _ election.Election, record election.Record) {
		for i, round := range record.Rounds[1:] {
			before := record.Rounds[i].Standings
			for candidate, standing := range round.Standings {
				if standing.Status != election.StatusEliminated || before[candidate].Status == standing.Status {
					continue
				}
				for other, rival := range before {
					if rival.Status != election.StatusEliminated && rival.Votes.Units() < before[candidate].Votes.Units() {
						t.Errorf("round %d eliminates %d ahead of %d", i+2, candidate, other)
					}
				}
			}
		}
	})
}

// If another draw would have changed anything, the record has to show a tie where the counts part.
func TestTheDrawMattersOnlyWhereTheRecordShowsATie(t *testing.T) {
	random := rand.New(rand.NewPCG(1, 1))
	decided, runnersUpDecided := map[election.Reason]int{}, 0
	forManyElections(t, func(t *testing.T, e election.Election, record election.Record) {
		e.Tiebreak = shuffled(random, e.Tiebreak)
		other := mustCount(t, e)
		for i, round := range record.Rounds {
			if i > 0 && round.Transfer.From != other.Rounds[i].Transfer.From {
				if !slices.Contains(round.Transfer.Tied, other.Rounds[i].Transfer.From) {
					t.Errorf("the draw decided round %d, which shows the tie %v", i+1, round.Transfer.Tied)
				}
				decided[round.Transfer.Reason]++
				return
			}
		}
		if !slices.Equal(record.Winners, other.Winners) {
			t.Errorf("the draw changed the winners from %v to %v", record.Winners, other.Winners)
		}
		if name := runnerUpName(other); name != runnerUpName(record) {
			if !slices.Contains(record.RunnerUp.Tied, election.Int(slices.Index(e.Candidates, name))) {
				t.Errorf("another draw makes %s the runner-up, and the record shows %+v", name, record.RunnerUp)
			}
			runnersUpDecided++
		}
	})
	if decided[election.ReasonSurplus] == 0 || decided[election.ReasonElimination] == 0 || runnersUpDecided == 0 {
		t.Errorf("a kind of tie was never tried: %v, and %d for the runner-up", decided, runnersUpDecided)
	}
}

// runnerUpName is empty if there's no runner-up, since no candidate's name is.
func runnerUpName(record election.Record) string {
	if record.RunnerUp == nil {
		return ""
	}
	return record.RunnerUp.Name
}

func TestShufflingChangesNothing(t *testing.T) {
	random := rand.New(rand.NewPCG(2, 2))
	forManyElections(t, func(t *testing.T, e election.Election, record election.Record) {
		e.Ballots = shuffled(random, e.Ballots)
		if !reflect.DeepEqual(mustCount(t, e), record) {
			t.Error("shuffling the ballots changed the record")
		}
	})
}

func TestTheOrderOfCandidatesFavorsNobody(t *testing.T) {
	random := rand.New(rand.NewPCG(3, 3))
	forManyElections(t, func(t *testing.T, e election.Election, record election.Record) {
		e.Candidates = shuffled(random, e.Candidates)
		other := mustCount(t, e)
		winners := slices.Sorted(slices.Values(other.Winners))
		if !slices.Equal(winners, record.Winners) {
			t.Errorf("got %v, and then %v", record.Winners, winners)
		}
		if runnerUpName(other) != runnerUpName(record) {
			t.Errorf("got the runner-up %+v, and then %+v", record.RunnerUp, other.RunnerUp)
		}
	})
}

// This is the point of the single transferable vote, and it doesn't depend on our own rules.
func TestAGroupWithSeveralQuotasWinsAsManySeats(t *testing.T) {
	for seed := range uint64(2000) {
		random := rand.New(rand.NewPCG(seed, 4))
		seats, quota := 1+random.IntN(5), 1+random.IntN(20)
		due := 1 + random.IntN(seats)

		// The others cast as many ballots as they can without raising the quota.
		e := invent(random, 9, seats, (seats+1-due)*quota-1)
		slate := shuffled(random, e.Candidates)[:due+random.IntN(3)]
		for range due * quota {
			var ballot election.Ballot
			for _, name := range shuffled(random, slate) {
				ballot.Ranks = append(ballot.Ranks, []string{name})
			}
			e.Ballots = append(e.Ballots, ballot)
		}

		winners := mustCount(t, e).Winners
		won := slices.DeleteFunc(slices.Clone(winners), func(name string) bool { return !slices.Contains(slate, name) })
		if len(winners) != seats || len(won) < due {
			t.Fatalf("seed %d: %v were due %d of %d seats, and the winners are %v", seed, slate, due, seats, winners)
		}
	}
}

func TestCountsAtOnceLeaveTheirElectionAlone(t *testing.T) {
	fresh := func() election.Election { return invent(rand.New(rand.NewPCG(5, 5)), 9, 4, 2000) }
	shared, want := fresh(), mustCount(t, fresh())

	var group sync.WaitGroup
	for range 8 {
		group.Add(1)
		go func() {
			defer group.Done()
			if got, err := election.Count(shared); err != nil || !reflect.DeepEqual(got, want) {
				t.Errorf("a count differed, with the error %v", err)
			}
		}()
	}
	group.Wait()
	if !reflect.DeepEqual(shared, fresh()) {
		t.Error("counting changed the election")
	}
}

func TestARecordOutlastsChangesToItsElection(t *testing.T) {
	e := electionOf([]string{"Ana", "Ben"}, 1, pile(1, "Ana", "Zed"))
	record := mustCount(t, e)
	for _, names := range append([][]string{e.Candidates, e.Tiebreak}, e.Ballots[0].Ranks...) {
		for i := range names {
			names[i] = "X"
		}
	}
	if !slices.Equal(record.Candidates, []string{"Ana", "Ben"}) || !slices.Equal(record.Winners, []string{"Ana"}) ||
		!slices.Equal(record.UnknownNames, []election.UnknownName{{Name: "Zed", Ballots: 1}}) {
		t.Errorf("got %+v", record)
	}
}

// test/hosts.sh runs this in the 386 build too, where a count may use only 256 MiB.
func TestManyLongBallotsFitInTheUsualMemoryLimit(t *testing.T) {
	t.Parallel()
	var candidates []string
	for i := range 30 {
		candidates = append(candidates, fmt.Sprint("C", i))
	}
	e := electionOf(candidates, 9)
	e.Terms = slices.Repeat([]election.Int{12, 24, 36}, 3)
	twiceRound := slices.Repeat(candidates, 2)
	for i := range 400_000 {
		e.Ballots = append(e.Ballots, pile(1, twiceRound[i%30:][:15]...)...)
	}

	record := mustCount(t, e)
	if record.Quota.Units() != 40_001*oneVote || !slices.Equal(record.Winners, candidates[:9]) {
		t.Errorf("got the quota %v and the winners %v", record.Quota, record.Winners)
	}
}

func TestABadSetupIsATypedError(t *testing.T) {
	_, err := election.Count(withTiebreak(electionOf([]string{"A", "B"}, 1), "A"))
	var missing election.ProblemMissingFromTiebreak
	if !errors.As(err, &missing) || missing.Value != "B" {
		t.Errorf("got %v", err)
	}
}

func TestOfSeveralFaultsInASetupOneIsReported(t *testing.T) {
	for _, c := range []struct{ candidates, tiebreak, want string }{
		{"Ana Ben Ana", "Zed", `two candidates are named "Ana"`},
		{"Ana Ben", "Zed Ana Ana", `the tiebreak order has "Zed", who isn't a candidate`},
		{"Ana Ben", "Ana Ana Zed", `the tiebreak order has "Ana" more than once`},
		{"Ana Ben", "", `the tiebreak order leaves out "Ana"`},
	} {
		e := withTiebreak(electionOf(strings.Fields(c.candidates), 1), strings.Fields(c.tiebreak)...)
		if _, err := election.Count(e); err == nil || err.Error() != c.want {
			t.Errorf("%+v: got %v, want %s", e, err, c.want)
		}
	}
}

// Crossing such a name out would quietly cost José every vote that was stored in Latin-1.
func TestDamagedTextIsRefusedAndLocated(t *testing.T) {
	e := electionOf([]string{"José"}, 1, pile(1), pile(1, "Jos\xe9"))
	expectDamageAt(t, e, "election.Ballots[1].Ranks[0][0]")
}

func TestDamagedTextIsRefusedEvenAtARankThatWouldntBeRead(t *testing.T) {
	shared := []election.Ballot{{Ranks: [][]string{{"Ana", "Ben"}, {"Jos\xc3"}}}}
	e := electionOf([]string{"Ana", "Ben"}, 1, pile(1, "Ana"), shared)
	expectDamageAt(t, e, "election.Ballots[1].Ranks[1][0]")
}

func expectDamageAt(t *testing.T, e election.Election, path string) {
	t.Helper()
	_, err := election.Count(e)
	var refusal *election.CallError
	if !errors.Is(err, election.ErrInvalidArgument) || !errors.As(err, &refusal) || refusal.Path != path {
		t.Errorf("got %v, want damaged text at %s", err, path)
	}
}
