package main

import (
	"maps"
	"math/rand/v2"
	"reflect"
	"slices"
	"testing"

	"stet/election"
)

// forManyTerms counts each invented election again, with a list of terms. The check is given the
// record without them too.
func forManyTerms(t *testing.T, check func(t *testing.T, e election.Election, record, without election.Record)) {
	random := rand.New(rand.NewPCG(7, 7))
	forManyElections(t, func(t *testing.T, e election.Election, without election.Record) {
		lengths := 1 + random.IntN(8)
		for range e.Seats {
			e.Terms = append(e.Terms, election.Int(1+random.IntN(lengths)))
		}
		check(t, e, mustCount(t, e), without)
		if t.Failed() {
			t.Logf("the terms were %v", e.Terms)
		}
	})
}

func TestTermsMatchARecountAndChangeNothingElse(t *testing.T) {
	forManyTerms(t, func(t *testing.T, e election.Election, record, without election.Record) {
		expectTermsRecount(t, e, record)

		record.Terms, record.VacantTerms, record.TermCounts = []election.Term{}, []election.Int{}, []election.TermCount{}
		if !reflect.DeepEqual(record, without) {
			t.Error("the terms changed the main count")
		}
	})
}

func TestNoOrderButTheDrawnOneChangesATerm(t *testing.T) {
	random := rand.New(rand.NewPCG(8, 8))
	byName := func(record election.Record) map[string]election.Int {
		months := map[string]election.Int{}
		for _, term := range record.Terms {
			months[term.Winner] = term.Months
		}
		return months
	}
	forManyTerms(t, func(t *testing.T, e election.Election, record, _ election.Record) {
		e.Ballots, e.Terms = shuffled(random, e.Ballots), shuffled(random, e.Terms)
		if !reflect.DeepEqual(mustCount(t, e), record) {
			t.Error("shuffling the ballots and the terms changed the record")
		}
		e.Candidates = shuffled(random, e.Candidates)
		if other := mustCount(t, e); !maps.Equal(byName(other), byName(record)) {
			t.Errorf("got %v, and then %v", record.Terms, other.Terms)
		}
	})
}

// expectTermsRecount gives out the terms as plainly as it can, by the steps in RULES.md.
func expectTermsRecount(t *testing.T, e election.Election, record election.Record) {
	left, terms := record.Winners, slices.Sorted(slices.Values(e.Terms))
	vacant := []election.Int{}
	for len(terms) > len(left) {
		vacant, terms = slices.Insert(vacant, 0, terms[0]), terms[1:]
	}

	months := map[string]election.Int{}
	counts := []election.TermCount{}
	for len(left) > 0 {
		// Everyone left has the shortest term, unless a count goes on to elect them.
		shortest := slices.Min(terms)
		for _, name := range left {
			months[name] = shortest
		}
		terms = slices.DeleteFunc(terms, func(length election.Int) bool { return length == shortest })
		if len(terms) == 0 {
			break
		}
		count := termCountByHand(e, left, election.Int(len(terms)))
		count.MonthsForOthers = shortest
		counts, left = append(counts, count), count.Elected
	}

	given := []election.Term{}
	for _, name := range record.Winners {
		given = append(given, election.Term{Winner: name, Months: months[name]})
	}
	if !slices.Equal(record.Terms, given) || !slices.Equal(record.VacantTerms, vacant) {
		t.Errorf("got %v with %v vacant, want %v with %v", record.Terms, record.VacantTerms, given, vacant)
	}
	if !reflect.DeepEqual(record.TermCounts, counts) {
		t.Errorf("got the term counts\n%+v\nwant\n%+v", record.TermCounts, counts)
	}
}

// termCountByHand copies each ballot's choices among those taking part onto a fresh ballot, and
// recounts those as an election of their own.
func termCountByHand(e election.Election, takingPart []string, seats election.Int) election.TermCount {
	count := election.TermCount{Candidates: takingPart, Seats: seats}
	among := election.Election{Candidates: takingPart, Seats: seats}
	for _, name := range e.Tiebreak {
		if at := slices.Index(takingPart, name); at >= 0 {
			among.Tiebreak, count.Tiebreak = append(among.Tiebreak, name), append(count.Tiebreak, election.Int(at))
		}
	}
	for _, ballot := range e.Ballots {
		choices, _ := readByHand(ballot, e.Candidates)
		var fresh election.Ballot
		for _, choice := range choices {
			if name := e.Candidates[choice]; slices.Contains(takingPart, name) {
				fresh.Ranks = append(fresh.Ranks, []string{name})
			}
		}
		if len(fresh.Ranks) > 0 {
			among.Ballots = append(among.Ballots, fresh)
			count.BallotsUsed++
		} else if len(choices) > 0 {
			count.BallotsSetAside++
		}
	}

	quota, rounds, elected := recount(among)
	count.Quota, count.Rounds, count.Elected = votes(quota), rounds, elected
	return count
}
