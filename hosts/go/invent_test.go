package main

import (
	"fmt"
	"math/rand/v2"
	"slices"
	"testing"

	"stet/election"
)

// forManyElections counts invented elections. Most are tiny, since that's where the ties are.
func forManyElections(t *testing.T, check func(t *testing.T, e election.Election, record election.Record)) {
	t.Parallel()
	for seed := range uint64(5000) {
		random := rand.New(rand.NewPCG(seed, 0))
		ballots := random.IntN([]int{8, 30, 30, 300}[seed%4])
		e := invent(random, random.IntN(10), 1+random.IntN(6), ballots)
		check(t, e, mustCount(t, e))
		if t.Failed() {
			t.Fatalf("seed %d: %+v", seed, e)
		}
	}
}

// Some of these begin others, or nearly match a candidate. UTF-16 would put the last two the other
// way round.
var inventedUnknownNames = []string{
	"", "Zed", "Ze", "zed", "Member", "Member 0 ", "\ufeffMember 0",
	"Jos\u00e9", "Jose\u0301", "\uff5e", "\U0001f600",
}

// invent makes an election with some popular candidates, and with short and mismarked ballots.
func invent(random *rand.Rand, candidates, seats, ballots int) election.Election {
	e := election.Election{Seats: election.Int(seats)}
	for i := range candidates {
		e.Candidates = append(e.Candidates, fmt.Sprint("Member ", i))
	}
	e.Tiebreak = shuffled(random, e.Candidates)

	popular := shuffled(random, e.Candidates)
	for range ballots {
		var ranks [][]string
		left := slices.Clone(popular)
		for range random.IntN(candidates + 1) {
			at := random.IntN(1 + random.IntN(len(left)))
			ranks = append(ranks, []string{left[at]})
			left = slices.Delete(left, at, at+1)
		}
		for random.IntN(5) == 0 {
			var mismarked []string
			for range random.IntN(4) {
				if at := random.IntN(1 + candidates); at > 0 {
					mismarked = append(mismarked, e.Candidates[at-1])
				} else {
					mismarked = append(mismarked, inventedUnknownNames[random.IntN(len(inventedUnknownNames))])
				}
			}
			ranks = slices.Insert(ranks, random.IntN(len(ranks)+1), mismarked)
		}
		e.Ballots = append(e.Ballots, election.Ballot{Ranks: ranks})
	}
	return e
}

func shuffled[T any](random *rand.Rand, items []T) []T {
	items = slices.Clone(items)
	random.Shuffle(len(items), func(i, j int) { items[i], items[j] = items[j], items[i] })
	return items
}

// listsOf returns every list of these items that's no longer than the limit.
func listsOf[T any](items []T, limit int) [][]T {
	lists := [][]T{{}}
	if limit > 0 {
		for _, rest := range listsOf(items, limit-1) {
			for _, item := range items {
				lists = append(lists, append([]T{item}, rest...))
			}
		}
	}
	return lists
}
