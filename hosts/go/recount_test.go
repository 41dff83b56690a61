package main

import (
	"cmp"
	"encoding/json"
	"math/rand/v2"
	"reflect"
	"slices"
	"testing"

	"stet/election"
)

func TestTheRecordMatchesARecount(t *testing.T) {
	forManyElections(t, expectRecount)
}

func TestALargeElectionMatchesARecount(t *testing.T) {
	t.Parallel()
	e := invent(rand.New(rand.NewPCG(6, 6)), 30, 9, 100_000)
	e.Terms = []election.Int{12, 24, 36, 12, 24, 36, 7, 24, 36}
	record := mustCount(t, e)
	expectRecount(t, e, record)
	expectTermsRecount(t, e, record)
}

// Invented ballots seldom have several mismarks, so this tries every ballot of up to three ranks
// with up to three names at each. Each is counted alone, so that two mistakes can't cancel out.
func TestEverySmallBallotMatchesARecount(t *testing.T) {
	candidates := []string{"A", "B"}
	for _, ranks := range listsOf(listsOf([]string{"A", "B", "Zed"}, 3), 3) {
		e := election.Election{Candidates: candidates, Seats: 1, Tiebreak: candidates}
		e.Ballots = []election.Ballot{{Ranks: ranks}}
		expectRecount(t, e, mustCount(t, e))
		if t.Failed() {
			t.Fatalf("the ballot was %q", ranks)
		}
	}
}

func expectRecount(t *testing.T, e election.Election, record election.Record) {
	if want := summarizeByHand(e); record.Ballots != want {
		t.Errorf("got the ballots %+v, want %+v", record.Ballots, want)
	}
	if want := unknownNamesByHand(e); !slices.Equal(record.UnknownNames, want) {
		t.Errorf("got the unknown names %#v, want %#v", record.UnknownNames, want)
	}
	quota, rounds, winners := recount(e)
	if record.Quota.Units() != quota || !slices.Equal(record.Winners, winners) || len(record.Rounds) != len(rounds) {
		t.Errorf("got the quota %v and %v in %d rounds, want %v and %v in %d",
			record.Quota, record.Winners, len(record.Rounds), votes(quota), winners, len(rounds))
		return
	}
	for i, round := range record.Rounds {
		if !reflect.DeepEqual(round, rounds[i]) {
			got, _ := json.Marshal(round)
			want, _ := json.Marshal(rounds[i])
			t.Errorf("round %d:\n got %s\nwant %s", i+1, got, want)
			return
		}
	}
	if want := runnerUpByHand(e, rounds); !reflect.DeepEqual(record.RunnerUp, want) {
		t.Errorf("got the runner-up %+v, want %+v", record.RunnerUp, want)
	}
}

var votes = election.VotesFromUnits

// A counted ballot. Its place is a candidate, or one past the last of them if it's exhausted.
type paper struct {
	choices []election.Int
	place   election.Int
	worth   int64
}

// recount follows RULES.md as plainly as it can, and calls nothing in the library that counts.
func recount(e election.Election) (quota int64, rounds []election.Round, winners []string) {
	exhausted := len(e.Candidates)
	totals := make([]int64, exhausted+1)
	status := slices.Repeat([]election.Status{election.StatusContinuing}, len(e.Candidates))
	those := func(wanted election.Status) (inDrawnOrder []election.Int) {
		for _, name := range e.Tiebreak {
			if candidate := slices.Index(e.Candidates, name); status[candidate] == wanted {
				inDrawnOrder = append(inDrawnOrder, election.Int(candidate))
			}
		}
		return
	}

	var papers []paper
	for _, ballot := range e.Ballots {
		if choices, _ := readByHand(ballot, e.Candidates); len(choices) > 0 {
			papers = append(papers, paper{choices, choices[0], oneVote})
			totals[choices[0]] += oneVote
		}
	}
	quota = int64(election.Int(len(papers))/(e.Seats+1)+1) * oneVote

	var transfer *election.Transfer
	var lost int64
	for {
		round := election.Round{
			Transfer:       transfer,
			Standings:      []election.Standing{},
			Exhausted:      votes(totals[exhausted]),
			LostToRounding: votes(lost),
			Elected:        []election.Int{},
		}
		for _, candidate := range those(election.StatusContinuing) {
			if totals[candidate] >= quota {
				status[candidate] = election.StatusElected
				round.Elected = append(round.Elected, candidate)
			}
		}
		if left := those(election.StatusContinuing); election.Int(len(left)+len(those(election.StatusElected))) <= e.Seats {
			for _, candidate := range left {
				status[candidate] = election.StatusElected
				round.Elected = append(round.Elected, candidate)
			}
		}
		slices.Sort(round.Elected)
		for candidate := range e.Candidates {
			round.Standings = append(round.Standings, election.Standing{Votes: votes(totals[candidate]), Status: status[candidate]})
		}
		rounds = append(rounds, round)

		elected, continuing := those(election.StatusElected), those(election.StatusContinuing)
		if election.Int(len(elected)) == e.Seats || len(continuing) == 0 {
			for _, candidate := range slices.Sorted(slices.Values(elected)) {
				winners = append(winners, e.Candidates[candidate])
			}
			return
		}

		var kept int64
		transfer = &election.Transfer{Parcels: []election.Parcel{}}
		if most := extreme(elected, totals, +1); len(most) > 0 && totals[most[0]] > quota {
			transfer.Reason, transfer.From, transfer.Tied, kept = election.ReasonSurplus, most[0], most, quota
		} else {
			fewest := extreme(continuing, totals, -1)
			transfer.Reason, transfer.From, transfer.Tied = election.ReasonElimination, fewest[len(fewest)-1], fewest
			status[transfer.From] = election.StatusEliminated
		}
		if len(transfer.Tied) == 1 {
			transfer.Tied = []election.Int{}
		}
		moveByHand(transfer, kept, papers, totals, status)
		lost += transfer.LostToRounding.Units()
	}
}

// runnerUpByHand picks the runner-up out of the standings, as a member would.
func runnerUpByHand(e election.Election, rounds []election.Round) *election.RunnerUp {
	// Going back from the last round, this is the first in which someone who lost was continuing.
	last := rounds[len(rounds)-1].Standings
	for _, round := range slices.Backward(rounds) {
		var losers []election.Int
		totals := make([]int64, len(e.Candidates))
		for _, name := range e.Tiebreak {
			at := slices.Index(e.Candidates, name)
			totals[at] = round.Standings[at].Votes.Units()
			if round.Standings[at].Status == election.StatusContinuing && last[at].Status != election.StatusElected {
				losers = append(losers, election.Int(at))
			}
		}
		if most := extreme(losers, totals, +1); len(most) > 0 {
			runnerUp := election.RunnerUp{Name: e.Candidates[most[0]], Votes: votes(totals[most[0]]), Tied: most}
			if len(most) == 1 {
				runnerUp.Tied = []election.Int{}
			}
			return &runnerUp
		}
	}
	return nil
}

// readByHand returns a ballot's choices, and the position of its first shared rank, or else -1.
func readByHand(ballot election.Ballot, candidates []string) (choices []election.Int, shared int) {
	for at, rank := range ballot.Ranks {
		var left []election.Int
		for candidate, name := range candidates {
			if slices.Contains(rank, name) && !slices.Contains(choices, election.Int(candidate)) {
				left = append(left, election.Int(candidate))
			}
		}
		if len(left) > 1 {
			return choices, at
		}
		choices = append(choices, left...)
	}
	return choices, -1
}

// summarizeByHand looks for each kind of mismark by itself, in the ranks that are read.
func summarizeByHand(e election.Election) election.BallotSummary {
	summary := election.BallotSummary{Cast: election.Int(len(e.Ballots))}
	for _, ballot := range e.Ballots {
		choices, shared := readByHand(ballot, e.Candidates)
		switch {
		case len(choices) > 0:
			summary.Counted++
		case len(slices.Concat(ballot.Ranks...)) == 0:
			summary.Blank++
		default:
			summary.Spoiled++
		}

		read := ballot.Ranks
		if shared >= 0 {
			read = read[:shared+1]
			summary.WithSharedRank++
		}
		names := slices.Concat(read...)
		known := slices.DeleteFunc(slices.Clone(names), func(name string) bool { return !slices.Contains(e.Candidates, name) })
		if len(known) < len(names) {
			summary.WithUnknownName++
		}
		if len(slices.Compact(slices.Sorted(slices.Values(known)))) < len(known) {
			summary.WithRepeatedName++
		}
		empty := slices.IndexFunc(read, func(rank []string) bool { return len(rank) == 0 })
		if empty >= 0 && len(slices.Concat(read[empty:]...)) > 0 {
			summary.WithSkippedRank++
		}
	}
	return summary
}

// unknownNamesByHand counts the ballots that have each unknown name at a rank that's read.
func unknownNamesByHand(e election.Election) (listed []election.UnknownName) {
	ballotsWith := map[string]election.Int{}
	for _, ballot := range e.Ballots {
		read := ballot.Ranks
		if _, shared := readByHand(ballot, e.Candidates); shared >= 0 {
			read = read[:shared+1]
		}
		names := slices.Concat(read...)
		for at, name := range names {
			if !slices.Contains(e.Candidates, name) && !slices.Contains(names[:at], name) {
				ballotsWith[name]++
			}
		}
	}

	for name, ballots := range ballotsWith {
		listed = append(listed, election.UnknownName{Name: name, Ballots: ballots})
	}
	slices.SortFunc(listed, func(a, b election.UnknownName) int {
		return cmp.Or(cmp.Compare(b.Ballots, a.Ballots), slices.Compare([]rune(a.Name), []rune(b.Name)))
	})
	return listed
}

// extreme returns the candidates with the most votes if sign is +1, or the fewest if it's -1.
func extreme(candidates []election.Int, totals []int64, sign int64) (level []election.Int) {
	for _, candidate := range candidates {
		if !slices.ContainsFunc(candidates, func(other election.Int) bool { return sign*totals[other] > sign*totals[candidate] }) {
			level = append(level, candidate)
		}
	}
	return
}

// moveByHand moves the papers of transfer.From, and fills in the rest of the transfer.
func moveByHand(transfer *election.Transfer, kept int64, papers []paper, totals []int64, status []election.Status) {
	exhausted := election.Int(len(status))
	held := totals[transfer.From]
	moved, lost := held-kept, held-kept
	totals[transfer.From] = kept

	type kind struct{ place, before, after int64 }
	sizes := map[kind]election.Int{}
	for i := range papers {
		p := &papers[i]
		if p.place != transfer.From {
			continue
		}
		before := p.worth
		if transfer.Reason == election.ReasonSurplus {
			p.worth = before * moved / held
		}
		p.place = exhausted
		for _, choice := range p.choices {
			if status[choice] == election.StatusContinuing {
				p.place = choice
				break
			}
		}
		totals[p.place] += p.worth
		lost -= p.worth
		sizes[kind{int64(p.place), before, p.worth}]++
	}

	for place := range exhausted + 1 {
		var parcels []election.Parcel
		for k, size := range sizes {
			if k.place == int64(place) {
				parcel := election.Parcel{
					Ballots: size, WorthBefore: votes(k.before), WorthAfter: votes(k.after), Votes: votes(int64(size) * k.after),
				}
				if place != exhausted {
					parcel.To = &place
				}
				parcels = append(parcels, parcel)
			}
		}
		slices.SortFunc(parcels, func(a, b election.Parcel) int { return int(b.WorthBefore.Units() - a.WorthBefore.Units()) })
		transfer.Parcels = append(transfer.Parcels, parcels...)
	}
	transfer.Held, transfer.Moved, transfer.LostToRounding = votes(held), votes(moved), votes(lost)
}
