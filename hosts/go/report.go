package main

import (
	"fmt"
	"io"
	"slices"
	"strings"

	"stet/election"
)

// A wording has the lines that differ between the main count and a term count. Each is a format,
// in which %s is a candidate's name and %v is their votes.
type wording struct {
	isEliminated, standsEliminated, reachedQuota, isUnopposed string
}

var mainCountWording = wording{
	isEliminated:     "%s is eliminated, with %v votes\n",
	standsEliminated: "%14v  %s (eliminated)\n",
	reachedQuota:     "  %s is elected, having reached the quota.\n",
	isUnopposed:      "  %s is elected, as there's a seat for everyone who remains.\n",
}

// Everyone in a term count has a seat already, and its wording mustn't suggest otherwise.
var termCountWording = wording{
	isEliminated:     "%s is eliminated from this count, with %v votes, and still has a seat\n",
	standsEliminated: "%14v  %s (eliminated from this count, still has a seat)\n",
	reachedQuota:     "  %s is elected to a longer term, having reached the quota.\n",
	isUnopposed:      "  %s is elected to a longer term, as there's one for everyone who remains.\n",
}

// A shownCount is the main count or a term count, ready to print.
type shownCount struct {
	candidates shownNames
	quota      election.Votes
	rounds     []election.Round
	wording    wording
}

// report sets a record out for members to read.
func report(record election.Record) string {
	var out strings.Builder
	writeMainCount(&out, record)
	for i, termCount := range record.TermCounts {
		writeTermCount(&out, i+1, termCount)
	}
	if len(record.Terms)+len(record.VacantTerms) > 0 {
		writeTerms(&out, record)
	}
	return out.String()
}

func writeMainCount(out io.Writer, record election.Record) {
	count := shownCount{showNames(record.Candidates), record.Quota, record.Rounds, mainCountWording}
	fmt.Fprintf(out, "Seats: %d\n", record.Seats)
	fmt.Fprintf(out, "Tiebreak order: %s\n", count.candidates.at(record.Tiebreak))
	writeBallots(out, record.Ballots, record.UnknownNames)
	writeRounds(out, count)

	fmt.Fprintf(out, "\nWinners: %s\n", showNames(record.Winners))
	if record.RunnerUp != nil {
		writeRunnerUp(out, count, *record.RunnerUp)
	}
	if record.VacantSeats > 0 {
		fmt.Fprintf(out, "Vacant seats: %d\n", record.VacantSeats)
	}
}

func writeBallots(out io.Writer, ballots election.BallotSummary, unknownNames []election.UnknownName) {
	fmt.Fprintf(out, "Ballots: %d cast, %d counted, %d blank, %d spoiled\n",
		ballots.Cast, ballots.Counted, ballots.Blank, ballots.Spoiled)
	fmt.Fprintf(out, "Mismarks: %d skipped a rank, %d shared a rank, %d repeated a name, %d had an unknown name\n",
		ballots.WithSkippedRank, ballots.WithSharedRank, ballots.WithRepeatedName, ballots.WithUnknownName)
	for _, unknown := range unknownNames {
		fmt.Fprintf(out, "Unknown name: %s, on %s\n", showUnknownName(unknown.Name), withNoun(unknown.Ballots, "ballot"))
	}
}

func writeRunnerUp(out io.Writer, count shownCount, runnerUp election.RunnerUp) {
	name := showName(runnerUp.Name)
	fmt.Fprintf(out, "Runner-up: %s, with %v votes\n", name, runnerUp.Votes)
	writeAnyTie(out, count, runnerUp.Tied, runnerUp.Votes, name, "first")
}

func writeTermCount(out io.Writer, number int, termCount election.TermCount) {
	count := shownCount{showNames(termCount.Candidates), termCount.Quota, termCount.Rounds, termCountWording}
	shortest := withNoun(termCount.MonthsForOthers, "month")
	fmt.Fprintf(out, "\nTerm count %d: who serves longer than %s\n", number, shortest)
	fmt.Fprintln(out, "Everyone taking part has won a seat, and keeps it whatever happens in this count.")
	fmt.Fprintf(out, "Taking part: %s\n", count.candidates)
	fmt.Fprintf(out, "Seats with a longer term: %d\n", termCount.Seats)
	fmt.Fprintf(out, "Tiebreak order: %s\n", count.candidates.at(termCount.Tiebreak))
	fmt.Fprintf(out, "Ballots: %d used, %d set aside\n", termCount.BallotsUsed, termCount.BallotsSetAside)
	writeRounds(out, count)

	others := slices.DeleteFunc(slices.Clone(termCount.Candidates), func(name string) bool { return slices.Contains(termCount.Elected, name) })
	fmt.Fprintf(out, "\nServing longer than %s: %s\n", shortest, showNames(termCount.Elected))
	fmt.Fprintf(out, "Serving %s: %s\n", shortest, showNames(others))
}

func writeTerms(out io.Writer, record election.Record) {
	fmt.Fprintln(out, "\nTerms of office")
	for _, term := range record.Terms {
		fmt.Fprintf(out, "  %s serves %s.\n", showName(term.Winner), withNoun(term.Months, "month"))
	}
	for _, months := range record.VacantTerms {
		fmt.Fprintf(out, "  A term of %s is vacant.\n", withNoun(months, "month"))
	}
}

func withNoun(number election.Int, noun string) string {
	if number == 1 {
		return "1 " + noun
	}
	return fmt.Sprintf("%d %ss", number, noun)
}

func writeRounds(out io.Writer, count shownCount) {
	fmt.Fprintf(out, "Quota: %v\n", count.quota)
	for i, round := range count.rounds {
		fmt.Fprintf(out, "\nRound %d: ", i+1)
		if round.Transfer == nil {
			fmt.Fprintln(out, "first choices")
		} else {
			writeTransfer(out, count, *round.Transfer)
		}
		writeStandings(out, count, round)
	}
}

func writeTransfer(out io.Writer, count shownCount, transfer election.Transfer) {
	from := count.candidates[transfer.From]
	var tieRule string
	switch transfer.Reason {
	case election.ReasonSurplus:
		fmt.Fprintf(out, "%s's surplus moves, which is %v/%v of each ballot\n", from, transfer.Moved, transfer.Held)
		tieRule = "first"
	case election.ReasonElimination:
		fmt.Fprintf(out, count.wording.isEliminated, from, transfer.Held)
		tieRule = "last"
	}
	writeAnyTie(out, count, transfer.Tied, transfer.Held, from, tieRule)

	for _, parcel := range transfer.Parcels {
		place := "exhausted"
		if parcel.To != nil {
			place = "to " + count.candidates[*parcel.To]
		}
		fmt.Fprintf(out, "  %d × %v (was %v) = %v %s\n",
			parcel.Ballots, parcel.WorthAfter, parcel.WorthBefore, parcel.Votes, place)
	}
	if transfer.LostToRounding.Units() > 0 {
		fmt.Fprintf(out, "  %v lost to rounding\n", transfer.LostToRounding)
	}
}

func writeAnyTie(out io.Writer, count shownCount, tied []election.Int, votes election.Votes, picked, tieRule string) {
	if len(tied) > 0 {
		fmt.Fprintf(out, "  Tied at %v: %s. Of these, %s comes %s in the tiebreak order.\n",
			votes, count.candidates.at(tied), picked, tieRule)
	}
}

func writeStandings(out io.Writer, count shownCount, round election.Round) {
	total := round.Exhausted.Units() + round.LostToRounding.Units()
	for candidate, standing := range round.Standings {
		name := count.candidates[candidate]
		if standing.Status == election.StatusEliminated {
			fmt.Fprintf(out, count.wording.standsEliminated, standing.Votes, name)
		} else {
			fmt.Fprintf(out, "%14v  %s (%v)\n", standing.Votes, name, standing.Status)
		}
		total += standing.Votes.Units()
	}
	fmt.Fprintf(out, "%14v  exhausted\n", round.Exhausted)
	fmt.Fprintf(out, "%14v  lost to rounding\n", round.LostToRounding)
	fmt.Fprintf(out, "%14v  in all\n", election.VotesFromUnits(total))

	for _, candidate := range round.Elected {
		line := count.wording.reachedQuota
		if round.Standings[candidate].Votes.Units() < count.quota.Units() {
			line = count.wording.isUnopposed
		}
		fmt.Fprintf(out, line, count.candidates[candidate])
	}
}
