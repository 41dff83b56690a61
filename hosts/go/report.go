package main

import (
	"fmt"
	"io"
	"strconv"
	"strings"
	"unicode"

	"stet/election"
)

// report sets a record out for members to read.
func report(record election.Record) string {
	record.Candidates, record.Winners = quoteUnclear(record.Candidates), quoteUnclear(record.Winners)

	var out strings.Builder
	ballots := record.Ballots
	fmt.Fprintf(&out, "Seats: %d\n", record.Seats)
	fmt.Fprintf(&out, "Tiebreak order: %s\n", names(record, record.Tiebreak))
	fmt.Fprintf(&out, "Ballots: %d cast, %d counted, %d blank, %d spoiled\n",
		ballots.Cast, ballots.Counted, ballots.Blank, ballots.Spoiled)
	fmt.Fprintf(&out, "Mismarks: %d skipped a rank, %d shared a rank, %d repeated a name, %d had an unknown name\n",
		ballots.WithSkippedRank, ballots.WithSharedRank, ballots.WithRepeatedName, ballots.WithUnknownName)
	fmt.Fprintf(&out, "Quota: %v\n", record.Quota)

	for i, round := range record.Rounds {
		fmt.Fprintf(&out, "\nRound %d: ", i+1)
		if round.Transfer == nil {
			out.WriteString("first choices\n")
		} else {
			writeTransfer(&out, record, *round.Transfer)
		}
		writeStandings(&out, record, round)
	}

	fmt.Fprintf(&out, "\nWinners: %s\n", strings.Join(record.Winners, ", "))
	if record.VacantSeats > 0 {
		fmt.Fprintf(&out, "Vacant seats: %d\n", record.VacantSeats)
	}
	return out.String()
}

func writeTransfer(out io.Writer, record election.Record, transfer election.Transfer) {
	from := record.Candidates[transfer.From]
	var tieRule string
	switch transfer.Reason {
	case election.ReasonSurplus:
		fmt.Fprintf(out, "%s's surplus moves, which is %v/%v of each ballot\n", from, transfer.Moved, transfer.Held)
		tieRule = "first"
	case election.ReasonElimination:
		fmt.Fprintf(out, "%s is eliminated, with %v votes\n", from, transfer.Held)
		tieRule = "last"
	}
	if len(transfer.Tied) > 0 {
		fmt.Fprintf(out, "  Tied at %v: %s. Of these, %s comes %s in the tiebreak order.\n",
			transfer.Held, names(record, transfer.Tied), from, tieRule)
	}

	for _, parcel := range transfer.Parcels {
		place := "exhausted"
		if parcel.To != nil {
			place = "to " + record.Candidates[*parcel.To]
		}
		fmt.Fprintf(out, "  %d × %v (was %v) = %v %s\n",
			parcel.Ballots, parcel.WorthAfter, parcel.WorthBefore, parcel.Votes, place)
	}
	if transfer.LostToRounding.Units() > 0 {
		fmt.Fprintf(out, "  %v lost to rounding\n", transfer.LostToRounding)
	}
}

func writeStandings(out io.Writer, record election.Record, round election.Round) {
	total := round.Exhausted.Units() + round.LostToRounding.Units()
	for candidate, standing := range round.Standings {
		fmt.Fprintf(out, "%14v  %s (%s)\n", standing.Votes, record.Candidates[candidate], standing.Status)
		total += standing.Votes.Units()
	}
	fmt.Fprintf(out, "%14v  exhausted\n", round.Exhausted)
	fmt.Fprintf(out, "%14v  lost to rounding\n", round.LostToRounding)
	fmt.Fprintf(out, "%14v  in all\n", election.VotesFromUnits(total))

	for _, candidate := range round.Elected {
		why := "having reached the quota"
		if round.Standings[candidate].Votes.Units() < record.Quota.Units() {
			why = "as there's a seat for everyone who remains"
		}
		fmt.Fprintf(out, "  %s is elected, %s.\n", record.Candidates[candidate], why)
	}
}

func names(record election.Record, candidates []election.Int) string {
	var list []string
	for _, candidate := range candidates {
		list = append(list, record.Candidates[candidate])
	}
	return strings.Join(list, ", ")
}

// quoteUnclear puts quotes around each name that could otherwise run into the text around it.
func quoteUnclear(names []string) []string {
	var shown []string
	for _, name := range names {
		if name != strings.TrimSpace(name) ||
			strings.ContainsAny(name, `,"`) || strings.ContainsFunc(name, unicode.IsControl) {
			name = strconv.Quote(name)
		}
		shown = append(shown, name)
	}
	return shown
}
