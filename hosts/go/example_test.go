package main

import (
	"fmt"
	"log"

	"stet/election"
)

// This is the example in README.md.
func Example() {
	record, err := election.Count(election.Election{
		Candidates: []string{"Ana", "Ben", "Cy"},
		Seats:      2,
		Tiebreak:   []string{"Cy", "Ana", "Ben"}, // Drawn beforehand. An earlier name wins a tie.
		Ballots: []election.Ballot{
			{Ranks: [][]string{{"Ana"}, {"Ben"}}},
			{Ranks: [][]string{{"Ana"}, {}, {"Ben"}}},   // This one skips a rank.
			{Ranks: [][]string{{"Ana"}, {"Ben", "Cy"}}}, // This one shares a rank.
			{Ranks: [][]string{{"Ben"}}},
			{Ranks: [][]string{{"Cy"}}},
		},
	})
	if err != nil {
		log.Fatal(err)
	}
	if record.Ballots.Counted == 0 { // Check your own quorum here.
		log.Fatal("no ballots were counted")
	}
	fmt.Println(record.Winners)

	transfer := record.Rounds[1].Transfer
	fmt.Println(record.Candidates[transfer.From], "passes on", transfer.Moved, "of", transfer.Held)
	// Output:
	// [Ana Ben]
	// Ana passes on 1.00000 of 3.00000
}
