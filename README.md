# Co-op board election count

A library that counts ranked ballots for several board seats, by the single transferable vote. A Go
program passes it the candidates, the number of seats, the ballots and a tiebreak order. It returns
the winners, and a round-by-round record that any member can check.

**[RULES.md](RULES.md) is the page for members.** It gives the quota, the precision, and the rules
for ties and mismarked ballots, with a worked example.

## Try it
This builds the library as a Go package, which needs Go 1.24 and no cgo. Then a small caller counts
the example from RULES.md and prints its report.

    stet release --lib go election.stet -o dist/go
    cd hosts/go
    go run . < testdata/board.json

`go test .` in that folder runs the Go tests.

## Call it from Go
Add these lines to your go.mod, with the path to where you built the package:

    require stet/election v0.0.0
    replace stet/election => ../../dist/go

```go
record, err := election.Count(election.Election{
	Candidates: []string{"Ana", "Ben", "Cy"},
	Seats:      2,
	Tiebreak:   []string{"Cy", "Ana", "Ben"}, // Drawn beforehand. An earlier name wins a tie.
	Ballots: []election.Ballot{
		{Ranks: [][]string{{"Ana"}, {"Ben"}}},
		{Ranks: [][]string{{"Ana"}, {}, {"Ben"}}},   // This one skips a rank.
		{Ranks: [][]string{{"Ana"}, {"Ben", "Cy"}}}, // This one shares a rank.
		{Ranks: [][]string{{"Ben"}}},
		{Ranks: [][]string{{"Cy"}}},
	},
})
if err != nil {
	log.Fatal(err)
}
fmt.Println(record.Winners)

transfer := record.Rounds[1].Transfer
fmt.Println(record.Candidates[transfer.From], "passes on", transfer.Moved, "of", transfer.Held)
// Output:
// [Ana Ben]
// Ana passes on 1.00000 of 3.00000
```

Pass ballots just as they were marked, and the library deals with the mismarks. In the rounds, a
candidate is a position in `record.Candidates`. `go doc -all stet/election` explains every field,
and [report.go](hosts/go/report.go) shows how to print a record. Several goroutines may count at
once.

An error is an `election.Problem` if there are no seats, two candidates have the same name, or the
tiebreak order doesn't name each candidate once. Text that isn't UTF-8 gives an `election.CallError`
that says where it is.

## What's proved
These hold for every record that the library returns. The claims are in
[election.stet](election.stet) and [src/ballot.stet](src/ballot.stet), and
[src/promises.stet](src/promises.stet) defines their terms.

- In every round, the candidates' votes, the exhausted votes and what's lost to rounding add up to
  exactly the number of counted ballots. None of them is negative.
- Nobody is eliminated while another remaining candidate has fewer votes, or while a surplus has yet
  to move.
- When candidates are tied for elimination or for the largest surplus, the record lists all of them,
  and the tiebreak order picks one.
- Shuffling the ballots changes nothing in the record.
- The quota is the one in RULES.md, and everyone who reaches it wins. There are exactly as many
  winners as seats, unless there are too few candidates, who then all win.
- Each round's totals follow from the round before and the transfer that it lists, by the arithmetic
  in RULES.md. Votes move only to continuing candidates, or are exhausted. A surplus loses at most
  0.00001 for each ballot, and an elimination loses nothing.
- A ballot with one candidate at every rank, and no repeats, is read just as it was marked. No
  ballot is read as choosing somebody whom it doesn't name.

It's also proved that a count never runs forever, and that only a bad setup gives a `Problem`.

## What's only tested
- That each ballot goes to its own first choice, and later to its highest continuing one. The Go
  tests compare every round with a plain recount, on 5,000 invented elections and on one with
  100,000 ballots and 30 candidates, which the library counts in about half a second.
- Which choices any other ballot keeps, and the numbers of blank, spoiled and mismarked ballots.
- That the count stops as soon as the seats are filled.
- That a group with several quotas of ballots wins as many seats, and that the order of the list of
  candidates favors nobody.
- The Go that's generated from the proved source, and the printed report.

Indexes and overflow are checked at run time. If a check failed, `Count` would return an error and
no record.
