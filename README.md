# Co-op board election count

This library counts a housing co-op's ranked ballots for several board seats, by the single
transferable vote, so that a neighbor who loses by a hair can check the count.

A Go program passes it the candidates, the number of seats, the ballots and a tiebreak order. It
returns the winners, the runner-up, and a round-by-round record. If the seats have different terms
of office, the same ballots decide which winner gets which. Your program still decides who may vote,
stores the ballots and prints the report.

**[RULES.md](RULES.md) is the page for members.** It gives the quota, the precision, and the rules
for ties, mismarked ballots, the runner-up and terms, with worked examples.

This page shows how to [count an election](#count-an-election), [read the record](#read-the-record),
[print a report](#print-a-report) and [handle errors](#handle-errors). It then gives the
[limits](#limits), [what's proved](#whats-proved) and [what's only tested](#whats-only-tested).

## Count an election
You need Stet, and Go 1.24 or later, but no cgo. Run these commands in this folder. They build the
library as a Go package, and start a Go module that uses it.

```sh
stet release --lib go election.stet -o dist/go
mkdir -p tmp/example
cd tmp/example
go mod init example
go mod edit -require stet/election@v0.0.0 -replace stet/election=../../dist/go
```

Save this program there as main.go.

```go
package main

import (
	"fmt"
	"log"

	"stet/election"
)

func main() {
	record, err := election.Count(election.Election{
		Candidates: []string{"Ana", "Ben", "Cy"},
		Seats:      2,
		Tiebreak:   []string{"Cy", "Ana", "Ben"}, // Drawn beforehand. An earlier name wins a tie.
		Ballots: []election.Ballot{
			{Ranks: [][]string{{"Ana"}, {"Ben"}}},
			{Ranks: [][]string{{"Ana"}, {}, {"Ben"}}},   // This one skips a rank.
			{Ranks: [][]string{{"Ana"}, {"Ben", "Cy"}}}, // This one shares a rank.
			{Ranks: [][]string{{"Ben"}}},
			{Ranks: [][]string{{"Cy"}}},
		},
	})
	if err != nil {
		log.Fatal(err)
	}
	if record.Ballots.Counted == 0 { // Check your own quorum here.
		log.Fatal("no ballots were counted")
	}
	fmt.Println(record.Winners)

	transfer := record.Rounds[1].Transfer
	fmt.Println(record.Candidates[transfer.From], "passes on", transfer.Moved, "of", transfer.Held)
}
```

Then `go run .` prints the winners, and the surplus that moved in round 2.

```text
[Ana Ben]
Ana passes on 1.00000 of 3.00000
```

Pass ballots just as they were marked, and the library deals with the mismarks. A rank with no mark
is `{}`, since `{""}` has a name in it. To give out terms of office too, list the months for each
seat in any order, as in `Terms: []election.Int{36, 12}`. Several goroutines may count at once.

**Check `record.Ballots.Counted` before you announce the winners.** A quorum is the voting service's
business. With no counted ballots, the count still goes ahead, and the drawn order fills the seats.

## Read the record
In your module, `go doc -all stet/election` explains every field.

### Winners and rounds
`record.Winners` has the winners' names. `record.Rounds` says what moved in each round, and where
every vote then stood. In the rounds, a candidate is a position in `record.Candidates`.

### Unknown names
A name on a ballot has to match a candidate's exactly, down to case, spaces and characters that
can't be seen. Any other spelling is crossed out, which can change who wins.

`record.UnknownNames` has each such `Name`, exactly as it was marked, with the number of `Ballots`
that had it, most first. Look there for a spelling that cost a candidate votes. **This is text that
members wrote, so it needs a look before it's published,** in the record or in the report. It could
be abusive, or show who cast a ballot.

### The runner-up
`record.RunnerUp` has the runner-up's `Name` and `Votes`. It's nil if every candidate wins, or there
are none. If the tiebreak order picked them from several continuing candidates with the most votes,
its `Tied` lists those candidates, as positions in `record.Candidates`.

### Terms of office
`record.Terms` has each winner's term, `record.VacantTerms` has any that are vacant, and
`record.TermCounts` has the counts that decided them. With no list of terms, all three are empty.

**In a term count's rounds and tiebreak order, a candidate is a position in that count's own
`Candidates`,** and not in the record's.

## Print a report
The folder hosts/go has a small caller that reads an election as JSON, and prints its record for
members. Once you've built the library, these commands count the main example in RULES.md.

```sh
cd hosts/go
go run . < testdata/board.json
```

This is its report, with rounds 1 and 3 left out.

```text
Seats: 2
Tiebreak order: Dee, Ana, Cy, Ben
Ballots: 22 cast, 20 counted, 1 blank, 1 spoiled
Mismarks: 1 skipped a rank, 1 shared a rank, 1 repeated a name, 1 had an unknown name
Unknown name: "Zed", on 1 ballot
Quota: 7.00000

...

Round 2: Ana's surplus moves, which is 2.00000/9.00000 of each ballot
  6 × 0.22222 (was 1.00000) = 1.33332 to Ben
  3 × 0.22222 (was 1.00000) = 0.66666 exhausted
  0.00002 lost to rounding
       7.00000  Ana (elected)
       4.33332  Ben (continuing)
       4.00000  Cy (continuing)
       4.00000  Dee (continuing)
       0.66666  exhausted
       0.00002  lost to rounding
      20.00000  in all

...

Winners: Ana, Ben
Runner-up: Dee, with 4.00000 votes
```

For an election with terms, try testdata/staggered.json. To print your own report, start from
[report.go](hosts/go/report.go), and show names as [names.go](hosts/go/names.go) does.

### Names in the report
If a name has a Unicode format character, such as a byte order mark or a zero-width space, or a
separator other than the ordinary space, the report puts it in quotes and shows each such character
by its code, as in `"\ufeffAna"`. Such names are still accepted.

On a left-to-right page that's laid out by Unicode's rules, as in a browser, every list of names
runs from left to right in the record's order, in any script. For that, the report puts each name
that has right-to-left text between two unseen direction marks, U+2068 and U+2069. No other name
gets them, and the record's names never do.

### Elections as JSON
If you keep elections as JSON, read them as [read.go](hosts/go/read.go) does. By itself,
`encoding/json` alters damaged names and lets a repeated field overwrite the first, so votes can be
lost before the library sees them.

## Handle errors
### A bad setup
`Count` refuses a bad setup with an `election.Problem`. It makes these checks in order, and reports
the first fault that it finds. Where a `Problem` gives a position, it counts from 0.

| The check | The `Problem` if it fails |
|-|-|
| There's at least one seat. | `ProblemNoSeats` |
| No candidate's name is blank. | `ProblemBlankCandidate` |
| No two candidates have the same name. | `ProblemDuplicateCandidate` |
| Each name in the tiebreak order, in turn, is a candidate's and isn't a repeat. | `ProblemUnknownInTiebreak` or `ProblemDuplicateInTiebreak` |
| The tiebreak order has every candidate, even if no tie would come up. | `ProblemMissingFromTiebreak` |
| If terms are listed, there's one for each seat. | `ProblemWrongNumberOfTerms` |
| No term is under 1 month. | `ProblemTermTooShort` |

A name is blank if it's empty, or has nothing but spaces, tabs, carriage returns and line feeds.

### Damaged text
Text that isn't UTF-8 gives an `election.CallError` that says where it is. **One such ballot stops
the count,** so check any write-in with `utf8.ValidString` when it's cast, and turn the ballot away
if it fails. RULES.md says what to do if one gets through.

## Limits
### Rounding
In a very large election, rounding can cost a group with several quotas of ballots one of its seats,
even if less than one vote is lost. With 9 seats, [election.tests](election.tests) has a case with
12,399 ballots and one with 15,629, under "Rounding".

### How names print
- **Names that look alike may still print alike,** such as a José whose é is one character and a
  José whose é is two. So an unknown name may look just like a candidate's.
- A refusal prints an unseen character in a name as it is, and not by its code.
- In a quoted right-to-left name, an escape's backslash may show on the right of its code.

### 32-bit machines
Positions, months and numbers of seats and ballots are `election.Int`, which is `int` on a 64-bit
machine and `int64` on a 32-bit one. Use that name, and your code will build for both.

On a 32-bit machine, a count that needs over 256 MiB gives `election.ErrTooLarge`, unless you raise
that limit with `election.SetMemoryLimit`. In a trial with 30 candidates, a million ballots fitted
and two million didn't. In one whose ballots averaged 15 ranks, about 475,000 fitted, with or
without terms. Unknown names take some more memory.

## What's proved
Stet's prover shows that these promises hold for every election. Their claims are in
[election.stet](election.stet), under the same headings.

**The record is true to the ballots.**
- Each ballot keeps just the choices that RULES.md gives it, however it's mismarked. One with
  exactly one candidate at each rank, and no repeats, is read just as it was marked.
- The numbers of counted, blank and spoiled ballots are exact. So are the numbers with each kind of
  mismark, which leave out anything below a shared rank.
- Every name that's crossed out as unknown is listed once, with exactly the number of ballots that
  had it, and no other name is. The one on the most ballots comes first, and equal numbers go in
  order of their UTF-8 bytes.
- No candidate is listed as unknown, and no name with more ballots than it's on. Every name at a
  ballot's first rank is a candidate's, or is listed.
- Each counted ballot starts with its first choice, and moves to its highest continuing one. In
  every round, a candidate's votes are what the ballots that they hold are worth, or the quota once
  their surplus has moved. The exhausted total, and the number of ballots in each parcel, are exact
  in the same way.
- Nobody ever has more votes than there are ballots with their name on. In round 1, everyone has a
  vote for each ballot with their name alone at its first rank.
- Shuffling the ballots, or the list of terms, changes nothing in the record.

**The rounds follow the rules.**
- In every round, the candidates' votes, the exhausted votes and what's lost to rounding add up to
  exactly the number of counted ballots. None of them is negative.
- Nobody is eliminated while another remaining candidate has fewer votes, or while a surplus has yet
  to move.
- When candidates are tied for elimination or for the largest surplus, the record lists all of them,
  and the tiebreak order picks one.
- The quota is the one in RULES.md, and everyone who reaches it wins. There are exactly as many
  winners as seats, unless there are too few candidates, who then all win.
- Each round's totals follow from the round before and the transfer that it lists, by the arithmetic
  in RULES.md. Votes move only to continuing candidates, or are exhausted. Moving a surplus loses at
  most 0.00001 to rounding for each ballot, and an elimination loses nothing.
- The count stops as soon as the seats are filled or nobody is continuing, and no sooner.
- The winners, each round's elected candidates and each transfer's parcels are listed once each, in
  the order of the list of candidates.

**The runner-up is named by the rules.**
- There's exactly one whenever some candidate doesn't win, and otherwise there's none. The runner-up
  is a candidate, and never a winner.
- It's the continuing candidate with the most votes in the main count's last round, with those
  votes. If several have that many, the record lists them all, and it's the first in the tiebreak
  order. If nobody is continuing, it's the last to be eliminated, with the votes that they held.
- No loser ever had more votes in the main count than the record shows for the runner-up.

**The terms are given out by the rules.**
- Terms never change who wins, the runner-up, or any line of the main count.
- If no terms are listed, none are given out. Otherwise each winner gets exactly one, and the
  winners' terms and the vacant ones are exactly those that were listed. Any vacant terms are the
  shortest.
- The record lists the winners' terms in the order of the winners, and vacant terms longest first.
- The term counts, who takes part in each, its seats and the terms that come of it are just what the
  three steps in RULES.md call for. Everyone whom a term count elects serves longer than everyone
  whom it doesn't.
- In a term count, each counted ballot starts afresh with the choices that the main count read, less
  anyone who isn't taking part. The numbers of ballots used and set aside are exact, and add up to
  the ballots counted. The tiebreak order is the drawn one, among those taking part.
- All that's said above about rounds holds in each term count too, for its own candidates, seats,
  quota and ballots used.

**Nothing that's marked can stop the count,** as long as its text is UTF-8. It never runs forever,
no index is out of range, and no total overflows.

**A bad setup is always refused, and a good one never is.**
- The `Problem` names something that really is wrong with the seats, the candidates, the tiebreak
  order or the terms.
- No record has a candidate or a winner with a blank name.
- If several things are wrong, having no seats is reported first, and then the first blank name. The
  terms come last: the wrong number of them, and then the first that's under 1 month.

### Where the claims' words are defined
These definitions restate the rules, and share no code with the count. The lemmas that prove the
claims are in src/proofs.

- [marks.stet](src/marks.stet) says how a ballot is read, and which unknown names are listed.
- [trail.stet](src/trail.stet) says where each ballot goes.
- [promises.stet](src/promises.stet) says how one round follows from another.
- [runner_up_promises.stet](src/runner_up_promises.stet) says who the runner-up is.
- [term_promises.stet](src/term_promises.stet) says how the terms of office are given out.
- The `spec fn`s in [setup.stet](src/setup.stet) say what makes a setup and a list of terms sound,
  and [lists.stet](src/lists.stet) says what it means for a list to have no repeats.

### Where the proofs stop
- They cover the Stet source. They assume that Stet's standard library works as it says, and that
  memory doesn't run out.
- They cover up to 90 trillion ballots, which is about all that a total can hold. That limit is
  checked on every call, and beyond it `Count` returns an error.
- They take a ballot to name a candidate only if the text is exactly the same, so they can't tell
  whom a member meant by an [unknown name](#unknown-names).
- Nothing proves that the claims' definitions say what RULES.md does. The Go recount below is a
  second reading of that page.

## What's only tested
- The Go that's generated from the proved source is tested against a plain recount, for the ballot
  figures, the unknown names, every round and the runner-up. The tests do that for 5,000 invented
  elections, for every ballot of up to three ranks with up to three names at each in a race of two,
  and for an election with 100,000 ballots and 30 candidates, which the library counts in about a
  second. The 5,000 and the large one are recounted with terms too. Eight term counts add about half
  to the large one's time.
- The order of UTF-8 bytes puts unknown names in order of Unicode code points, and 100,000 different
  ones are listed and printed in seconds at most.
- Text that isn't UTF-8 is refused, even at a rank that wouldn't be read.
- Several goroutines may count at once, and a record stays the same if its election is then changed.
- A group with several quotas of ballots wins as many seats, in 2,000 elections of under 120
  ballots. In a very large election, [rounding](#rounding) can prevent that.
- The order of the list of candidates favors nobody, for a seat, for a term or as runner-up.
- The wording of the refusals is tested, and so is which one you get if there are several faults
  among repeated candidates and the tiebreak order.
- The Go caller's reading of JSON and its printed report are tested. The report is tried with every
  format character and separator in a name. The order of names on a page is tried against a small
  model of Unicode's rules, and not in a browser.
- The caller and its tests compile for 32-bit arm and 386. On x86-64 Linux, the 386 builds are run
  too, and count 400,000 ballots of 15 ranks within the usual memory limit. The arm builds are never
  run.

## Change the library
[NOTES.md](NOTES.md) has the rules that a change has to keep. Start reading at "The count itself" in
election.stet, which calls each step in src. Keep the claims' definitions, the Go recount and the
model of page layout separate from the code that they check, even where they look like copies of it.

These commands prove the claims, and run the tests in both Stet and Go. Once the library is built,
`go test .` in hosts/go runs just the Go tests.

```sh
stet prove --thorough
stet test --thorough --scripts
```
