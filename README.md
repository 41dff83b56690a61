# Co-op board election count

A library that counts ranked ballots for several board seats, by the single transferable vote. A Go
program passes it the candidates, the number of seats, the ballots and a tiebreak order. It returns
the winners, the runner-up, and a round-by-round record that any member can check. If the seats have
different terms of office, the same ballots decide which winner gets which.

**[RULES.md](RULES.md) is the page for members.** It gives the quota, the precision, and the rules
for ties, mismarked ballots, the runner-up and terms, with worked examples.

## Try it
This builds the library as a Go package, which needs Go 1.24 and no cgo. Then a small caller counts
the example from RULES.md and prints its report.

    stet release --lib go election.stet -o dist/go
    cd hosts/go
    go run . < testdata/board.json

testdata/staggered.json is an election with "terms". `go test .` in that folder runs the Go tests.

## Call it from Go
Add these lines to your go.mod, with the path to where you built the package:

    require stet/election v0.0.0
    replace stet/election => ../../dist/go

```go
record, err := election.Count(election.Election{
	Candidates: []string{"Ana", "Ben", "Cy"},
	Seats:      2,
	Tiebreak:   []string{"Cy", "Ana", "Ben"}, // Drawn beforehand. An earlier name wins a tie.
	Ballots: []election.Ballot{
		{Ranks: [][]string{{"Ana"}, {"Ben"}}},
		{Ranks: [][]string{{"Ana"}, {}, {"Ben"}}},   // This one skips a rank.
		{Ranks: [][]string{{"Ana"}, {"Ben", "Cy"}}}, // This one shares a rank.
		{Ranks: [][]string{{"Ben"}}},
		{Ranks: [][]string{{"Cy"}}},
	},
})
if err != nil {
	log.Fatal(err)
}
if record.Ballots.Counted == 0 { // Check your own quorum here.
	log.Fatal("no ballots were counted")
}
fmt.Println(record.Winners)

transfer := record.Rounds[1].Transfer
fmt.Println(record.Candidates[transfer.From], "passes on", transfer.Moved, "of", transfer.Held)
// Output:
// [Ana Ben]
// Ana passes on 1.00000 of 3.00000
```

**Check `record.Ballots.Counted` before you announce the winners.** A quorum is the voting service's
business. With no counted ballots, the count still goes ahead, and the drawn order fills the seats.

Pass ballots just as they were marked, and the library deals with the mismarks. A rank with no mark
is `{}`, since `{""}` has a name in it. In the rounds, a candidate is a position in
`record.Candidates`. `go doc -all stet/election` explains every field, and
[report.go](hosts/go/report.go) shows how to print a record. Several goroutines may count at once.

`record.UnknownNames` has each `Name` that was crossed out as unknown, exactly as it was marked,
with the number of `Ballots` that had it, most first. Look there for a spelling that cost a
candidate votes. **This is text that members wrote, so it needs a look before it's published,** in
the record or in the report. It could be abusive, or show who cast a ballot.

`record.RunnerUp` has the runner-up's `Name` and `Votes`. It's nil if every candidate wins, or there
are none. If the tiebreak order picked them from several continuing candidates with the most votes,
its `Tied` lists those candidates, as positions in `record.Candidates`.

To give out terms of office, list the months for each seat in any order, as in
`Terms: []election.Int{36, 12}`. Then `record.Terms` has each winner's term, `record.VacantTerms`
has any that are vacant, and `record.TermCounts` has the counts that decided them. **In a term
count's rounds and tiebreak order, a candidate is a position in that count's own `Candidates`,** and
not in the record's. With no list of terms, those three fields are empty.

Positions, months and numbers of seats and ballots are `election.Int`, which is `int` on a 64-bit
machine and `int64` on a 32-bit one. Use that name, and your code will build for both. On a 32-bit
machine, a count that needs over 256 MiB gives an error, unless you raise that with
`election.SetMemoryLimit`. In a trial with 30 candidates, a million ballots fitted and two million
didn't. In one whose ballots averaged 15 ranks, about 475,000 fitted, with or without terms. Unknown
names take some more memory.

If you keep elections as JSON, read them as [read.go](hosts/go/read.go) does. By itself,
`encoding/json` alters damaged names and lets a repeated field overwrite the first, so votes can be
lost before the library sees them.

An error is an `election.Problem` if there are no seats, a candidate's name is blank, two candidates
have the same name, or the tiebreak order doesn't name each candidate once. A name is blank if it's
empty, or has nothing but spaces, tabs, carriage returns and line feeds. `ProblemBlankCandidate`
gives the position of the first one, from 0. If nothing else is wrong, a list of terms is refused
with `ProblemWrongNumberOfTerms` unless it has one for each seat, and then with
`ProblemTermTooShort` if one is under 1 month.

Text that isn't UTF-8 gives an `election.CallError` that says where it is. One such ballot stops the
count, so check any write-in with `utf8.ValidString` when it's cast, and turn the ballot away if it
fails. RULES.md says what to do if one gets through.

## Names in the report
If a name has a Unicode format character, such as a byte order mark or a zero-width space, or a
separator other than the ordinary space, the report puts it in quotes and shows each such character
by its code, as in `"\ufeffAna"`. Such names are still accepted. **Other names that look alike still
print alike,** such as a José whose é is one character and a José whose é is two. So an unknown name
may look just like a candidate's.

On a left-to-right page that's laid out by Unicode's rules, as in a browser, every list of names
runs from left to right in the record's order, in any script. For that, the report puts each name
that has right-to-left text between two unseen direction marks, U+2068 and U+2069. No other name
gets them, and the record's names never do. If you print your own report, show names as
[names.go](hosts/go/names.go) does.

## What's proved
These hold for every record that the library returns. The claims are in
[election.stet](election.stet). Their definitions restate RULES.md, and share no code with the
count: [marks.stet](src/marks.stet) says how a ballot is read, [trail.stet](src/trail.stet) where it
goes, [promises.stet](src/promises.stet) how one round follows from another,
[runner_up_promises.stet](src/runner_up_promises.stet) who the runner-up is, and
[term_promises.stet](src/term_promises.stet) how the terms of office are given out.

**The record is true to the ballots.**
- Each ballot keeps just the choices that RULES.md gives it, however it's mismarked. One with
  exactly one candidate at each rank, and no repeats, is read just as it was marked.
- The numbers of counted, blank and spoiled ballots are exact. So are the numbers with each kind of
  mismark, which leave out anything below a shared rank.
- Every name that's crossed out as unknown is listed once, with exactly the number of ballots that
  had it, and no other name is. The one on the most ballots comes first, and equal numbers go in
  order of their UTF-8 bytes.
- No candidate is listed as unknown, and no name with more ballots than it's on. Every name at a
  ballot's first rank is a candidate's, or is listed.
- Each counted ballot starts with its first choice, and moves to its highest continuing one. In
  every round, a candidate's votes are what the ballots that they hold are worth, or the quota once
  their surplus has moved. The exhausted total, and the number of ballots in each parcel, are exact
  in the same way.
- Nobody ever has more votes than there are ballots with their name on. In round 1, everyone has a
  vote for each ballot with their name alone at its first rank.
- Shuffling the ballots, or the list of terms, changes nothing in the record.

**The rounds follow the rules.**
- In every round, the candidates' votes, the exhausted votes and what's lost to rounding add up to
  exactly the number of counted ballots. None of them is negative.
- Nobody is eliminated while another remaining candidate has fewer votes, or while a surplus has yet
  to move.
- When candidates are tied for elimination or for the largest surplus, the record lists all of them,
  and the tiebreak order picks one.
- The quota is the one in RULES.md, and everyone who reaches it wins. There are exactly as many
  winners as seats, unless there are too few candidates, who then all win.
- Each round's totals follow from the round before and the transfer that it lists, by the arithmetic
  in RULES.md. Votes move only to continuing candidates, or are exhausted. Moving a surplus loses at
  most 0.00001 to rounding for each ballot, and an elimination loses nothing.
- The count stops as soon as the seats are filled or nobody is continuing, and no sooner.
- The winners, each round's elected candidates and each transfer's parcels are listed once each, in
  the order of the list of candidates.

**The runner-up is named by the rules.**
- There's exactly one whenever some candidate doesn't win, and otherwise there's none. The runner-up
  is a candidate, and never a winner.
- It's the continuing candidate with the most votes in the main count's last round, with those
  votes. If several have that many, the record lists them all, and it's the first in the tiebreak
  order. If nobody is continuing, it's the last to be eliminated, with the votes that they held.
- No loser ever had more votes in the main count than the record shows for the runner-up.

**The terms are given out by the rules.**
- Terms never change who wins, the runner-up, or any line of the main count.
- If no terms are listed, none are given out. Otherwise each winner gets exactly one, and the
  winners' terms and the vacant ones are exactly those that were listed. Any vacant terms are the
  shortest.
- The record lists the winners' terms in the order of the winners, and vacant terms longest first.
- The term counts, who takes part in each, its seats and the terms that come of it are just what the
  three steps in RULES.md call for. Everyone whom a term count elects serves longer than everyone
  whom it doesn't.
- In a term count, each counted ballot starts afresh with the choices that the main count read, less
  anyone who isn't taking part. The numbers of ballots used and set aside are exact, and add up to
  the ballots counted. The tiebreak order is the drawn one, among those taking part.
- All that's said above about rounds holds in each term count too, for its own candidates, seats,
  quota and ballots used.

**Nothing that's marked can stop the count,** as long as its text is UTF-8. It never runs forever,
no index is out of range, and no total overflows.

**A bad setup is always refused, and a good one never is.**
- The `Problem` names something that really is wrong with the seats, the candidates, the tiebreak
  order or the terms.
- No record has a candidate or a winner with a blank name.
- If several things are wrong, having no seats is reported first, and then the first blank name. The
  terms come last: the wrong number of them, and then the first that's under 1 month.

### Where the proofs stop
- They cover the Stet source. They assume that Stet's standard library works as it says, and that
  memory doesn't run out.
- They cover up to 90 trillion ballots, which is about all that a total can hold. That limit is
  checked on every call, and beyond it `Count` returns an error.
- They take a ballot to name a candidate only if the text is exactly the same, down to case, spaces
  and characters that can't be seen. Any other spelling is crossed out, which can change who wins,
  so read `record.UnknownNames`.
- Nothing proves that the claims' definitions say what RULES.md does. The Go recount below is a
  second reading of that page.

## What's only tested
- The Go that's generated from the proved source. The Go tests compare the ballot figures, the
  unknown names, every round and the runner-up with a plain recount. They do that for 5,000 invented
  elections, for every ballot of up to three ranks with up to three names at each in a race of two,
  and for an election with 100,000 ballots and 30 candidates, which the library counts in about a
  second. The 5,000 and the large one are recounted with terms too. Eight term counts add about half
  to the large one's time.
- That the order of UTF-8 bytes puts unknown names in order of Unicode code points, and that 100,000
  different ones are listed and printed in seconds at most.
- That text which isn't UTF-8 is refused, and that several goroutines may count at once.
- That a group with several quotas of ballots wins as many seats, in 2,000 elections of under 120
  ballots. In a very large election, rounding can cost such a group a seat, even if less than one
  vote is lost. With 9 seats, [election.tests](election.tests) has a case with 12,399 ballots, and
  one with 15,629.
- The wording of the messages for a blank name and a bad list of terms.
- That the order of the list of candidates favors nobody, for a seat, for a term or as runner-up.
- The Go caller's reading of JSON, and its printed report. That's tried with every format character
  and separator in a name. The order of names on a page is tried against a small model of Unicode's
  rules, and not in a browser.
- That the caller and its tests compile for 32-bit arm and 386. On x86-64 Linux, the 386 builds are
  run too. The arm builds are never run.
