# Notes

## Rules that must always hold
1. Every vote is accounted for in every round: it's with a candidate, exhausted, or lost to
   rounding. A member can get from each round to the next with a calculator and the record.
2. Nobody is eliminated while another remaining candidate has fewer votes.
3. Whenever a tie decides something, the record says so, and shows how it was settled.
4. Shuffling the ballots, or the list of terms, never changes the result, or any line of the record
   or the report.
5. Every seat is filled if there are enough candidates, and never more than that. Whoever reaches
   the quota gets one.
6. A mismarked ballot never counts for somebody whom it doesn't name, and never stops the count.
7. Every name that's crossed out as unknown is listed once, with exactly the number of ballots that
   had it, and no other name is listed.
8. No record ever has a candidate or a winner with a blank name.
9. A refusal names something that really is wrong with the setup.
10. There's exactly one runner-up whenever some candidate doesn't win, and the runner-up is never a
    winner.
11. Naming the runner-up and giving out the terms never change who wins, or any line of the main
    count, and neither changes the other.
12. If terms are listed, each winner gets exactly one, and the winners' terms and the vacant ones
    are exactly those that were listed.
13. Every promise about the rounds of the main count holds in each term count too, and its ballots
    used and set aside add up to the ballots counted.

## Other rules
These are the ones that SPEC.md, README.md and RULES.md don't give. RULES.md has the rules of the
count itself, and has to change whenever they do.

### The library
- Rounding to five decimal places may decide a seat, even in a tiny election. Checking by calculator
  matters more than exact fractions.
- A candidate's name is never trimmed.
- A blank name on a ballot is an unknown name. One that's only in the tiebreak order is refused as
  somebody who isn't a candidate.
- A term has no upper limit.
- Empty ranks at the bottom of a ballot aren't a mismark.
- Those who take part in a term count are listed in the order of the list of candidates, as the
  winners are. That order is no ranking, so no tie is recorded for it.

### The Go caller
- It refuses JSON that has damaged text, an unknown field, a field given twice, or anything after
  the election. It takes a null or a missing field as empty.
- Its report also puts a name in quotes if it begins or ends with a space, or has a comma, a double
  quote or a control character. Between quotes, it uses Go's escapes.
- The direction marks around a right-to-left name go outside any quotes, and Arabic-Indic digits
  count as right-to-left text. The name runs in the direction of its first letter as printed, even
  an escape's.
- Straight after its line of mismarks, the report gives a line for each unknown name, always in
  quotes.
- The report gives any runner-up straight after its line of winners. If they were tied with other
  continuing candidates, the next line shows the tie. A tie that eliminated them is shown only in
  its round.
- If terms are listed, the report then goes on with each term count, and ends with each winner's
  term and any vacant terms. Wherever it shows somebody as eliminated in a term count, it says that
  they still have a seat.
