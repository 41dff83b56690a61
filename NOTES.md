# Notes

## Open questions
None.

## Rules that must always hold
1. Every vote is accounted for in every round: it's with a candidate, exhausted, or lost to
   rounding.
2. Nobody is eliminated while another remaining candidate has fewer votes.
3. Whenever a tie decides something, the record says so, and shows how it was settled.
4. Shuffling the ballots, or the list of terms, never changes the result, or any line of the record
   or the report.
5. Every seat is filled if there are enough candidates, and never more than that. Whoever reaches
   the quota gets one.
6. I can get from each round to the next with a calculator and the record.
7. A mismarked ballot never counts for somebody whom it doesn't name, and never stops the count.
8. No record ever has a candidate or a winner with a blank name.
9. A refusal names something that really is wrong with the setup.
10. Terms never change who wins, or any line of the main count.
11. If terms are listed, each winner gets exactly one, and the winners' terms and the vacant ones
    are exactly those that were listed.
12. Every promise about the rounds of the main count holds in each term count too, and its ballots
    used and set aside add up to the ballots counted.
13. There's exactly one runner-up whenever some candidate doesn't win, and the runner-up is never a
    winner.
14. Naming the runner-up never changes the winners, the rounds or the terms.
15. Every name that's crossed out as unknown is listed once, with exactly the number of ballots that
    had it, and no other name is listed.

## Other rules
The rules of the count itself are in RULES.md, which has to change whenever they do.

- Rounding to five decimal places may decide a seat, even in a tiny election, and may cost a group
  one. Checking by calculator matters more than exact fractions.
- A name on a ballot has to match a candidate's exactly, including its case and spaces. Any other
  name is crossed out, and its ballot is reported as having an unknown name.
- A candidate's name is never trimmed. Any character but a space, a tab, a carriage return or a line
  feed makes it a name, even one that can't be seen, such as a no-break space.
- A blank name on a ballot is an unknown name. One that's only in the tiebreak order is refused as
  somebody who isn't a candidate.
- Having no seats is reported ahead of a blank name, and a blank name ahead of every other Problem.
- A bad list of terms is reported after every other Problem, and the wrong number of terms ahead of
  a term that's under 1 month. A term has no upper limit.
- Text that isn't UTF-8 is damaged data and not a mismark, so the call is refused. Crossing it out
  could quietly take votes from a candidate whose name has an accent.
- An incomplete tiebreak order is refused even if no tie would have come up.
- Candidates are eliminated one to a round, even those who have no votes.
- Winners, and those elected in the same round, are listed in the order of the list of candidates.
  That order is no ranking, so no tie is recorded for it.
- So are the winners' terms, and those who take part in a term count or are elected by it. The
  vacant terms are listed longest first.
- Mismarks below a shared rank aren't read, so they aren't reported. Empty ranks at the bottom of a
  ballot aren't a mismark.
- The Go caller refuses JSON that has damaged text, an unknown field, a field given twice, or
  anything after the election. It takes a null or a missing field as empty.
- Its report puts a name in quotes if it begins or ends with a space, or has a comma, a double
  quote, a control or format character, or a separator other than the ordinary space. Between
  quotes, it uses Go's escapes, as in `"\ufeffAna"`.
- The report puts U+2068 before a name that has right-to-left text, and U+2069 after it, outside any
  quotes. Arabic-Indic digits count as such text. The name runs in the direction of its first
  letter as printed, even an escape's, so in a right-to-left name an escape's backslash is on its
  right.
- Straight after its line of mismarks, the report gives a line for each unknown name, always in
  quotes, as in `Unknown name: "Zed", on 1 ballot`.
- The report gives any runner-up straight after its line of winners, as in "Runner-up: Dee, with
  4.00000 votes". If they were tied with other continuing candidates, the next line shows the tie.
- If the runner-up was eliminated in a tie, that round shows the tie, and it isn't shown again.
- If terms are listed, the report then goes on with each term count, and ends with each winner's
  term and any vacant terms. Wherever it shows somebody as eliminated in a term count, it says that
  they still have a seat.
