# How the board election is counted

You rank the candidates in the order that you want them, as many or as few as you like. You have one
vote. It goes to your first choice, and moves down your list when that candidate can't win, or
doesn't need all of it. This is called the single transferable vote.

## Reading a ballot
Each ballot is read from its first rank down, one rank at a time.

1. Cross out any name that isn't a candidate's, and any candidate whom the ballot has named already.
2. If no name is left at this rank, or it was left empty, go on to the next rank.
3. If one name is left, that's the ballot's next choice.
4. If two or more are left, nobody can tell which you preferred. Stop reading. The choices above
   this rank still count.

A ballot with no marks is **blank**. One with marks but no choice is **spoiled**. All the others are
**counted**. The record says how many there were of each, and how many had each kind of mismark.

A name has to match a candidate's exactly, so one that looks right can still be crossed out. The
record lists each of these **unknown names** once, just as it was marked, with the number of ballots
that had it. A ballot that repeats one counts once for it. Spoiled ballots are included, and so are
names at the rank where the reading stopped, but not those below it. The name on the most ballots
comes first. Equal numbers go in order of Unicode code points, with a name ahead of any longer one
that it begins.

## Damaged text
A name can be damaged so that it's no longer valid text, as when a write-in is cut off in the middle
of a character. That isn't a mismark. **Damaged text on any ballot stops the count,** even at a rank
that wouldn't be read, since crossing it out could quietly take a vote from a candidate.

The voting service should turn such a ballot away when it's cast. If one gets through, the service
restores the text if it can, or else removes just that name, and says so with the result.

## The quota
Divide the number of counted ballots by one more than the number of seats. Drop any fraction, and
add 1. With 20 ballots and 2 seats, 20 ÷ 3 is 6.67, so the quota is 7. It never changes during the
count.

## The rounds
In round 1, each counted ballot is worth 1 vote, and goes to its first choice. A candidate is
**continuing** until they're elected or eliminated. At the end of every round:

1. Each continuing candidate who has the quota or more is elected.
2. If no more candidates are continuing than there are open seats, they're all elected.
3. If the seats are filled, or nobody is continuing, the count is over.

Otherwise there's another round, which moves one candidate's ballots:

- **A surplus moves first.** An elected candidate's surplus is their votes minus the quota. If
  anyone has one, the largest moves, and that candidate keeps exactly the quota. All of their
  ballots move, each at a lower worth (see below).
- **If nobody has a surplus,** the continuing candidate with the fewest votes is eliminated. Each of
  their ballots moves at its current worth.

A ballot that moves goes to its highest choice who's still continuing. If it has none, it's
**exhausted**, and its worth is added to the exhausted total.

## What a ballot is worth after a surplus moves
    new worth = old worth × surplus ÷ the candidate's votes

Multiply first, and then divide. Keep five decimal places and drop the rest, without rounding up.
Whatever part of the surplus that leaves behind is **lost to rounding**. It's never more than
0.00001 of a vote for each ballot that moved.

In every round, the candidates' votes, the exhausted total and the total lost to rounding add up to
exactly the number of counted ballots.

## The runner-up
The **runner-up** is the alternate director, who steps in if a winner leaves the board. They're
named once the count is over. No ballots move for this, and there are no more rounds.

- If anyone is still continuing, the runner-up is the one of them with the most votes in the last
  round. Those are their votes.
- Otherwise it's the last candidate who was eliminated, with the votes that they held when they were
  eliminated, though the last round shows them with 0.
- If every candidate wins, or there are no candidates, there's no runner-up.

**A winner's surplus that hasn't moved when the count ends plays no part, so the runner-up may have
few votes, or none.** Suppose that Ana, Ben and Cy stand for 1 seat. 99 ballots rank Ana and then
Ben, and 1 ranks only Cy. Ana wins in round 1, and her surplus never moves. So the runner-up is Cy,
with 1 vote, and not Ben, who has 0.

A runner-up gets no seat and no term, and the term counts (see below) play no part in naming them.

## Ties
Before the count, all the candidates are drawn into a **tiebreak order**, where earlier is better.

- If several are tied for the fewest votes, the one who comes last in that order is eliminated.
- If several are tied for the largest surplus, the surplus of the one who comes first moves first.
- If several continuing candidates are tied for runner-up, it's the one who comes first.

That order alone settles a tie, and earlier rounds play no part. The record lists everyone who was
tied, in that order. Nothing else is left to chance.

Candidates are tied only if their votes are equal to all five decimal places. Someone with 2.99998
votes is behind someone with 3, even if rounding made the whole difference.

## Too few ballots or candidates
The count goes ahead even if no ballots are counted. Every candidate then has 0 votes, and the seats
go to those who come first in the tiebreak order. Whether enough members voted to make a quorum is
for the voting service to check.

With fewer candidates than seats, all of them are elected, and the other seats stay vacant.

## An example
Ana, Ben, Cy and Dee stand for 2 seats. The tiebreak order is Dee, Ana, Cy, Ben. Of 22 ballots, one
is blank and one is spoiled, so 20 are counted and the quota is 7.

| Ballots | Choices |
|-:|-|
| 6 | Ana, then Ben |
| 3 | Ana |
| 3 | Ben |
| 4 | Cy, then Ben |
| 4 | Dee, then Cy |

**Round 1.** Ana has 9 votes, and is elected.

**Round 2.** Ana's surplus is 2, so each of her ballots moves on at 1 × 2 ÷ 9 = 0.22222. Six go to
Ben, for 1.33332, and three are exhausted, for 0.66666. That leaves 0.00002 lost to rounding.

**Round 3.** Cy and Dee are tied for the fewest votes. Cy comes later in the tiebreak order, and is
eliminated. Cy's 4 ballots go to Ben, who passes the quota and takes the second seat.

| | Round 1 | Round 2 | Round 3 |
|-|-:|-:|-:|
| Ana | 9.00000 | 7.00000 | 7.00000 |
| Ben | 3.00000 | 4.33332 | 8.33332 |
| Cy | 4.00000 | 4.00000 | 0.00000 |
| Dee | 4.00000 | 4.00000 | 4.00000 |
| Exhausted | 0.00000 | 0.66666 | 0.66666 |
| Lost to rounding | 0.00000 | 0.00002 | 0.00002 |
| In all | 20.00000 | 20.00000 | 20.00000 |

Ana and Ben win. Only Dee is still continuing, so Dee is the runner-up, with 4.00000 votes.

## Who gets which term
An election may list a **term** for each seat, as a whole number of months. The count above is the
**main count**. It alone decides who wins, and the terms make no difference to it. The same ballots
then decide which winner gets which term. If no terms are listed, none are given out.

If seats stay vacant, the shortest terms are the vacant ones. Then start with all the winners and
the other terms:

1. If the terms left are all the same length, everyone left gets that length, and it's over.
2. Otherwise hold a **term count** among those left, with a seat for each term that's longer than
   the shortest one left.
3. Those whom it doesn't elect get that shortest length. Go back to step 1 with those whom it
   elects, and the longer terms.

**Nobody loses their seat in a term count.** Someone who's eliminated in one is still on the board,
and serves the shorter term.

In a term count:

- Each counted ballot starts afresh, worth 1 vote. It keeps the choices that the main count read
  from it, in order, less anyone who isn't taking part. It isn't read again, so a shared rank that
  stopped the reading still does, even if only one of those who share it is taking part.
- A ballot with no choice left is **set aside** for that count. It isn't blank, spoiled or
  exhausted. The others are **used**, and the two numbers add up to the ballots counted.
- The quota is worked out by the usual rule, from that count's seats and the ballots used. Each
  round's totals add up to the ballots used.
- Surpluses, rounding, eliminations and ties follow the usual rules, with the same drawn order. Only
  those taking part can be elected, eliminated or tied in it.

So the first to be elected in the main count needn't get the longest term. A ballot whose first
choice lost still has a say in who serves longer.

## An example with terms
Suppose that the 2 seats in the example above have terms of 36 and 12 months. Ana and Ben take part
in a term count for 1 seat. The 4 ballots for Dee and then Cy are set aside, so 16 are used and the
quota is 9. Ana has 9 votes, and Ben has 7: his own 3, and the 4 that put Cy first. Ana is elected,
and serves 36 months. Ben serves 12.

Three lengths take two term counts. Ana, Ben and Cy stand for 3 seats, with terms of 12, 24 and 36
months, so all three win.

| Ballots | Choices |
|-:|-|
| 7 | Ana, then Cy |
| 3 | Ben |
| 2 | Cy |

**The first term count** is for the 2 terms that are longer than 12 months. All 12 ballots are used,
so the quota is 5. Ana is elected in round 1. In round 2, each of her ballots moves to Cy at
1 × 2 ÷ 7 = 0.28571. In round 3 Ben has the fewest votes, and is eliminated, which leaves Cy to be
elected. Ben keeps his seat, and serves 12 months.

| | Round 1 | Round 2 | Round 3 |
|-|-:|-:|-:|
| Ana | 7.00000 | 5.00000 | 5.00000 |
| Ben | 3.00000 | 3.00000 | 0.00000 |
| Cy | 2.00000 | 3.99997 | 3.99997 |
| Exhausted | 0.00000 | 0.00000 | 3.00000 |
| Lost to rounding | 0.00000 | 0.00003 | 0.00003 |
| In all | 12.00000 | 12.00000 | 12.00000 |

**The second term count** is between Ana and Cy, for the 1 term that's longer than 24 months. Ben's
3 ballots are set aside, so 9 are used and the quota is 5. Ana has 7 votes and Cy has 2. Ana serves
36 months, and Cy serves 24.
