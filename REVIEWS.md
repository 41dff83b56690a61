# Reviews

## 2027-01-06, of cd77853
**No bug was found.**

### What was tried
All of it went through the released Go package.

- 20,000 invented elections, against a new recount written from RULES.md. Every line of the printed
  report matched, on amd64 and on 386. They had every kind of mismark, odd names, vacant seats, and
  seats and terms up to 2^63 - 1. About 6,500 had term counts, and 1,200 a tie for runner-up.
- JSON that was cut short, given twice, or had nulls, wrong types, broken escapes or a field that
  was repeated under another spelling. Each was read or refused as NOTES.md says.
- Size. A million ballots of 10 ranks, with 30 candidates and 8 term counts, took 9 s. The slowest
  on amd64 was 90,000 identical ballots of 30 ranks with 28 term counts, at 11 s. 2,000 candidates,
  or one ballot with a million ranks, took under a second to count. On 386, 450,000 ballots of 15
  ranks fitted, with terms, and so did four counts of 400,000 at once.
- A record stays the same when the caller changes the election, appends to the record's lists,
  counts again, or saves it as JSON and reads it back.

### For the owner to decide
Each of these follows the written rules, but could hurt somebody.

1. **A difference that can't be seen can cost a candidate every vote.** Ana and Ben stand for 1
   seat, and her name has a byte order mark (U+FEFF) before it in the candidates and the tiebreak
   order, as the first line of a saved file may. All 3 ballots rank "Ana", and then "Ben". Ben wins,
   and the report shows an ordinary-looking Ana with 0 votes. The only sign is "3 had an unknown
   name". It's the same if the é in José is one character in the list and two on the ballots. Should
   the record list the unknown names, or the report show such characters?
2. **The alternate director can be somebody whom hardly anyone ranked.** Ana, Ben and Cy stand for 1
   seat. 99 ballots rank Ana and then Ben, and 1 ranks only Cy. The runner-up is Cy, with 1 vote. If
   all 100 rank Ana and then Ben, the draw picks the runner-up, and it can be Cy, who's on no
   ballot. The ticket says that no ballots move for this. Is that what the bylaws want? NOTES.md's
   question about a tie for runner-up is still open too.
3. **Rounding can cost a group a seat when far less than a whole vote is lost.** You've accepted
   that rounding may decide a seat, but README.md said that this takes a whole vote. Ten candidates
   stand for 9 seats, with the 12,399 ballots below, so the quota is 1,240. The 7,440 that rank A to
   F are exactly 6 quotas, and win 5 seats. F is eliminated with 1239.66625 votes, behind X, Y and Z
   with 1239.66654 each, and only 0.33413 is lost to rounding. This case was built for the purpose,
   and a search of this kind found none smaller.

   | Ballots | Choices |
   |-:|-|
   | 7,377 | A, B, C, D, E, F |
   | 5 | D, E, F, A, B, C |
   | 58 | E, F, A, B, C, D |
   | 414 each | W then X; W then Y; W then Z |
   | 1,239 each | X; Y; Z |

Two more gaps behave as you've already decided. With no counted ballots, the draw fills the seats,
even if the caller's JSON just leaves out "ballots". A candidate whose name is only a zero-width
space is accepted, and can win, so the report seems to say "Winners: , Ben".

## 2027-01-06, of c0e6c32
**No bug was found.** This review looked where the one above didn't. The code is the same.

### What was tried
All of it went through the released Go package.

- The generated Go that the project's tests never reach, such as its sorting of over 20 terms. The
  tests run 64% of the package's statements, and with these trials 84%.
  - 226 elections of 19 to 140,000 ballots, mostly in slates, matched the project's Go recount. Each
    gave the same record in 7 more orders, such as sorted, reversed and in batches.
  - 320 lists of 20 to 40,000 terms, in those orders, were given out or left vacant correctly.
  - Refusals named the right place and numbers, up to ballot 1,234,567 and 2^63 - 1 seats.
- Ties. Every election of 4 candidates, 1 to 4 seats with different terms, and up to 3 well-marked
  ballots was counted under all 24 draws, which is 49,364 elections. Wherever another draw changed
  the count, the runner-up or a term, both reports showed a tie at the point where they parted.
- Running out of memory, with four counts at once and 44 limits from 1 byte up. Each count gave the
  whole right record or `ErrTooLarge`, and a later count was unharmed. Go's race detector found
  nothing. This passed on 386 too, as did the trials of ballot orders, terms and refusals.
- No list or pointer in a record shares memory with another, with a second record or with the
  election. A record survives XML, and JSON that's read as floats. `encoding/gob` refuses it with an
  error.
- The caller, with names like its own words ("exhausted", "in all"), with 100,000 ballots whose
  names are full of escapes (7 s), with the whole report for 2,000 candidates (6 s), and with 99
  term counts (2 s). README.md's example runs from a new module, and the caller compiles for
  Windows, macOS, arm64, MIPS, s390x and WebAssembly.

### For the owner to decide
These are in addition to the three above, which are still open.

4. **One member's damaged write-in stops the whole count.** Ana and Ben stand for 1 seat. 99 ballots
   rank Ana, and 1 ranks Ben and then a write-in that was cut off in the middle of a character
   (`Jos\xc3`), as a limit on a field's bytes may do. There's no record, only "the text at byte 2077
   isn't UTF-8". It's the same if the write-in is below a shared rank, where it would never be read.
   NOTES.md asks for this refusal, and README.md warns of it. But if the service doesn't check each
   write-in when it's cast, somebody has to alter a cast ballot before there can be a result, and
   RULES.md doesn't say who or how. Should it?
5. **A tie between names that are written right to left can look as if it was settled backwards.**
   Dana and Avi, both written in Hebrew, stand with Cy for 1 seat, and are drawn in that order. They
   have 2 ballots each, and Cy has 3. Avi is rightly eliminated, and the report's text is in the
   right order. But laid out by Unicode's rules, as a browser would (tried with FriBidi), the two
   names swap places. From left to right, a member sees "Tied at 2.00000: Avi ,Dana. Of these, Avi
   comes last in the tiebreak order." The line with the tiebreak order swaps too. If the co-op has
   such names, should the report number the drawn order?

## Since those reviews
The owner has decided all five cases. For 1 and 5, and the name that can't be seen, the record and
the report have changed, as README.md says. For 2, 3, 4 and the tie for runner-up, the rules stay,
and RULES.md or README.md says so.
