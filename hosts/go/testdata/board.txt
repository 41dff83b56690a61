Seats: 2
Tiebreak order: Dee, Ana, Cy, Ben
Ballots: 22 cast, 20 counted, 1 blank, 1 spoiled
Mismarks: 1 skipped a rank, 1 shared a rank, 1 repeated a name, 1 had an unknown name
Unknown name: "Zed", on 1 ballot
Quota: 7.00000

Round 1: first choices
       9.00000  Ana (elected)
       3.00000  Ben (continuing)
       4.00000  Cy (continuing)
       4.00000  Dee (continuing)
       0.00000  exhausted
       0.00000  lost to rounding
      20.00000  in all
  Ana is elected, having reached the quota.

Round 2: Ana's surplus moves, which is 2.00000/9.00000 of each ballot
  6 × 0.22222 (was 1.00000) = 1.33332 to Ben
  3 × 0.22222 (was 1.00000) = 0.66666 exhausted
  0.00002 lost to rounding
       7.00000  Ana (elected)
       4.33332  Ben (continuing)
       4.00000  Cy (continuing)
       4.00000  Dee (continuing)
       0.66666  exhausted
       0.00002  lost to rounding
      20.00000  in all

Round 3: Cy is eliminated, with 4.00000 votes
  Tied at 4.00000: Dee, Cy. Of these, Cy comes last in the tiebreak order.
  4 × 1.00000 (was 1.00000) = 4.00000 to Ben
       7.00000  Ana (elected)
       8.33332  Ben (elected)
       0.00000  Cy (eliminated)
       4.00000  Dee (continuing)
       0.66666  exhausted
       0.00002  lost to rounding
      20.00000  in all
  Ben is elected, having reached the quota.

Winners: Ana, Ben
Runner-up: Dee, with 4.00000 votes
