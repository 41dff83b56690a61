Seats: 3
Tiebreak order: Ana, Ben, Cy
Ballots: 12 cast, 12 counted, 0 blank, 0 spoiled
Mismarks: 0 skipped a rank, 0 shared a rank, 0 repeated a name, 0 had an unknown name
Quota: 4.00000

Round 1: first choices
       7.00000  Ana (elected)
       3.00000  Ben (elected)
       2.00000  Cy (elected)
       0.00000  exhausted
       0.00000  lost to rounding
      12.00000  in all
  Ana is elected, having reached the quota.
  Ben is elected, as there's a seat for everyone who remains.
  Cy is elected, as there's a seat for everyone who remains.

Winners: Ana, Ben, Cy

Term count 1: who serves longer than 12 months
Everyone taking part has won a seat, and keeps it whatever happens in this count.
Taking part: Ana, Ben, Cy
Seats with a longer term: 2
Tiebreak order: Ana, Ben, Cy
Ballots: 12 used, 0 set aside
Quota: 5.00000

Round 1: first choices
       7.00000  Ana (elected)
       3.00000  Ben (continuing)
       2.00000  Cy (continuing)
       0.00000  exhausted
       0.00000  lost to rounding
      12.00000  in all
  Ana is elected to a longer term, having reached the quota.

Round 2: Ana's surplus moves, which is 2.00000/7.00000 of each ballot
  7 × 0.28571 (was 1.00000) = 1.99997 to Cy
  0.00003 lost to rounding
       5.00000  Ana (elected)
       3.00000  Ben (continuing)
       3.99997  Cy (continuing)
       0.00000  exhausted
       0.00003  lost to rounding
      12.00000  in all

Round 3: Ben is eliminated from this count, with 3.00000 votes, and still has a seat
  3 × 1.00000 (was 1.00000) = 3.00000 exhausted
       5.00000  Ana (elected)
       0.00000  Ben (eliminated from this count, still has a seat)
       3.99997  Cy (elected)
       3.00000  exhausted
       0.00003  lost to rounding
      12.00000  in all
  Cy is elected to a longer term, as there's one for everyone who remains.

Serving longer than 12 months: Ana, Cy
Serving 12 months: Ben

Term count 2: who serves longer than 24 months
Everyone taking part has won a seat, and keeps it whatever happens in this count.
Taking part: Ana, Cy
Seats with a longer term: 1
Tiebreak order: Ana, Cy
Ballots: 9 used, 3 set aside
Quota: 5.00000

Round 1: first choices
       7.00000  Ana (elected)
       2.00000  Cy (continuing)
       0.00000  exhausted
       0.00000  lost to rounding
       9.00000  in all
  Ana is elected to a longer term, having reached the quota.

Serving longer than 24 months: Ana
Serving 24 months: Cy

Terms of office
  Ana serves 36 months.
  Ben serves 12 months.
  Cy serves 24 months.
