
Term count 1: who serves longer than 12 months
Everyone taking part has won a seat, and keeps it whatever happens in this count.
Taking part: Ana, Ben
Seats with a longer term: 1
Tiebreak order: Ana, Ben
Ballots: 16 used, 4 set aside
Quota: 9.00000

Round 1: first choices
       9.00000  Ana (elected)
       7.00000  Ben (continuing)
       0.00000  exhausted
       0.00000  lost to rounding
      16.00000  in all
  Ana is elected to a longer term, having reached the quota.

Serving longer than 12 months: Ana
Serving 12 months: Ben

Terms of office
  Ana serves 36 months.
  Ben serves 12 months.
