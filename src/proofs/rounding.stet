// Why rounding each ballot down keeps a whole transfer close to the amount that was moved.

import ../promises { are_valued_rightly, ballots_in, is_valued_rightly, worth_after, worth_before }
import ../round { Parcel, Votes }

// Rounding never makes up a vote, and loses at most 0.00001 for each ballot.
pub proof fn rounding_loses_little(parcels: [Parcel], held: Votes, moved: Votes) {
  require 0 <= moved <= held, are_valued_rightly(parcels, held, moved)

  claim 0 <= moved.units - worth_after(parcels) <= ballots_in(parcels)
  claim if moved == held { worth_after(parcels) == moved.units }
  claim every parcel in parcels { parcel.votes >= 0 }

  if moved < held { shares_add_up(parcels, held, moved) }
}

proof fn shares_add_up(parcels: [Parcel], held: Votes, moved: Votes) {
  require 0 <= moved < held, every parcel in parcels { is_valued_rightly(parcel, held, moved) }

  claim worth_after(parcels) * held.units <= worth_before(parcels) * moved.units
  claim worth_before(parcels) * moved.units
    <= (worth_after(parcels) + ballots_in(parcels)) * held.units

  if parcels.last() is some(last) {
    shares_add_up(parcels[..parcels.size - 1], held, moved)
    share_is_close(last, held, moved)
  }
}

proof fn share_is_close(parcel: Parcel, held: Votes, moved: Votes) {
  require 0 <= moved < held, is_valued_rightly(parcel, held, moved)

  claim parcel.votes.units * held.units <= parcel.ballots * parcel.worth_before.units * moved.units
  claim parcel.ballots * parcel.worth_before.units * moved.units
    <= (parcel.votes.units + parcel.ballots) * held.units
}
