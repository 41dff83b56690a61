// Lists the names that were crossed out as unknown, so that a member can see what cost any votes.

part proofs/unknown_names

import ./ballot { Ballot }
import ./lists { appears_at_most_once, has_no_repeats }
import ./marks { ballots_with_unknown_name, lists_the_unknown_names }
import ./promises { lists_first_rank_unknown_names, lists_only_marked_unknown_names }

// A name on the ballots that isn't a candidate's.
pub data UnknownName {
  // This is exactly as it was marked, so it may be any text at all that a member wrote.
  name: Text,
  // How many ballots had it at a rank that was read, whether they were counted or spoiled.
  ballots: Int,
}

// Returns each name at these ranks that isn't a candidate's, once.
pub fn unknown_at(ranks: [List<Text>], candidates: [Text]) -> List<Text> {
  claim never panics
  claim every name: Text {
    result.count_of(name)
      == if not candidates.has(name) and any names in ranks { names.has(name) } { 1 } else { 0 }
  }

  var unknown = ranks.flat_map(names => names.filter(name => not candidates.has(name)))
  prove every name: Text {
    unknown.has(name) == (not candidates.has(name) and any names in ranks { names.has(name) })
  }

  unknown.sort()
  unknown.dedup()
  prove has_no_repeats(unknown)
  prove every name: Text { unknown.count_of(name) <= 1 } by { appears_at_most_once(unknown, name) }
  unknown
}

// Counts how often each name occurs. The commonest comes first, and then the lesser name, which in
// UTF-8 is the one with the lower code points.
pub fn list_unknown_names(take names: List<Text>) -> List<UnknownName> {
  claim never panics
  claim is_listing_of(result, old names)
  claim result.sorted(is_ahead)

  names.sort()
  var listed = List<UnknownName>()
  for at, name in names {
    invariant is_listing_of(listed, names[..at])
    invariant at == 0 or (listed.last() is some(last) and last.name == names[at - 1])

    if listed.last() is some(last) and last.name == name {
      listed[listed.size - 1].ballots += 1
    } else {
      listed.push(UnknownName { name, ballots: 1 })
    }
  }

  listed.sort_by(unknown => (-unknown.ballots, unknown.name[..]))
  listed
}
