// The largest club that a charter permits. Since groups nest, it's enough to take each candidate
// who still fits, in any order.
import ./character { Character }
import ./charter { Charter, Quota }

part largest_proof

// A club that could be formed: some of the candidates, each at most once, and within every quota.
pub spec fn is_possible(people: [Character], charter: Charter, candidates: [Character]) -> Bool {
  people.all_distinct(who => who)
    and (every who in people { candidates.has(who) })
    and charter.permits(people)
}

pub fn has_room_for(charter: Charter, people: [Character], who: Character) -> Bool {
  not people.has(who)
    and not charter.quotas.any(quota => quota.group.includes(who) and quota.is_full(people))
}

pub fn largest_club(charter: Charter, candidates: [Character]) -> List<Character> {
  claim is_possible(result, charter, candidates)
  claim every rival: List<Character> {
    if is_possible(rival, charter, candidates) { rival.size <= result.size }
  }

  var chosen = List<Character>()
  for at, who in candidates {
    // Groups only fill up, so someone who was passed over never fits later.
    invariant every passed in candidates[..at] { not has_room_for(charter, chosen, passed) }

    if has_room_for(charter, chosen, who) { chosen.push(who) }
  }

  prove every rival: List<Character> {
    if is_possible(rival, charter, candidates) { rival.size <= chosen.size }
  } by {
    full_club_is_largest(charter, chosen, rival)
  }

  chosen
}
