// Judges a draft by what it permits and not by its wording, so that any draft which can't be told
// from the charter with these candidates is right.
import ./character { Character }
import ./charter { Charter, Quota }
import ./group { Group }
import ./largest { is_possible, largest_club }

// Some candidates on whom the two charters disagree.
pub data Objection { people: List<Character>, is_draft_too_lax: Bool }

// One of the two charters permits these people and the other doesn't, the way round that it says.
pub spec fn Objection.tells_apart(
  self,
  draft: Charter,
  secret: Charter,
  candidates: [Character],
) -> Bool {
  is_possible(@people, draft, candidates) == @is_draft_too_lax
    and is_possible(@people, secret, candidates) != @is_draft_too_lax
}

pub fn objection_to(draft: Charter, secret: Charter, candidates: [Character]) -> Objection? {
  claim if result is none {
    every people: List<Character> {
      is_possible(people, draft, candidates) == is_possible(people, secret, candidates)
    }
  }

  claim if result is some(objection) { objection.tells_apart(draft, secret, candidates) }

  if loophole(draft, secret, candidates) is some(people) {
    return Objection { people, is_draft_too_lax: true }
  }

  Objection { people: try loophole(secret, draft, candidates), is_draft_too_lax: false }
}

// Returns a club that `lax` permits and `strict` doesn't. Inner quotas are tried first, since they
// give shorter examples.
fn loophole(lax: Charter, strict: Charter, candidates: [Character]) -> List<Character>? {
  claim if result is some(people) {
    is_possible(people, lax, candidates) and not strict.permits(people)
  }

  claim if result is none {
    every people: List<Character> {
      if is_possible(people, lax, candidates) { strict.permits(people) }
    }
  }

  for quota in reverse strict.quotas {
    if breach(quota, lax, candidates) is some(people) { return people }
  }

  none
}

// Returns a club that the charter permits, and that's one too many for the quota.
fn breach(quota: Quota, charter: Charter, candidates: [Character]) -> List<Character>? {
  claim if result is some(people) {
    is_possible(people, charter, candidates) and not quota.holds_for(people)
  }

  claim if result is none {
    every people: List<Character> {
      if is_possible(people, charter, candidates) { quota.holds_for(people) }
    }
  }

  in_group = candidates.filter(who => quota.group.includes(who))
  most = largest_club(charter, in_group)
  prove every people: List<Character> {
    if is_possible(people, charter, candidates) { quota.group.head_count(people) <= most.size }
  } by {
    narrowing_keeps_possible(people, charter, candidates, quota.group)

    // Those of a possible club who are in the group are themselves a rival to `most`.
    prove is_possible(people.filter(who => quota.group.includes(who)), charter, in_group)
    prove people.filter(who => quota.group.includes(who)).size <= most.size
  }

  if most.size <= quota.limit { return none }
  most[..quota.limit + 1].list()
}

proof fn narrowing_keeps_possible(
  people: [Character],
  charter: Charter,
  candidates: [Character],
  group: Group,
) {
  require is_possible(people, charter, candidates)
  claim is_possible(
    people.filter(who => group.includes(who)),
    charter,
    candidates.filter(who => group.includes(who)),
  )
}
