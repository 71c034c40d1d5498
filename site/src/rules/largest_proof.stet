// Why a club with no room for anyone else is as large as any rival. Inside its full groups it has
// as many members as the charter allows, and outside them it has every candidate.
part of largest

// Whether someone is in a group that `club` has filled, among the first `count` quotas.
spec fn is_capped(charter: Charter, count: Int, club: [Character], who: Character) -> Bool {
  any i in 0..count {
    i < charter.quotas.size
      and charter.quotas[i].group.includes(who)
      and charter.quotas[i].is_full(club)
  }
}

// Whether a quota is full, and isn't within an earlier one that's full.
spec fn is_outermost_full(charter: Charter, at: Int, club: [Character]) -> Bool {
  0 <= at < charter.quotas.size
    and charter.quotas[at].is_full(club)
    and not (any i in 0..at {
      charter.quotas[i].is_full(club)
        and charter.quotas[at].group.is_within(charter.quotas[i].group)
    })
}

// Each further quota caps either nobody new, or a whole group that's apart from those before.
proof fn one_more_quota(charter: Charter, at: Int, club: [Character], people: [Character]) {
  require 0 <= at < charter.quotas.size
  claim people.count(who => is_capped(charter, at + 1, club, who))
    == people.count(who => is_capped(charter, at, club, who))
      + if is_outermost_full(charter, at, club) {
        charter.quotas[at].group.head_count(people)
      } else {
        0
      }
}

proof fn rival_has_no_more_capped(
  charter: Charter,
  count: Int,
  club: [Character],
  rival: [Character],
) {
  require 0 <= count <= charter.quotas.size, charter.permits(rival)
  claim rival.count(who => is_capped(charter, count, club, who))
    <= club.count(who => is_capped(charter, count, club, who))

  if count > 0 {
    rival_has_no_more_capped(charter, count - 1, club, rival)

    // If the quota adds a group, the club has filled it, and the rival can do no better.
    one_more_quota(charter, count - 1, club, club)
    one_more_quota(charter, count - 1, club, rival)
  }
}

proof fn full_club_is_largest(charter: Charter, club: [Character], rival: [Character]) {
  require charter.permits(rival), rival.all_distinct(who => who)
  require every who in rival { not has_room_for(charter, club, who) }
  claim rival.size <= club.size

  all = charter.quotas.size
  rival_has_no_more_capped(charter, all, club, rival)

  // Nothing kept the rest of the rival out of the club, so they're all in it.
  pigeonhole(
    rival.filter(who => not is_capped(charter, all, club, who)),
    who => who,
    club.filter(who => not is_capped(charter, all, club, who)),
  )
}
