// The club, and the one rule by which it admits and expels.
import ./character { Character }
import ./charter { Charter, Quota }

// The members are in order of seniority, with the longest-serving first.
pub type Club { pub readonly charter: Charter, pub readonly members: List<Character> }
  // Every quota holds, as a count of heads, and nobody is counted twice.
  claim every quota in @charter.quotas {
    @members.count(who => quota.group.includes(who)) <= quota.limit
  }
  claim @members.all_distinct(who => who)

pub fn Club.new(charter: Charter) -> Club {
  claim identical(result.charter, charter) and result.members.is_empty()

  Club { charter, members: [] }
}

// Nominates each of the founders in turn.
pub fn Club.founded_by(charter: Charter, founders: [Character]) -> Club {
  claim identical(result.charter, charter)
  claim if founders.all_distinct(who => who) and charter.permits(founders) {
    result.members == founders
  }

  var club = Club(charter)
  for at, who in founders {
    invariant if founders.all_distinct(one => one) and charter.permits(founders) {
      club.members == founders[..at]
    }

    if not club.members.has(who) { _ = club.nominate(who) }
  }

  club
}

pub spec fn is_overfull(quota: Quota, people: [Character]) -> Bool {
  people.count(who => quota.group.includes(who)) > quota.limit
}

// The rule as the brief states it. `people` are the members and then the nominee.
pub spec fn must_go(charter: Charter, people: [Character], at: Int) -> Bool {
  any smallest in charter.quotas {
    is_overfull(smallest, people)
      and (every other in charter.quotas {
        if is_overfull(other, people) { smallest.group.is_within(other.group) }
      })
      and smallest.group.includes(people[at])
      and (every senior in people[..at] { not smallest.group.includes(senior) })
  }
}

// Admits the nominee, and returns whoever had to leave.
pub fn Club.nominate(edit self, nominee: Character) -> Character? {
  require not @members.has(nominee)
  spec crowd = old @members + [nominee]
  claim identical(@charter, old @charter)
  claim (result is none) == every quota in @charter.quotas { not is_overfull(quota, crowd) }
  claim if result is none { @members == crowd }
  claim if result is some(leaver) {
    any at in 0..crowd.size {
      must_go(@charter, crowd, at) and leaver == crowd[at] and @members == crowd.without(at)
    }
  }

  // Whatever the rule says, the nominee gets in, the club never shrinks, and nobody else is lost.
  claim @members.last() == nominee and @members.size >= old @members.size
  claim every member in old @members { @members.has(member) == (result != member) }

  leaver = if @seat_to_vacate(nominee) is some(at) { some(@members.remove(at)) } else { none }
  @members.push(nominee)
  leaver
}

// The nominee's groups are each within the one before, so the last that's full is the smallest.
fn Club.seat_to_vacate(self, nominee: Character) -> Int? {
  smallest = try @charter.quotas.last_where(quota => {
    quota.group.includes(nominee) and quota.is_full(@members)
  })

  @members.find_where(member => smallest.group.includes(member))
}
