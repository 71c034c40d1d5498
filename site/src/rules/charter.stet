// A charter is a set of quotas on nested groups. The club's secret and the player's draft are both
// charters.
import ./character { Character }
import ./group { Group }

// The club admits anybody, so no group is shut out altogether.
pub type Limit = Int where 1 <= it

pub data Quota { group: Group, limit: Limit }

pub fn Quota.holds_for(self, people: [Character]) -> Bool { @group.head_count(people) <= @limit }

pub fn Quota.is_full(self, people: [Character]) -> Bool { @group.head_count(people) >= @limit }

pub type Charter { pub readonly quotas: List<Quota> }
  // Groups nest, each has one quota, and a group comes before those that are within it.
  claim every later in 0..@quotas.size {
    every earlier in 0..later { may_follow(@quotas[later].group, @quotas[earlier].group) }
  }

pub fn may_follow(later: Group, earlier: Group) -> Bool {
  later.is_apart_from(earlier) or (later.is_within(earlier) and later != earlier)
}

pub fn Charter.new() -> Charter {
  claim result.quotas.is_empty()

  Charter { quotas: [] }
}

pub fn Charter.permits(self, people: [Character]) -> Bool {
  claim result == every quota in @quotas {
    people.count(who => quota.group.includes(who)) <= quota.limit
  }

  @quotas.all(quota => quota.holds_for(people))
}

// Returns a quota that keeps this group out of the charter, since the two don't nest.
pub fn Charter.crossing(self, group: Group) -> Quota? {
  claim (result is none) == every quota in @quotas { not quota.group.crosses(group) }
  claim if result is some(quota) { @quotas.has(quota) and quota.group.crosses(group) }

  @quotas.first_where(quota => quota.group.crosses(group))
}

// The quotas on every group but this one, in their order.
pub spec fn Charter.quotas_besides(self, group: Group) -> [Quota] {
  @quotas.filter(quota => quota.group != group)
}

// Adds a quota, in place of any that its group already has. Returns false if it wouldn't nest.
pub fn Charter.write(edit self, quota: Quota) -> Bool {
  claim result == every other in old @quotas { not other.group.crosses(quota.group) }
  claim if result { @quotas.has(quota) } else { identical(self, old self) }
  claim @quotas_besides(quota.group) == old @quotas_besides(quota.group)

  if @crossing(quota.group) is not none { return false }
  if @quotas.find_where(other => other.group == quota.group) is some(at) {
    @quotas[at] = quota
  } else {
    at = @quotas.find_where(other => other.group.is_within(quota.group)) else @quotas.size
    @quotas.insert(at, quota)
  }

  true
}

pub fn Charter.strike(edit self, group: Group) {
  claim @quotas == old @quotas_besides(group)

  if @quotas.find_where(quota => quota.group == group) is some(at) { _ = @quotas.remove(at) }
}

pub fn Charter.quota_on(self, group: Group) -> Quota? {
  claim every quota: Quota {
    (result == quota) == (@quotas.has(quota) and quota.group == group)
  }

  @quotas.first_where(quota => quota.group == group)
}

pub fn Charter.has_same_quotas(self, other: Charter) -> Bool {
  claim result == every quota: Quota { @quotas.has(quota) == other.quotas.has(quota) }

  @quotas.all(quota => other.quotas.has(quota)) and other.quotas.all(quota => @quotas.has(quota))
}

spec fn is_inside(group: Group, outer: Group) -> Bool { group.is_within(outer) and group != outer }

// `outer` is the charter's smallest group that this one is inside, or none if there's no such
// group.
spec fn Charter.is_just_inside(self, group: Group, outer: Group?) -> Bool {
  smallest = outer else return every quota in @quotas { not is_inside(group, quota.group) }
  is_inside(group, smallest)
    and (any quota in @quotas { quota.group == smallest })
    and every quota in @quotas {
      if is_inside(group, quota.group) { smallest.is_within(quota.group) }
    }
}

// The quotas that are just inside `outer`, or the outermost ones if that's none.
pub fn Charter.directly_within(self, outer: Group?) -> List<Quota> {
  claim every quota: Quota {
    result.has(quota) == (@quotas.has(quota) and @is_just_inside(quota.group, outer))
  }

  @quotas.filter(quota => @next_larger(quota.group) == outer)
}

fn Charter.next_larger(self, group: Group) -> Group? {
  @quotas.last_where(other => group.is_within(other.group) and group != other.group)?.group
}
