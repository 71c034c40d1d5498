import random
import ./samples { brass, charter_of, every_group, five_musicians_two_brass, foxes, musicians }

test "outer groups come first, in whatever order they're written" {
  charter = charter_of([
    Quota { group: brass, limit: 2 },
    Quota { group: Group {}, limit: 9 },
    Quota { group: musicians, limit: 5 },
  ])

  expect charter.quotas.map(quota => quota.limit) == [9, 5, 2]
}

test "a group's new quota replaces its old one" {
  var charter = five_musicians_two_brass()
  expect charter.write(Quota { group: musicians, limit: 3 })
  expect charter.quotas == [Quota { group: musicians, limit: 3 }, Quota { group: brass, limit: 2 }]
}

test "a group is refused until those that it crosses are struck out" {
  var charter = five_musicians_two_brass()
  charter.strike(musicians)
  expect not charter.write(Quota { group: foxes, limit: 1 })
  charter.strike(brass)
  expect charter.write(Quota { group: foxes, limit: 1 })
  expect charter.quotas == [Quota { group: foxes, limit: 1 }]
}

test "each quota is listed under the smallest group that it's within" {
  charter = charter_of([
    Quota { group: Group {}, limit: 9 },
    Quota { group: musicians, limit: 5 },
    Quota { group: Group { calling: :trade(:poet) }, limit: 3 },
    Quota { group: brass, limit: 2 },
  ])

  expect charter.directly_within(none).map(quota => quota.limit) == [9]
  expect charter.directly_within(Group {}).map(quota => quota.limit) == [5, 3]
  expect charter.directly_within(musicians).map(quota => quota.limit) == [2]
  expect charter.directly_within(brass).is_empty()
}

// The diagram starts from the outermost quotas, and draws the inner ones of each in turn.
fn as_drawn(charter: Charter, outer: Group?) -> List<Quota> {
  charter.directly_within(outer).flat_map(quota => [quota] + as_drawn(charter, quota.group))
}

test "a long draft draws each quota once, and loses only the one that's struck" (seed: u32) {
  var groups = every_group(), rng = random.new(seed)
  rng.shuffle(edit groups)
  charter = charter_of(groups.map(group => Quota { group, limit: 2 }))
  expect charter.quotas.size > 54

  drawn = as_drawn(charter, none)
  expect drawn.size == charter.quotas.size and charter.quotas.all(quota => drawn.has(quota))

  struck = charter.quotas[rng.below(charter.quotas.size)]
  var rest = copy charter
  rest.strike(struck.group)
  expect rest.quotas == charter.quotas.filter(quota => quota != struck)
  expect not rest.has_same_quotas(charter) and not charter.has_same_quotas(rest)
  expect rest.write(struck) and rest.has_same_quotas(charter)
}
