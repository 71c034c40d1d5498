import ./samples { brass, charter_of, five_musicians_two_brass, foxes, musicians }

test "outer groups come first, in whatever order they're written" {
  charter = charter_of([
    Quota { group: brass, limit: 2 },
    Quota { group: Group {}, limit: 9 },
    Quota { group: musicians, limit: 5 },
  ])

  expect charter.quotas.map(quota => quota.limit) == [9, 5, 2]
}

test "a group's new quota replaces its old one" {
  var charter = five_musicians_two_brass()
  expect charter.write(Quota { group: musicians, limit: 3 })
  expect charter.quotas == [Quota { group: musicians, limit: 3 }, Quota { group: brass, limit: 2 }]
}

test "a group is refused until those that it crosses are struck out" {
  var charter = five_musicians_two_brass()
  charter.strike(musicians)
  expect not charter.write(Quota { group: foxes, limit: 1 })
  charter.strike(brass)
  expect charter.write(Quota { group: foxes, limit: 1 })
  expect charter.quotas == [Quota { group: foxes, limit: 1 }]
}

test "each quota is listed under the smallest group that it's within" {
  charter = charter_of([
    Quota { group: Group {}, limit: 9 },
    Quota { group: musicians, limit: 5 },
    Quota { group: Group { calling: :trade(:poet) }, limit: 3 },
    Quota { group: brass, limit: 2 },
  ])

  expect charter.directly_within(none).map(quota => quota.limit) == [9]
  expect charter.directly_within(Group {}).map(quota => quota.limit) == [5, 3]
  expect charter.directly_within(musicians).map(quota => quota.limit) == [2]
  expect charter.directly_within(brass).is_empty()
}
