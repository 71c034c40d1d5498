import ./samples { brass, every_group, foxes, musicians, one_of_each }

test "a group has those who fit all of its description" {
  everyone = one_of_each()
  expect Group {}.head_count(everyone) == 54
  expect musicians.head_count(everyone) == 18
  expect brass.head_count(everyone) == 9
  expect Group { ..musicians, species: :owl, hat: :fez }.head_count(everyone) == 2
}

test "foxes cross musicians, but brass players don't" {
  expect foxes.crosses(musicians)
  expect not brass.crosses(musicians) and not musicians.crosses(brass)
  expect not foxes.crosses(Group { species: :owl })
}

test "any two descriptions compare just as the characters who fit them do" {
  (groups, everyone) = (every_group(), one_of_each())
  expect Set.of(groups).size == 10 * 4 * 4
  for a in groups {
    inside = everyone.filter(who => a.includes(who))
    for b in groups {
      expect a.is_within(b) == (b.head_count(inside) == inside.size)
      expect a.is_apart_from(b) == (b.head_count(inside) == 0)
      expect a.crosses(b) == (0 < b.head_count(inside) < min(inside.size, b.head_count(everyone)))
    }
  }
}

// Every claim about a quota takes `includes` at its word, so it's checked against the labels here.
test "a character is in a group just when its description has each of the group's words" {
  for who in one_of_each() {
    words = "member {who.trade.circle.one} {who.description()}".words().list()
    for group in every_group() {
      expect group.includes(who) == group.noun(is_one: true).words().list().all(w => words.has(w))
    }
  }
}

test "groups are named in plain words" {
  expect Group {}.label() == "members"
  expect foxes.counted(2) == "2 foxes"
  expect Group { ..foxes, hat: :fez }.counted(1) == "1 fox in a fez"
  expect Group { hat: :fez }.label() == "members in fezzes"
  expect Group { ..brass, species: :owl, hat: :top_hat }.label() == "owl brass players in top hats"
}
