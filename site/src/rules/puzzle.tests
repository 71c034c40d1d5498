import ./level { CharterNumber }

test "every puzzle is fair, and is what its level promises" {
  set_time_limit(120s)
  for level in Level.all {
    for number in 1..=999 { expect_fair(level, number) }
  }
}

fn expect_fair(level: Level, number: CharterNumber) {
  Puzzle { secret, candidates, founders, guests } = deal(Ticket { level, number })
  expect secret.quotas.size == level.quota_count()
  expect candidates.size == level.crowd and guests.size == level.crowd
  expect Set.of((candidates + guests).map(who => who.name)).size == 2 * level.crowd
  expect founders.size == 3
    and secret.permits(founders)
    and founders.all(who => candidates.has(who))
  expect largest_club(secret, candidates).size <= 12 and largest_club(secret, guests).size <= 12
  for quota in secret.quotas {
    expect quota.group.species is none or level != :tuning_fork
    expect quota.group.hat is none or (level != :tuning_fork and level != :menagerie)

    // Some club overflows this quota and no other, so nominating its members shows the quota.
    var rest = copy secret
    rest.strike(quota.group)
    expect largest_club(rest, candidates.filter(who => quota.group.includes(who))).size
      > quota.limit
  }
}

// Saved games and shared links rely on this.
test "a ticket always deals the same puzzle" {
  puzzle = deal(Ticket { level: :menagerie, number: 1 })
  expect puzzle.secret.quotas.map(quota => "{quota.limit} {quota.group.label()}")
    == ["3 explorers", "1 owl explorers", "3 musicians"]
  expect deal(Ticket { level: :tuning_fork, number: 1 }).founders.map(who => who.name)
    == ["Lottie", "Winnie", "Hugo"]
}
