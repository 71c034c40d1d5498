import codec
import sha256 { Sha256 }
import ./level { CharterNumber }

test "every puzzle is fair, and is what its level promises" {
  set_time_limit(120s)
  for level in Level.all {
    for number in 1..=999 { expect_fair(level, number) }
  }
}

fn expect_fair(level: Level, number: CharterNumber) {
  Puzzle { secret, candidates, founders, guests } = deal(Ticket { level, number })
  expect secret.quotas.size == level.quota_count()
  expect candidates.size == level.crowd and guests.size == level.crowd
  expect Set.of((candidates + guests).map(who => who.name)).size == 2 * level.crowd
  expect founders.size == 3
    and Set.of(founders).size == 3
    and secret.permits(founders)
    and founders.all(who => candidates.has(who))
  expect largest_club(secret, candidates).size <= 12 and largest_club(secret, guests).size <= 12
  for quota in secret.quotas {
    expect quota.group.species is none or level != :tuning_fork
    expect quota.group.hat is none or (level != :tuning_fork and level != :menagerie)

    // Some club overflows this quota and no other, so nominating its members shows the quota.
    var rest = copy secret
    rest.strike(quota.group)
    expect largest_club(rest, candidates.filter(who => quota.group.includes(who))).size
      > quota.limit
  }
}

// Saved games and shared links rely on this.
test "a ticket always deals the same puzzle" {
  puzzle = deal(Ticket { level: :menagerie, number: 1 })
  expect puzzle.secret.quotas.map(quota => "{quota.limit} {quota.group.label()}")
    == ["3 explorers", "1 owl explorers", "3 musicians"]
  expect deal(Ticket { level: :tuning_fork, number: 1 }).founders.map(who => who.name)
    == ["Lottie", "Winnie", "Hugo"]
}

// If this fails, the change would spoil players' saved games and links. Don't record new
// fingerprints: deal the new puzzles under new tickets, and leave these as they are.
test "no ticket's puzzle has changed since the game came out" {
  set_time_limit(120s)
  expect Level.all.map(level => "{level.name} {fingerprint(level)}") == [
    "tuning_fork 7d2a1493737e9d9c",
    "menagerie 9cea8a83a51323e0",
    "hatstand 9332c7a863080645",
    "inner_circle c38ec6aa6c5f60ca",
    "star_chamber e15111af32c4d7f1",
  ]
}

// It's made of the names that saves use, so rewording a label doesn't change it.
fn fingerprint(level: Level) -> Text {
  var hash = Sha256()
  for number in 1..=999 {
    Puzzle { secret, candidates, founders, guests } = deal(Ticket { level, number })
    for quota in secret.quotas { hash.add("{quota.limit} {spelled(quota.group)},") }
    for people in [candidates, founders, guests] {
      for who in people {
        hash.add("{who.name} {who.trade.name} {who.species.name} {who.hat.name},")
      }

      hash.add(";")
    }
  }

  codec.hex(hash.digest()[..8])
}

fn spelled(group: Group) -> Text {
  calling = match group.calling {
    :anything => "any"
    :circle(circle) => circle.name
    :trade(trade) => trade.name
  }

  "{calling} {group.species?.name else "any"} {group.hat?.name else "any"}"
}
