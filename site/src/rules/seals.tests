import codec
import random { Rng }
import sha256 { Sha256 }
import ./charter { Quota }
import ./detective { Detective }
import ./game { Move }
import ./largest { has_room_for }
import ./level { Ticket }
import ./puzzle { deal }

// The detective is never given the puzzle, so it can't look at the secret.
fn investigate(edit game: Game, level: Level) {
  var detective = Detective(level, game.crowd(), game.club.members)
  while game.minutes.size <= level.par {
    match detective.next_step() {
      :nominate(name) => {
        expect game.play(:nominate(name))
        detective.observe(game.latest.minute() else panic("a nomination leaves a minute"))
      }
      :submit(quotas) => {
        for quota in quotas { expect game.play(:write(quota)) }
        expect game.play(:submit)
        return
      }
    }
  }
}

// The charter is on show by now.
fn hold_the_gala(edit game: Game) {
  for guest in game.crowd() {
    if has_room_for(game.puzzle.secret, game.club.members, guest) {
      expect game.play(:nominate(guest.name))
    }
  }

  expect game.play(:close_doors)
}

fn wins_every_seal(ticket: Ticket) -> Bool {
  var game = Game(deal(ticket))
  investigate(edit game, ticket.level)
  if game.phase != :gala { return false }
  hold_the_gala(edit game)
  game.phase == :finished and seals_kept(game, ticket.level) == Seal.all
}

test "every puzzle can be deduced within par, and won with all three seals" {
  set_time_limit(120s)
  level = each(Level.all)
  var lost = List<Int>()
  for number in 1..=999 {
    if not wins_every_seal(Ticket { level, number }) { lost.push(number) }
  }

  expect lost == []
}

// Seals are worked out again from a game's moves, so a new par would change those already awarded.
test "the pars are those that saved games were played to" {
  expect Level.all.map(level => level.par) == [18, 26, 38, 46, 62]
}

// Any move of those that there were before clues. Most are nominations, or lead toward the gala.
fn old_move(edit rng: Rng, game: Game) -> Move {
  (crowd, quotas) = (game.crowd(), game.puzzle.secret.quotas)
  quota = quotas[rng.below(quotas.size)]
  match rng.below(40) {
    0 => :clear_room
    1 => :strike(quota.group)
    2 => :write(Quota { ..quota, limit: rng.between(1, 12) })
    3..=4 => :submit
    5..=6 => :close_doors
    7..=20 => :write(quota)
    else => :nominate(crowd[rng.below(crowd.size)].name)
  }
}

// The fingerprint was taken before there were clues or giving up. Don't record a new one.
test "games with no clue and no giving up keep their outcomes and seals" {
  var hash = Sha256(), rng = random.new(1), endings = Set<List<Seal>>()
  for level in Level.all {
    for number in 1..=200 {
      var game = Game(deal(Ticket { level, number }))
      for _ in 0..rng.below(400) { _ = game.play(old_move(edit rng, game)) }
      seals = seals_kept(game, level)
      if game.phase == :finished { endings.add(seals) }
      hash.add("{game.phase.name} {game.minutes.size} {game.rejections.size} ")
      hash.add(game.club.members.map(who => who.name).join(" "))
      hash.add(seals.map(seal => seal.name).join(" "))
    }
  }

  expect Seal.all.all(seal => 0 < endings.count(seals => seals.has(seal)) < endings.size)
  expect codec.hex(hash.digest()[..8]) == "cebb392aa52c07c2"
}

test "a clue loses Insight, and counts as five nominations" {
  var game = Game(deal(Ticket { level: :tuning_fork, number: 1 }))
  expect game.play(:ask) and seals_kept(game, :tuning_fork) == [:thrift, :tact]
  for name in ["Nico", "Omar", "Tess"] { expect game.play(:nominate(name)) and game.play(:ask) }
  expect inquiry_cost(game) == 23 and seals_kept(game, :tuning_fork) == [:tact]
}
