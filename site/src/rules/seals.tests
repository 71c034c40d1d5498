import ./detective { Detective }
import ./largest { has_room_for }
import ./level { Ticket }
import ./puzzle { deal }

// The detective is never given the puzzle, so it can't look at the secret.
fn investigate(edit game: Game, level: Level) {
  var detective = Detective(level, game.crowd(), game.club.members)
  while game.minutes.size <= level.par {
    match detective.next_step() {
      :nominate(name) => {
        expect game.play(:nominate(name))
        detective.observe(game.latest else panic("a nomination leaves a minute"))
      }
      :submit(quotas) => {
        for quota in quotas { expect game.play(:write(quota)) }
        expect game.play(:submit)
        return
      }
    }
  }
}

// The charter is on show by now.
fn hold_the_gala(edit game: Game) {
  for guest in game.crowd() {
    if has_room_for(game.puzzle.secret, game.club.members, guest) {
      expect game.play(:nominate(guest.name))
    }
  }

  expect game.play(:close_doors)
}

fn wins_every_seal(ticket: Ticket) -> Bool {
  var game = Game(deal(ticket))
  investigate(edit game, ticket.level)
  if game.phase != :gala { return false }
  hold_the_gala(edit game)
  game.phase == :finished and seals_kept(game, ticket.level) == Seal.all
}

test "every puzzle can be deduced within par, and won with all three seals" {
  set_time_limit(120s)
  level = each(Level.all)
  var lost = List<Int>()
  for number in 1..=999 {
    if not wins_every_seal(Ticket { level, number }) { lost.push(number) }
  }

  expect lost == []
}

// Seals are worked out again from a game's moves, so a new par would change those already awarded.
test "the pars are those that saved games were played to" {
  expect Level.all.map(level => level.par) == [18, 26, 38, 46, 62]
}
