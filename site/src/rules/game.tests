import ./level { Ticket }
import ./puzzle { deal }

type Pick = Int where 0 <= it < 28

fn nominate_each(edit game: Game, picks: [Pick]) {
  for pick in picks {
    crowd = game.crowd()
    _ = game.play(:nominate(crowd[pick % crowd.size].name))
  }
}

fn at_the_gala(ticket: Ticket) -> Game {
  puzzle = deal(ticket)
  replay(puzzle, puzzle.secret.quotas.map(quota => Move.write(quota)) + [Move.submit])
}

test "the true charter explains every minute" (ticket: Ticket, picks: List<Pick>) {
  var game = Game(deal(ticket))
  nominate_each(edit game, picks)
  expect game.minutes.all(minute => minute.mismatch(game.puzzle.secret) is none)
  expect game.minutes.is_empty() or game.latest?.after() == game.club.members
}

test "however a gala starts, it can be finished without expelling anyone else" (
  ticket: Ticket,
  picks: List<Pick>,
) {
  var game = at_the_gala(ticket)
  expect game.phase == :gala and game.club.members.is_empty()
  nominate_each(edit game, picks)
  expulsions = game.gala_expulsions
  for guest in game.crowd() {
    if game.puzzle.secret.permits(game.club.members + [guest]) {
      _ = game.play(:nominate(guest.name))
    }
  }

  expect game.play(:close_doors) and game.phase == :finished
  expect game.gala_expulsions == expulsions and game.club.members.size == game.largest_size()
}

test "a mistake that's repeated at once is only counted once" {
  ticket = Ticket { level: :tuning_fork, number: 1 }
  wrong = Move.write(Quota { group: Group {}, limit: 4 })
  expect replay(deal(ticket), [:submit, wrong, :submit, :submit]).rejections.size == 1
  var game = at_the_gala(ticket)
  for move in [Move.close_doors, :nominate("Ezra"), :close_doors, :close_doors] {
    _ = game.play(move)
  }

  expect game.early_closings == 1 and game.phase == :gala
}

test "the gala takes none of the inquiry's moves or candidates" {
  var game = at_the_gala(Ticket { level: :tuning_fork, number: 1 })
  expect game.play(:nominate("Ezra"))
  expect not game.play(:nominate("Hugo")) and not game.play(:clear_room) and not game.play(:submit)
  expect not game.play(:ask) and not game.play(:give_up)
}
