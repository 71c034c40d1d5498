import ./level { Ticket }
import ./puzzle { deal }

type Pick = Int where 0 <= it < 28

fn nominate_each(edit game: Game, picks: [Pick]) {
  for pick in picks {
    crowd = game.crowd()
    _ = game.play(:nominate(crowd[pick % crowd.size].name))
  }
}

fn at_the_gala(ticket: Ticket) -> Game {
  puzzle = deal(ticket)
  replay(puzzle, puzzle.secret.quotas.map(quota => Move.write(quota)) + [Move.submit])
}

test "the true charter explains every minute" (ticket: Ticket, picks: List<Pick>) {
  var game = Game(deal(ticket))
  nominate_each(edit game, picks)
  expect game.minutes.all(minute => minute.mismatch(game.puzzle.secret) is none)
  expect game.minutes.is_empty() or game.latest?.after() == game.club.members
}

test "however a gala starts, it can be finished without expelling anyone else" (
  ticket: Ticket,
  picks: List<Pick>,
) {
  var game = at_the_gala(ticket)
  expect game.phase == :gala and game.club.members.is_empty()
  nominate_each(edit game, picks)
  expulsions = game.gala_expulsions
  for guest in game.crowd() {
    if game.puzzle.secret.permits(game.club.members + [guest]) {
      _ = game.play(:nominate(guest.name))
    }
  }

  expect game.play(:close_doors) and game.phase == :finished
  expect game.gala_expulsions == expulsions and game.club.members.size == game.largest_size()
}

test "a mistake that's repeated at once is only counted once" {
  ticket = Ticket { level: :tuning_fork, number: 1 }
  wrong = Move.write(Quota { group: Group {}, limit: 4 })
  expect replay(deal(ticket), [:submit, wrong, :submit, :submit]).rejections.size == 1
  var game = at_the_gala(ticket)
  for move in [Move.close_doors, :nominate("Ezra"), :close_doors, :close_doors] {
    _ = game.play(move)
  }

  expect game.early_closings == 1 and game.phase == :gala
}

test "the gala takes none of the inquiry's moves or candidates" {
  var game = at_the_gala(Ticket { level: :tuning_fork, number: 1 })
  expect game.play(:nominate("Ezra"))
  expect not game.play(:nominate("Hugo")) and not game.play(:clear_room) and not game.play(:submit)
  expect not game.play(:ask) and not game.play(:give_up)
}

fn names_in_room(game: Game) -> Text { game.club.members.map(who => who.name).join(" ") }

fn tuning_fork_after(moves: [Move]) -> Game {
  replay(deal(Ticket { level: :tuning_fork, number: 1 }), moves)
}

fn scholars(limit: Limit) -> Move {
  :write(Quota { group: Group { calling: :circle(:scholar) }, limit })
}

test "the room is set from a nomination that was made, and only in the inquiry" {
  var game = tuning_fork_after([:nominate("Nico"), :nominate("Omar")])
  for at in [-1, 1, 2, Int.max_value()] {
    expect not game.play(:set_room(:nomination(at))) and not game.play(:set_room(:rejection(at)))
  }

  expect game.play(:set_room(:nomination(0))) and names_in_room(game) == "Lottie Winnie Hugo Nico"
  expect game.entries == [:nomination(0), :nomination(1), :setting(0)] and game.latest is none
  expect game.play(:give_up) and game.set_from is none
  expect not game.play(:set_room(:nomination(0))) and names_in_room(game) == ""
}

test "an objection's people come in only if the charter allows them together" {
  var game = tuning_fork_after([scholars(3), :submit, scholars(2), :submit])
  expect game.rejections[0].objection.people.map(who => who.name) == ["Nico", "Omar", "Tess"]
  expect not game.play(:set_room(:rejection(0))) and names_in_room(game) == "Lottie Winnie Hugo"
  expect game.play(:set_room(:rejection(1))) and names_in_room(game) == "Lena Hector Basil"
  expect not game.play(:set_room(:rejection(1))) and game.settings.size == 1
}

test "after carrying on, a nomination turns out as it would have back then" (
  ticket: Ticket,
  earlier: List<Pick>,
  later: List<Pick>,
) {
  var then = Game(deal(ticket))
  nominate_each(edit then, earlier)
  if then.minutes.is_empty() { return }
  var now = copy then
  nominate_each(edit now, later)
  _ = now.play(:set_room(:nomination(then.minutes.size - 1)))
  for who in then.crowd() {
    var first = copy then, again = copy now
    is_nominated = first.play(:nominate(who.name))
    expect again.play(:nominate(who.name)) == is_nominated
    expect again.club.members == first.club.members
    if is_nominated { expect again.latest == first.latest }
  }
}
