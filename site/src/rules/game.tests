import ./level { Ticket }
import ./puzzle { deal }
import ./sample_moves { moves_to_the_gala }
import ./samples { names_of }

type Pick = Int where 0 <= it < 28

const tuning_fork = Ticket { level: :tuning_fork, number: 1 }

fn tuning_fork_after(moves: [Move]) -> Game { replay(deal(tuning_fork), moves) }

fn nominate_each(edit game: Game, picks: [Pick]) {
  for pick in picks {
    crowd = game.crowd()
    _ = game.play(:nominate(crowd[pick % crowd.size].name))
  }
}

test "the true charter explains every minute" (ticket: Ticket, picks: List<Pick>) {
  var game = Game(deal(ticket))
  nominate_each(edit game, picks)
  expect game.minutes.all(minute => minute.mismatch(game.puzzle.secret) is none)
  expect game.minutes.is_empty() or game.latest.minute()?.after() == game.club.members
}

test "however a gala starts, it can be finished without expelling anyone else" (
  ticket: Ticket,
  picks: List<Pick>,
) {
  var game = replay(deal(ticket), moves_to_the_gala(ticket))
  expect game.phase == :gala and game.club.members.is_empty()
  nominate_each(edit game, picks)
  expulsions = game.gala_expulsions
  for guest in game.crowd() {
    if game.puzzle.secret.permits(game.club.members + [guest]) {
      _ = game.play(:nominate(guest.name))
    }
  }

  expect game.play(:close_doors) and game.phase == :finished
  expect game.gala_expulsions == expulsions and game.club.members.size == game.largest_size()
}

test "a mistake that's repeated at once is only counted once" {
  wrong = Move.write(Quota { group: Group {}, limit: 4 })
  expect tuning_fork_after([:submit, wrong, :submit, :submit]).rejections.size == 1
  var game = tuning_fork_after(moves_to_the_gala(tuning_fork))
  for move in [Move.close_doors, :nominate("Ezra"), :close_doors, :close_doors] {
    _ = game.play(move)
  }

  expect game.early_closings == 1 and game.phase == :gala
}

test "the gala takes none of the inquiry's moves or candidates" {
  var game = tuning_fork_after(moves_to_the_gala(tuning_fork))
  expect game.play(:nominate("Ezra"))
  expect not game.play(:nominate("Hugo")) and not game.play(:clear_room) and not game.play(:submit)
  expect not game.play(:ask) and not game.play(:give_up)
}

fn scholars(limit: Limit) -> Move {
  :write(Quota { group: Group { calling: :circle(:scholar) }, limit })
}

test "the room is set from a nomination that was made, and only in the inquiry" {
  var game = tuning_fork_after([:nominate("Nico"), :nominate("Omar")])
  for at in [-1, 1, 2, Int.max_value()] {
    expect not game.play(:set_room(:nomination(at))) and not game.play(:set_room(:rejection(at)))
  }

  expect game.play(:set_room(:nomination(0)))
    and names_of(game.club.members) == "Lottie Winnie Hugo Nico"
  expect game.entries == [:nomination(0), :nomination(1), :setting(0)]
  expect game.latest == :setting(:nomination(0))
  expect game.play(:give_up) and game.latest == :gala_opening
  expect not game.play(:set_room(:nomination(0))) and names_of(game.club.members) == ""
}

test "an objection's people come in only if the charter allows them together" {
  var game = tuning_fork_after([scholars(3), :submit, scholars(2), :submit])
  expect names_of(game.rejections[0].objection.people) == "Nico Omar Tess"
  expect not game.play(:set_room(:rejection(0)))
    and names_of(game.club.members) == "Lottie Winnie Hugo"
  expect game.play(:set_room(:rejection(1))) and names_of(game.club.members) == "Lena Hector Basil"
  expect not game.play(:set_room(:rejection(1))) and game.settings.size == 1
}

test "after carrying on, a nomination turns out as it would have back then" (
  ticket: Ticket,
  earlier: List<Pick>,
  later: List<Pick>,
) {
  var then = Game(deal(ticket))
  nominate_each(edit then, earlier)
  if then.minutes.is_empty() { return }
  var now = copy then
  nominate_each(edit now, later)
  _ = now.play(:set_room(:nomination(then.minutes.size - 1)))
  for who in then.crowd() {
    var first = copy then, again = copy now
    is_nominated = first.play(:nominate(who.name))
    expect again.play(:nominate(who.name)) == is_nominated
    expect again.club.members == first.club.members
    if is_nominated { expect again.latest == first.latest }
  }
}
