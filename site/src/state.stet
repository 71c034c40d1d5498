// The game that's being played.
import ./rules/game { Move, replay }
import ./rules/level { Ticket }
import ./rules/puzzle { deal }

var moves: List<Move> = []

pub live ticket = Ticket { level: :tuning_fork, number: 1 }
live puzzle = deal(@ticket)
pub live game = replay(@puzzle, @moves)

pub fn play(move: Move) {
  var trial = copy @game
  if trial.play(move) { @moves.push(move) }
}
