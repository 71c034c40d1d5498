// The game that's being played.
import ./rules/game { Move, replay }
import ./rules/group { Group }
import ./rules/level { Ticket }
import ./rules/puzzle { deal }
import ./rules/seals { seals_kept }

var moves: List<Move> = []

pub live ticket = Ticket { level: :tuning_fork, number: 1 }
live puzzle = deal(@ticket)
pub live game = replay(@puzzle, @moves)
pub live seals = seals_kept(@game, @ticket.level)

// The position in the minutes of an earlier nomination, while the room is showing it again.
pub var revisited: Int? = none

// The group that the player is looking at. Everyone else is dimmed.
pub var spotlight = Group {}

// What the room shows.
pub live past = if @revisited is some(at) { @game.minutes.get(at) } else { none }
pub live event = if @past is none { @game.latest } else { @past }
pub live members = @event?.after() else @game.club.members

pub fn play(move: Move) {
  var trial = copy @game
  if not trial.play(move) { return }
  if trial.phase != @game.phase { look_afresh() }
  @moves.push(move)
  if move is :nominate(_) | :clear_room { @revisited = none }
}

fn look_afresh() {
  @revisited = none
  @spotlight = Group {}
}

pub fn revisit(at: Int?) { @revisited = at }

pub fn shine_on(group: Group) { @spotlight = group }
