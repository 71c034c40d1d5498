// The game that's being played, and what the player is looking at in it.
import ./rules/game { Move, RoomEvent, Source, replay }
import ./rules/group { Group }
import ./rules/puzzle { deal }
import ./rules/seals { seals_kept }
import ./state/address
import ./state/saves

// How many moves this tab has made since it was loaded.
pub var moves_made = 0

live puzzle = deal(address.ticket)
pub live history = saves.progress.moves_in(address.ticket)
pub live game = replay(@puzzle, @history)
pub live phase = @game.phase
pub live seals = seals_kept(@game, address.ticket.level)

// The position in the minutes of an earlier nomination, while the room is showing it again. The one
// that was picked goes if the save is erased.
var picked: Int? = none
pub live revisited = if @picked is some(at) and at < @game.minutes.size { @picked } else { none }

// The group that the player is looking at. Everyone else is dimmed.
pub var spotlight = Group {}

// What the room shows.
pub live past = if @revisited is some(at) { @game.minutes.get(at) } else { none }
pub live event: RoomEvent = if @past is some(minute) { :nomination(minute) } else { @game.latest }
pub live members = @event.minute()?.after() else @game.club.members

tested claim @past is not none or @members == @game.club.members
tested claim (@revisited is none) == (@past is none)

task look_afresh {
  restart on address.ticket, @phase

  @picked = none
  @spotlight = Group {}
}

pub fn play(move: Move) {
  var trial = copy @game
  if not trial.play(move) { return }

  // A nomination is made only to the present room, and only if that's the one that the player saw,
  // since another tab may have changed it unheard.
  seen = @members
  saves.catch_up()
  if move is :nominate(_) and (@revisited is not none or @members != seen) { return }

  saves.add_move(address.ticket, move)
  @moves_made += 1
  if move is :nominate(_) | :clear_room { @picked = none }
}

// The page returns to the present even if the room has those people already, which is no move.
pub fn set_room(source: Source) {
  play(:set_room(source))
  @picked = none
}

pub fn revisit(at: Int?) { @picked = at }

pub fn shine_on(group: Group) { @spotlight = group }
