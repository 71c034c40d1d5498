// The moves that the page can make. Each is saved, and the game is then replayed from the save.
import ../rules/charter { Quota }
import ../rules/game { Move, Source }
import ../rules/group { Group }
import ./address
import ./current
import ./saves
import ./scene

// How many moves this tab has made since it was loaded.
pub var count = 0

// These three change the room, so they end by showing it. That matters even if the present seems to
// be on show. A nomination that was being looked at when the save was erased is still picked, and
// the room would go back in time as soon as another took its number.

pub fn nominate(name: Str) {
  move = Move.nominate(name)
  if not can_play(move) { return }

  // It's made only to the present room, and only if that's the one that the player saw, since
  // another tab may have changed it unheard.
  seen = scene.members
  saves.catch_up()
  if scene.past is not none or scene.members != seen { return }

  record(move)
  scene.return_to_present()
}

pub fn clear_room() {
  if play(:clear_room) { scene.return_to_present() }
}

// The page returns to the present even if the room has those people already, which is no move.
pub fn set_room(source: Source) {
  play(:set_room(source))
  scene.return_to_present()
}

// The rest leave an earlier nomination on show, unless they open the gala.

pub fn write(quota: Quota) { play(:write(quota)) }

pub fn strike(group: Group) { play(:strike(group)) }

pub fn submit() { play(:submit) }

// Returns false if the secretary has nothing to add.
pub fn ask() -> Bool { play(:ask) }

pub fn give_up() { play(:give_up) }

pub fn close_doors() { play(:close_doors) }

// Returns whether the move was made.
fn play(move: Move) -> ignorable Bool {
  if not can_play(move) { return false }
  saves.catch_up()
  record(move)
  true
}

fn can_play(move: Move) -> Bool {
  var trial = copy current.game
  trial.play(move)
}

fn record(move: Move) {
  saves.add_move(address.ticket, move)
  @count += 1
}
