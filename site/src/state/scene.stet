// What the player is looking at: the room as it is or as it was, and a group in the spotlight.
import ../rules/game { RoomEvent }
import ../rules/group { Group }
import ../rules/minute { Minute }
import ./address
import ./current

// A nomination that the room is showing again, with its position in the minutes.
pub data Past { at: Int, minute: Minute }

// The position that was asked for, which an erased save can leave past the end of the minutes.
var picked: Int? = none

// This is none while the room shows the present.
pub live past = nomination_at(@picked)

pub live event = @past.map(it => RoomEvent.nomination(it.minute)) else current.game.latest
pub live members = @event.minute()?.after() else current.game.club.members

tested claim @past is not none or @members == current.game.club.members

// Everyone who isn't in this group is dimmed.
pub var spotlight = Group {}

task look_afresh {
  restart on address.ticket, current.phase

  @picked = none
  @spotlight = Group {}
}

fn nomination_at(position: Int?) -> Past? {
  at = try position
  Past { at, minute: try current.game.minutes.get(at) }
}

pub fn look_back(at: Int) { @picked = at }

pub fn return_to_present() { @picked = none }

pub fn shine_on(group: Group) { @spotlight = group }
