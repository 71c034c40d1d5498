// The game that's being played, and what the player is looking at in it.
import json
import router
import storage
import ./rules/backlog { Backlog }
import ./rules/game { Move, RoomEvent, Source, replay }
import ./rules/group { Group }
import ./rules/level { CharterNumber, Level, Ticket }
import ./rules/progress { Loss, Progress, loss_in, read_save }
import ./rules/puzzle { deal }
import ./rules/seals { seals_kept }

const save_key = "secret-quotas"

// `:unsent` is the area that outlasts a crash. The first version saved in `:local`, and its games
// are read from there until the next move saves them all.
live first_saves = storage.slot(save_key, Progress {}, from_text: read_save)
live slot = storage.slot(save_key, @first_saves.value, from_text: read_save, area: :unsent)

// A slot whose save has failed stops following other tabs, so the save is then read from its text.
var save_text = text_in_storage()
live other_tabs = storage.watch(save_key, on.outside_change: hear_outside_change())

live saved = if @slot.has_failed {
  read_save(@save_text else "") else @first_saves.value
} else {
  @slot.value
}

var backlog = Backlog()
pub live progress = @backlog.on_top_of(@saved)

// What's in the save and can't be read.
pub var loss = loss_in_save()

// The game to show when the address names none. It doesn't follow what other tabs play.
var resumed = @progress.last_played()

// After a crash, the page opens with an older save, and writing to that would keep the newest from
// being put back. So moves wait in the backlog until it's been looked for.
var is_recovering = true

task recover {
  // Nothing tells a page that there was nothing to put back. But Storage gets to its files only
  // after it has looked, even if it fails, so this asks for one that needn't be there.
  _ = await Storage.get_file(save_key)
  @is_recovering = false
  hear_outside_change()
  @resumed = @progress.last_played()
  if @progress != @saved { save_backlog() }
}

pub live ticket = ticket_in_address() else @resumed

pub live is_link_broken = ticket_in_address() is none
  and (router.query("club") is not none or router.query("charter") is not none)

// How many moves this tab has made since it was loaded.
pub var moves_made = 0

live puzzle = deal(@ticket)
pub live history = @progress.moves_in(@ticket)
pub live game = replay(@puzzle, @history)
pub live phase = @game.phase
pub live seals = seals_kept(@game, @ticket.level)

// The position in the minutes of an earlier nomination, while the room is showing it again. The one
// that was picked goes if the save is erased.
var picked: Int? = none
pub live revisited = if @picked is some(at) and at < @game.minutes.size { @picked } else { none }

// The group that the player is looking at. Everyone else is dimmed.
pub var spotlight = Group {}

// What the room shows.
pub live past = if @revisited is some(at) { @game.minutes.get(at) } else { none }
pub live event: RoomEvent = if @past is some(minute) { :nomination(minute) } else { @game.latest }
pub live members = @event.minute()?.after() else @game.club.members

tested claim @past is not none or @members == @game.club.members
tested claim (@revisited is none) == (@past is none)

task look_afresh {
  restart on @ticket, @phase

  @picked = none
  @spotlight = Group {}
}

fn ticket_in_address() -> Ticket? {
  level = try Level.from_name(try router.query("club"))
  number = try (try router.query("charter")).to_int()
  Ticket { level, number: try CharterNumber.of(number) }
}

pub fn address_of(puzzle: Ticket) -> Href { "?club={puzzle.level.name}&charter={puzzle.number}" }

pub fn play(move: Move) {
  var trial = copy @game
  if not trial.play(move) { return }

  // A nomination is made only to the present room, and only if that's the one that the player saw,
  // since another tab may have changed it unheard.
  seen = @members
  catch_up()
  if move is :nominate(_) and (@revisited is not none or @members != seen) { return }

  @backlog.add(@saved, @ticket, move)
  save_backlog()
  @moves_made += 1
  if move is :nominate(_) | :clear_room { @picked = none }
}

fn save_backlog() {
  if @is_recovering { return }
  @slot.set(@progress)

  // The slot won't replace a save that it can't read unless there's room for a copy of that too.
  if @slot.has_failed and @loss is some(:whole(_)) {
    if Storage.set(:unsent, save_key, json.encode(@progress)) { @slot.set(@progress) }
  }

  if @slot.has_failed { return }
  @backlog = Backlog()
  @loss = none
}

fn catch_up() {
  @slot.read_again()
  @save_text = text_in_storage()
  @backlog.drop_overtaken(@saved)
}

fn hear_outside_change() {
  catch_up()
  @loss = loss_in_save()
}

fn text_in_storage() -> Text? {
  Storage.get(:unsent, save_key) else try Storage.get(:local, save_key)
}

fn loss_in_save() -> Loss? { loss_in(try @save_text) }

// The page returns to the present even if the room has those people already, which is no move.
pub fn set_room(source: Source) {
  play(:set_room(source))
  @picked = none
}

pub fn revisit(at: Int?) { @picked = at }

pub fn shine_on(group: Group) { @spotlight = group }
