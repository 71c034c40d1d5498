// Keeps every game in the browser's storage, which other tabs share, and recovers from a crash.
import json
import storage
import ../rules/backlog { Backlog }
import ../rules/game { Move }
import ../rules/level { Ticket }
import ../rules/progress { Loss, Progress, loss_in, read_save }

const save_key = "secret-quotas"

// `:unsent` is the area that outlasts a crash. The first version saved in `:local`, and its games
// are read from there until the next move saves them all.
live first_saves = storage.slot(save_key, Progress {}, from_text: read_save)
live slot = storage.slot(save_key, @first_saves.value, from_text: read_save, area: :unsent)

// A slot whose save has failed stops following other tabs, so the save is then read from its text.
var save_text = text_in_storage()
live other_tabs = storage.watch(save_key, on.outside_change: hear_outside_change())

live saved = if @slot.has_failed {
  read_save(@save_text else "") else @first_saves.value
} else {
  @slot.value
}

var backlog = Backlog()
pub live progress = @backlog.on_top_of(@saved)

// What's in the save and can't be read.
pub var loss = loss_in_save()

// The game that had been played last when the page opened. It doesn't follow what's played since.
pub var resumed = @progress.last_played()

// After a crash, the page opens with an older save, and writing to that would keep the newest from
// being put back. So moves wait in the backlog until it's been looked for.
var is_recovering = true

task recover {
  // Nothing tells a page that there was nothing to put back. But Storage gets to its files only
  // after it has looked, even if it fails, so this asks for one that needn't be there.
  _ = await Storage.get_file(save_key)
  @is_recovering = false
  hear_outside_change()
  @resumed = @progress.last_played()
  if @progress != @saved { save_backlog() }
}

// Call `catch_up` first, or this would save over any move that another tab has made unheard.
pub fn add_move(ticket: Ticket, move: Move) {
  @backlog.add(@saved, ticket, move)
  save_backlog()
}

fn save_backlog() {
  if @is_recovering { return }
  @slot.set(@progress)

  // The slot won't replace a save that it can't read unless there's room for a copy of that too.
  if @slot.has_failed and @loss is some(:whole(_)) {
    if Storage.set(:unsent, save_key, json.encode(@progress)) { @slot.set(@progress) }
  }

  if @slot.has_failed { return }
  @backlog = Backlog()
  @loss = none
}

// Reads the save again, since a tab that's frozen, or just slow, hasn't heard of every change.
pub fn catch_up() {
  @slot.read_again()
  @save_text = text_in_storage()
  @backlog.drop_overtaken(@saved)
}

fn hear_outside_change() {
  catch_up()
  @loss = loss_in_save()
}

fn text_in_storage() -> Text? {
  Storage.get(:unsent, save_key) else try Storage.get(:local, save_key)
}

fn loss_in_save() -> Loss? { loss_in(try @save_text) }
