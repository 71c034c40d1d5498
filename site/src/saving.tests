// Reads and writes the save behind the page's back, as another tab would.
import json
import test_tabs { BrowserTab, TabStorageArea }
import ./rules/game { Move }
import ./rules/level { Ticket }
import ./rules/progress { Progress, Record }

// It's written out here, and not imported, since players' saves are under this key.
pub const storage_key = "secret-quotas"

pub fn saved_text(tab: BrowserTab) -> Text? { tab.stored(:unsent, storage_key) }

pub fn saved_progress(tab: BrowserTab) -> Progress {
  json.decode<Progress>(saved_text(tab) else "\{}")
}

// The first version saved in `:local`.
pub fn replace_save(tab: BrowserTab, text: Str, area: TabStorageArea = :unsent) {
  tab.store(area, storage_key, text)
}

pub fn erase_save(tab: BrowserTab) { tab.store(:unsent, storage_key, none) }

// Replaces the save with one game, which is quicker than playing it.
pub fn save_game(tab: BrowserTab, ticket: Ticket, moves: [Move]) {
  replace_save(tab, json.encode(Progress { records: [Record { ticket, moves }] }))
}

// A tab that's frozen doesn't hear of another's move.
pub fn play_elsewhere(tab: BrowserTab, ticket: Ticket, move: Move, is_heard: Bool) {
  var progress = saved_progress(tab)
  progress.add(ticket, [move])
  tab.store(:unsent, storage_key, json.encode(progress), is_heard: is_heard)
}
