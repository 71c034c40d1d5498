import test_tabs { TabStorageArea, css, open_blank_tab, open_tab }
import ../playing {
  at_the_door, caption, clauses, draft, fill_the_gala, find_the_charter, members, nominate, pick,
  record, seal_notes,
}
import ../saving { replace_save, storage_key }

with test_tabs

test "a reload keeps the room, the minutes and the draft" {
  tab = open_tab("/")
  nominate(tab, "Nico Omar Tess")
  draft(tab, 2, "poets", ["poets"])
  tab.reload()
  expect members(tab) == "Lottie Winnie Hugo Omar Tess" and at_the_door(tab) == "Nico"
  expect clauses(tab) == ["At most 2 poets"] and tab.count(css(".entry")) == 3
}

test "two tabs on one puzzle play the same game" {
  (first, second) = (open_tab("/"), open_tab("/"))
  nominate(first, "Nico")
  nominate(second, "Omar")
  nominate(first, "Tess")
  expect members(second) == "Lottie Winnie Hugo Omar Tess"
  pick(second, 2)
  find_the_charter(first)
  expect caption(second).starts_with("You’ve found the charter!") and members(second) == ""
}

test "saved moves that can't be made are skipped, and a save that's damaged is ignored" {
  tab = open_tab("/")
  moves = `[{"nominate":"Hugo"},{"nominate":"Nobody"},"close_doors",{"nominate":"Nico"}]`
  replace_save(
    tab,
    `{"records":[{"ticket":{"level":"tuning_fork","number":1},"moves":` + moves + "}]}",
  )
  expect members(tab) == "Lottie Winnie Hugo Nico"
  replace_save(tab, "rubbish")
  tab.reload()
  expect members(tab) == "Lottie Winnie Hugo"
}

test "a saved game that can't be read doesn't take the others with it" {
  pieces = [
    `{"records":[{"ticket":{"level":"tuning_fork","number":1},"moves":[{"nominate":"Nico"}]},`,
    `{"ticket":{"level":"hatstand","number":1000},"moves":["clear_room"]}]}`,
  ]

  tab = open_tab("/?club=tuning_fork&charter=1")
  replace_save(tab, pieces.join(""), area: each(TabStorageArea.unsent, TabStorageArea.local))
  nominate(tab, "Omar")
  tab.reload()
  expect members(tab) == "Lottie Winnie Hugo Nico Omar"
}

// A browser that's killed forgets up to a minute of what was saved in any other area.
test "all that a game saves is in the area that outlasts a crash" {
  tab = open_tab("/")
  nominate(tab, "Nico")
  tab.click("Clear the room")
  draft(tab, 1, "sailors", ["sailors"])
  tab.click("Strike out the quota on sailors")
  find_the_charter(tab)
  fill_the_gala(tab)
  expect tab.stored_keys(:local) + tab.stored_keys(:session) == []
  expect tab.stored_keys(:unsent) == [storage_key]
}

test "the game goes on when nothing can be saved" {
  tab = open_tab("/")
  tab.set_storage_full(true)
  nominate(tab, "Nico Omar Tess")
  expect members(tab) == "Lottie Winnie Hugo Omar Tess"
}

test "a move in one of the first version's games keeps all of them" {
  pieces = [
    `{"records":[{"ticket":{"level":"menagerie","number":7},"moves":["clear_room"]},`,
    `{"ticket":{"level":"tuning_fork","number":1},"moves":[{"nominate":"Nico"}]}]}`,
  ]

  tab = open_blank_tab()
  replace_save(tab, pieces.join(""), area: :local)
  tab.visit("/")
  nominate(tab, "Omar")
  tab.reload()
  expect members(tab) == "Lottie Winnie Hugo Nico Omar"
  tab.click("Clubs")
  tab.click("Resume No. 7")
  expect tab.is_visible("The Menagerie · Charter No. 7") and members(tab) == ""
}

// These moves count from 0, and name an entry that's there by the time they're played.
test "a save's rooms are set again, and one that the charter forbids is skipped" {
  pieces = [
    `{"records":[{"ticket":{"level":"tuning_fork","number":1},"moves":[{"nominate":"Cecil"},`,
    `{"write":{"group":{"calling":{"circle":"scholar"}},"limit":2}},"submit",`,
    `{"write":{"group":{"calling":{"circle":"scholar"}},"limit":3}},"submit",`,
    `{"set_room":{"rejection":0}},{"set_room":{"nomination":0}},`,
    `{"set_room":{"rejection":1}},{"set_room":{"nomination":1}}]}]}`,
  ]

  tab = open_tab("/")
  replace_save(tab, pieces.join(""))
  tab.reload()
  expect members(tab) == "Lottie Winnie Hugo Cecil"
  expect caption(tab) == "The room was set from nomination 1."
  expect record(tab)[3..]
    == ["The room was set from the objection to draft 1.", "The room was set from nomination 1."]
  expect tab.texts(css(".ruling li")) == ["Nico", "Omar", "Tess"]
}

// This is how the first version saved a game, with each of the six kinds of move that it had.
test "an old save still plays out to the same end" {
  pieces = [
    `{"records":[{"ticket":{"level":"tuning_fork","number":1},"moves":[`,
    `{"nominate":"Nico"},"clear_room",{"nominate":"Hugo"},`,
    `{"write":{"group":{"calling":{"trade":"sailor"},"species":"owl","hat":"fez"},"limit":1}},`,
    `{"write":{"group":{"calling":{"circle":"scholar"}},"limit":3}},"submit",`,
    `{"strike":{"calling":{"trade":"sailor"},"species":"owl","hat":"fez"}},`,
    `{"write":{"group":{"calling":{"trade":"poet"}},"limit":2}},"submit",`,
    `{"nominate":"Enid"},{"nominate":"Dora"},{"nominate":"Edgar"},"close_doors",`,
    `{"nominate":"Ezra"},{"nominate":"Milo"},{"nominate":"Nell"},{"nominate":"Anton"},`,
    `{"nominate":"Mabel"},{"nominate":"Edith"},"close_doors"]}]}`,
  ]

  tab = open_tab("/")
  replace_save(tab, pieces.join(""), area: :local)
  tab.reload()
  expect members(tab) == "Dora Edgar Ezra Milo Nell Anton Mabel Edith"
  expect tab.is_visible("1 of 3 won") and tab.count(css(".reworded")) == 0
  expect seal_notes(tab) == [
    "2 nominations in the inquiry, against a par of 18.",
    "1 draft rejected.",
    "1 guest expelled, and 1 early closing.",
  ]
}

// Omar can be nominated again only because the room was set.
test "a save with the kinds of move that came later still plays out to the same end" {
  pieces = [
    `{"records":[{"ticket":{"level":"tuning_fork","number":1},"moves":[`,
    `{"nominate":"Nico"},{"nominate":"Omar"},{"set_room":{"nomination":0}},"ask",`,
    `{"nominate":"Omar"},"ask","give_up",{"nominate":"Ezra"}]}]}`,
  ]

  tab = open_tab("/")
  replace_save(tab, pieces.join(""))
  tab.reload()
  expect members(tab) == "Ezra" and tab.is_visible("Revealed")
  expect seal_notes(tab) == [
    "3 nominations and 2 clues make 13, par 18.",
    "2 clues given, and 0 drafts rejected.",
    "0 guests expelled, and 0 early closings.",
  ]
}
