import test_tabs { BrowserTab, TabStorageArea, css, open_blank_tab, open_tab }
import ./playing {
  ask, at_the_door, caption, clauses, draft, fill_the_gala, find_the_charter, members, nominate,
  pick, record, seal_notes, submit,
}
import ./rules/samples { names_of }
import ./saving { erase_save, replace_save, storage_key }

with test_tabs

test "a reload keeps the room, the minutes and the draft" {
  tab = open_tab("/")
  nominate(tab, "Nico Omar Tess")
  draft(tab, 2, "poets", ["poets"])
  tab.reload()
  expect members(tab) == "Lottie Winnie Hugo Omar Tess" and at_the_door(tab) == "Nico"
  expect clauses(tab) == ["At most 2 poets"] and tab.count(css(".entry")) == 3
}

test "an address names a puzzle, and one that makes no sense is ignored" {
  tab = open_tab("/?club=hatstand&charter=999")
  expect tab.is_visible("The Hatstand · Charter No. 999") and tab.count(css(".candidate")) == 21
  expect tab.is_visible("21 in all. Pick one to nominate.")
  for query in ["club=hatstand&charter=1000", "club=hatstand&charter=x", "club=zoo&charter=1"] {
    tab.visit("/?{query}")
    expect tab.is_visible("The Tuning Fork · Charter No. 1")
  }
}

test "two tabs on one puzzle play the same game" {
  (first, second) = (open_tab("/"), open_tab("/"))
  nominate(first, "Nico")
  nominate(second, "Omar")
  nominate(first, "Tess")
  expect members(second) == "Lottie Winnie Hugo Omar Tess"
  pick(second, 2)
  find_the_charter(first)
  expect caption(second).starts_with("You’ve found the charter!") and members(second) == ""
}

test "a tab stays with its own puzzle, and a new one resumes the last that was played" {
  (first, second) = (open_tab("/"), open_tab("/?club=menagerie&charter=7"))
  nominate(first, "Nico")
  second.click("Clear the room")
  expect members(first) == "Lottie Winnie Hugo Nico"
  expect open_tab("/").is_visible("The Menagerie · Charter No. 7")
}

test "saved moves that can't be made are skipped, and a save that's damaged is ignored" {
  tab = open_tab("/")
  moves = `[{"nominate":"Hugo"},{"nominate":"Nobody"},"close_doors",{"nominate":"Nico"}]`
  replace_save(
    tab,
    `{"records":[{"ticket":{"level":"tuning_fork","number":1},"moves":` + moves + "}]}",
  )
  expect members(tab) == "Lottie Winnie Hugo Nico"
  replace_save(tab, "rubbish")
  tab.reload()
  expect members(tab) == "Lottie Winnie Hugo"
}

test "a saved game that can't be read doesn't take the others with it" {
  pieces = [
    `{"records":[{"ticket":{"level":"tuning_fork","number":1},"moves":[{"nominate":"Nico"}]},`,
    `{"ticket":{"level":"hatstand","number":1000},"moves":["clear_room"]}]}`,
  ]

  tab = open_tab("/?club=tuning_fork&charter=1")
  replace_save(tab, pieces.join(""), area: each(TabStorageArea.unsent, TabStorageArea.local))
  nominate(tab, "Omar")
  tab.reload()
  expect members(tab) == "Lottie Winnie Hugo Nico Omar"
}

// A browser that's killed forgets up to a minute of what was saved in any other area.
test "all that a game saves is in the area that outlasts a crash" {
  tab = open_tab("/")
  nominate(tab, "Nico")
  tab.click("Clear the room")
  draft(tab, 1, "sailors", ["sailors"])
  tab.click("Strike out the quota on sailors")
  find_the_charter(tab)
  fill_the_gala(tab)
  expect tab.stored_keys(:local) + tab.stored_keys(:session) == []
  expect tab.stored_keys(:unsent) == [storage_key]
}

test "the game goes on when nothing can be saved" {
  tab = open_tab("/")
  tab.set_storage_full(true)
  nominate(tab, "Nico Omar Tess")
  expect members(tab) == "Lottie Winnie Hugo Omar Tess"
}

// The pinned deals are worked out by native code, and the page's by JavaScript.
test "a link deals the puzzle that's pinned for it" {
  for level in Level.all {
    for number in [1, 500, 999] {
      dealt = deal(Ticket { level, number })
      tab = open_tab("/?club={level.name}&charter={number}")
      expect members(tab) == names_of(dealt.founders)
      expect tab.texts(css(".candidate strong")) == dealt.candidates.map(who => who.name)
    }
  }
}

test "a move in one of the first version's games keeps all of them" {
  pieces = [
    `{"records":[{"ticket":{"level":"menagerie","number":7},"moves":["clear_room"]},`,
    `{"ticket":{"level":"tuning_fork","number":1},"moves":[{"nominate":"Nico"}]}]}`,
  ]

  tab = open_blank_tab()
  replace_save(tab, pieces.join(""), area: :local)
  tab.visit("/")
  nominate(tab, "Omar")
  tab.reload()
  expect members(tab) == "Lottie Winnie Hugo Nico Omar"
  tab.click("Clubs")
  tab.click("Resume No. 7")
  expect tab.is_visible("The Menagerie · Charter No. 7") and members(tab) == ""
}

// These moves count from 0, and name an entry that's there by the time they're played.
test "a save's rooms are set again, and one that the charter forbids is skipped" {
  pieces = [
    `{"records":[{"ticket":{"level":"tuning_fork","number":1},"moves":[{"nominate":"Cecil"},`,
    `{"write":{"group":{"calling":{"circle":"scholar"}},"limit":2}},"submit",`,
    `{"write":{"group":{"calling":{"circle":"scholar"}},"limit":3}},"submit",`,
    `{"set_room":{"rejection":0}},{"set_room":{"nomination":0}},`,
    `{"set_room":{"rejection":1}},{"set_room":{"nomination":1}}]}]}`,
  ]

  tab = open_tab("/")
  replace_save(tab, pieces.join(""))
  tab.reload()
  expect members(tab) == "Lottie Winnie Hugo Cecil"
  expect caption(tab) == "The room was set from nomination 1."
  expect record(tab)[3..]
    == ["The room was set from the objection to draft 1.", "The room was set from nomination 1."]
  expect tab.texts(css(".ruling li")) == ["Nico", "Omar", "Tess"]
}

// This is how the first version saved a game, with each of the six kinds of move that it had.
test "an old save still plays out to the same end" {
  pieces = [
    `{"records":[{"ticket":{"level":"tuning_fork","number":1},"moves":[`,
    `{"nominate":"Nico"},"clear_room",{"nominate":"Hugo"},`,
    `{"write":{"group":{"calling":{"trade":"sailor"},"species":"owl","hat":"fez"},"limit":1}},`,
    `{"write":{"group":{"calling":{"circle":"scholar"}},"limit":3}},"submit",`,
    `{"strike":{"calling":{"trade":"sailor"},"species":"owl","hat":"fez"}},`,
    `{"write":{"group":{"calling":{"trade":"poet"}},"limit":2}},"submit",`,
    `{"nominate":"Enid"},{"nominate":"Dora"},{"nominate":"Edgar"},"close_doors",`,
    `{"nominate":"Ezra"},{"nominate":"Milo"},{"nominate":"Nell"},{"nominate":"Anton"},`,
    `{"nominate":"Mabel"},{"nominate":"Edith"},"close_doors"]}]}`,
  ]

  tab = open_tab("/")
  replace_save(tab, pieces.join(""), area: :local)
  tab.reload()
  expect members(tab) == "Dora Edgar Ezra Milo Nell Anton Mabel Edith"
  expect tab.is_visible("1 of 3 won") and tab.count(css(".reworded")) == 0
  expect seal_notes(tab) == [
    "2 nominations in the inquiry, against a par of 18.",
    "1 draft rejected.",
    "1 guest expelled, and 1 early closing.",
  ]
}

// Omar can be nominated again only because the room was set.
test "a save with the kinds of move that came later still plays out to the same end" {
  pieces = [
    `{"records":[{"ticket":{"level":"tuning_fork","number":1},"moves":[`,
    `{"nominate":"Nico"},{"nominate":"Omar"},{"set_room":{"nomination":0}},"ask",`,
    `{"nominate":"Omar"},"ask","give_up",{"nominate":"Ezra"}]}]}`,
  ]

  tab = open_tab("/")
  replace_save(tab, pieces.join(""))
  tab.reload()
  expect members(tab) == "Ezra" and tab.is_visible("Revealed")
  expect seal_notes(tab) == [
    "3 nominations and 2 clues make 13, par 18.",
    "2 clues given, and 0 drafts rejected.",
    "0 guests expelled, and 0 early closings.",
  ]
}

fn expect_the_first_nomination(tab: BrowserTab) {
  expect caption(tab).starts_with("Nomination 1: ") and members(tab) == "Lottie Winnie Hugo Nico"
}

test "asking, drafting and submitting leave an earlier nomination on show" {
  tab = open_tab("/")
  nominate(tab, "Nico Omar Tess")
  pick(tab, 1)
  expect ask(tab) == "The charter has a quota on poets."
  expect_the_first_nomination(tab)
  tab.click(css(".trait", text: "poets"))
  tab.click("Add a quota on poets")
  expect clauses(tab) == ["At most 2 poets"] and tab.texts(css(".count")) == ["1 of 2"]
  expect_the_first_nomination(tab)
  submit(tab)
  expect tab.texts(css(".ruling li")) == ["Lena", "Hector", "Basil", "Nico"]
  expect_the_first_nomination(tab)
}

test "a nomination that takes the number of an erased one isn't looked back at" {
  tab = open_tab("/")
  nominate(tab, "Nico Omar")
  pick(tab, 1)
  erase_save(tab)
  expect members(tab) == "Lottie Winnie Hugo"
  nominate(tab, "Cecil")
  expect caption(tab) == "Cecil is in, and nobody has to leave."
  expect tab.is_visible("Clear the room")
  nominate(tab, "Lena")
  expect members(tab) == "Lottie Winnie Hugo Cecil Lena"
}

test "clearing the room forgets an erased nomination that was on show, too" {
  tab = open_tab("/")
  nominate(tab, "Nico")
  pick(tab, 1)
  erase_save(tab)
  tab.click("Clear the room")
  nominate(open_tab("/"), "Cecil")
  expect caption(tab) == "Cecil is in, and nobody has to leave."
}
