import test_tabs { BrowserTab, css, open_tab }
import ../playing {
  ask, at_the_door, caption, clauses, draft, draft_another_wording, find_the_charter, members,
  nominate, record, says_unsaved, seal_notes, seals, submit,
}
import ../saving { replace_save, saved_text }

with test_tabs

test "a saved clue is in the minutes, and is counted there and in the seals" {
  moves = `[{"nominate":"Cecil"},"ask"]`
  tab = open_tab("/")
  replace_save(
    tab,
    `{"records":[{"ticket":{"level":"tuning_fork","number":1},"moves":` + moves + "}]}",
  )

  expect record(tab) == ["1 Cecil in nobody out", "The charter has a quota on scholars."]
  expect tab.is_visible("1 nomination and 1 clue make 6, par 18")
  find_the_charter(tab)
  expect seals(tab) == ["Thrift", "Insight, lost", "Tact"]
  expect seal_notes(tab)[..2]
    == ["1 nomination and 1 clue make 6, par 18.", "1 clue given, and 0 drafts rejected."]
}

fn has_nothing_to_add(tab: BrowserTab) -> Bool {
  tab.count(css("[role=status] p", text: "I have nothing to add.")) == 1
}

test "four clues give away the first charter, and a fifth asking is free" {
  tab = open_tab("/")
  expect tab.is_visible("Any clue loses Insight, and each counts as 5 nominations against par.")
  clues: List<Text> = [
    "The charter has a quota on scholars.",
    "The charter allows at most 3 scholars.",
    "The charter has a quota on poets.",
    "The charter allows at most 2 poets.",
  ]

  for clue in clues { expect ask(tab) == clue and not has_nothing_to_add(tab) }
  expect tab.is_visible("0 nominations and 4 clues make 20, par 18")
  save = saved_text(tab)
  _ = ask(tab)
  expect has_nothing_to_add(tab) and saved_text(tab) == save
  expect tab.is_visible("0 nominations and 4 clues make 20, par 18") and record(tab) == clues
  expect members(tab) == "Lottie Winnie Hugo" and clauses(tab) == []
  expect tab.count(css(".fits, .fails, .dimmed, .evidence")) == 0

  for label in ["scholars", "poets"] {
    tab.click(css(".trait", text: label))
    tab.click("Add a quota on {label}")
  }

  expect clauses(tab) == ["At most 3 scholars", "of whom at most 2 poets"]
  expect not has_nothing_to_add(tab)
  submit(tab)
  expect seals(tab) == ["Thrift, lost", "Insight, lost", "Tact"]
}

test "she begins with an expulsion, and takes a right draft to the committee for nothing" {
  is_over_par = each(false, true)
  tab = open_tab("/")
  nominate(tab, "Nico Omar Tess")
  clues: List<Text> = [
    "The charter has a quota on poets.",
    "The charter allows at most 2 poets.",
    "The charter has a quota on scholars.",
  ]

  for clue in clues { expect ask(tab) == clue }
  expect members(tab) == "Lottie Winnie Hugo Omar Tess" and at_the_door(tab) == "Nico"
  tab.reload()
  expect record(tab)[3..] == clues and tab.is_visible("3 nominations and 3 clues make 18, par 18")
  draft(tab, 3, "scholars", ["scholars"])
  draft(tab, 2, "poets", ["poets"])
  if is_over_par { nominate(tab, "Cecil") }
  _ = ask(tab)
  expect caption(tab).starts_with("You’ve found the charter!") and tab.is_focused(css("#gala"))
  if is_over_par {
    expect tab.is_visible("4 nominations and 3 clues make 19, par 18.")
    expect seals(tab) == ["Thrift, lost", "Insight, lost", "Tact"]
  } else {
    expect tab.is_visible("3 nominations and 3 clues make 18, par 18.")
    expect seals(tab) == ["Thrift", "Insight, lost", "Tact"]
  }
}

test "she passes over an expulsion that the draft explains" {
  tab = open_tab("/?club=star_chamber&charter=2")
  nominate(tab, "Gus Albert Anton Monty Kenji")
  draft(tab, 1, "frog musicians", ["frogs", "musicians"])
  expect ask(tab) == "The charter has a quota on fox explorers in fezzes."
  expect ask(tab) == "The charter allows at most 1 fox explorer in a fez."
  expect ask(tab) == "The charter has a quota on the whole club."

  blank = open_tab("/?club=star_chamber&charter=2", browser: "another")
  nominate(blank, "Gus Albert Anton Monty Kenji")
  expect ask(blank) == "The charter has a quota on frog musicians."
}

test "she mends a limit, and then rules out a group, which its clue spotlights" {
  tab = open_tab("/?club=menagerie&charter=7")
  for (limit, label) in [(5, "musicians"), (3, "fiddlers"), (2, "scholars"), (1, "sailors")] {
    draft(tab, limit, label, [label])
  }

  expect ask(tab) == "The charter allows at most 3 scholars."
  expect ask(tab) == "The charter has no quota on sailors."
  _ = ask(tab)
  expect has_nothing_to_add(tab) and record(tab).size == 2
  tab.click(css(".minutes .clue", showing: "sailors"))
  expect tab.texts(css(".trait[aria-pressed=true]")) == ["sailors"]
  expect Set.of(tab.texts(css(".candidate:not(.dimmed, .admitted) small"))).size == 1
  expect tab.has_text(css(".candidate:not(.dimmed) small"), "sailor")
  tab.click(css(".minutes .clue", showing: "scholars"))
  expect tab.texts(css(".trait[aria-pressed=true]")) == ["scholars"]
}

test "asking with another wording of the charter opens the gala, and costs nothing" {
  tab = open_tab("/?club=star_chamber&charter=2")
  draft_another_wording(tab)
  _ = ask(tab)
  expect tab.is_visible("Ratified") and tab.is_visible("3 of 3 still to be won")
  expect tab.is_visible("0 nominations in the inquiry, against a par of 62.")
}

test "a group that she has only named starts at the most that were seen" {
  tab = open_tab("/")
  tab.double_click("Ask the secretary")
  expect record(tab) == ["The charter has a quota on scholars."]
  tab.click(css(".ruling .clue"))
  tab.click("Add a quota on scholars")
  expect clauses(tab) == ["At most 1 scholar"]
}

test "clues and objections are in one order, and the newest of them stays on show" {
  tab = open_tab("/")
  draft(tab, 3, "scholars", ["scholars"])
  _ = ask(tab)
  submit(tab)
  nominate(tab, "Cecil")
  expect tab.texts(css(".ruling li")) == ["Nico", "Omar", "Tess"]
  _ = ask(tab)
  nominate(tab, "Jasper")
  expect tab.texts(css(".ruling")) == ["The charter allows at most 2 poets."]
  expect record(tab).map(entry => "{entry.first_bytes(15)}") == [
    "The charter has", "Draft 1 was rej", "1 Cecil in nobo", "The charter all", "2 Jasper in nob",
  ]
}

test "two tabs share their clues, and one that couldn't be saved waits for room" {
  (first, second) = (open_tab("/"), open_tab("/"))
  expect ask(first) == "The charter has a quota on scholars."
  second.set_storage_full(true)
  expect ask(second) == "The charter allows at most 3 scholars." and says_unsaved(second)
  second.set_storage_full(false)
  expect ask(second) == "The charter has a quota on poets."
  expect ask(first) == "The charter allows at most 2 poets."
  _ = ask(second)
  expect has_nothing_to_add(second) and record(second) == record(first)
  nominate(first, "Nico")
  expect not has_nothing_to_add(second)
}

test "when she has nothing to add, nothing is saved, so full storage goes unnoticed" {
  tab = open_tab("/")
  for _ in 0..4 { _ = ask(tab) }
  tab.set_storage_full(true)
  _ = ask(tab)
  expect has_nothing_to_add(tab) and not says_unsaved(tab)
  expect tab.is_visible("0 nominations and 4 clues make 20, par 18")
  nominate(tab, "Nico")
  expect not has_nothing_to_add(tab) and says_unsaved(tab)
  expect tab.is_visible("1 nomination and 4 clues make 21, par 18")
}
