import test_tabs { BrowserTab, css, open_tab, role }
import ../playing {
  ask, at_the_door, caption, clauses, draft, draft_another_wording, fill_the_gala, find_the_charter,
  give_up, members, nominate, pick, seal_notes, seals, submit,
}
import ../saving { saved_text }

with test_tabs

test "the right draft opens the gala, with an empty room and the charter on show" {
  tab = open_tab("/")
  nominate(tab, "Nico Omar Tess")
  pick(tab, 2)
  find_the_charter(tab)
  expect caption(tab).starts_with("You’ve found the charter!") and members(tab) == ""
  expect clauses(tab) == ["At most 3 scholars", "of whom at most 2 poets"]
  expect tab.is_focused(css("#gala")) and tab.is_disabled("Close the doors")
  expect tab.count(css(".reworded")) == 0
}

test "a draft with a needless quota is accepted, and the charter's own wording is shown" {
  tab = open_tab("/")
  draft(tab, 3, "musicians", ["musicians"])
  find_the_charter(tab)
  expect clauses(tab).size == 2 and tab.count(css(".reworded")) == 1
}

test "a perfect game wins three seals, and then takes no more nominations" {
  tab = open_tab("/")
  find_the_charter(tab)
  fill_the_gala(tab)
  expect caption(tab) == "The doors close on 8 members, the largest club possible. Bravo!"
  expect tab.is_visible("No club from these 14 guests can have more than 8 members.")
  expect tab.texts(css(".count")) == ["3 of 3", "2 of 2"] and tab.is_visible("3 of 3 won")
  nominate(tab, "Enid")
  expect members(tab) == "Ezra Milo Dora Edgar Nell Anton Mabel Edith"
}

test "closing early says how many more would fit, and loses a seal" {
  tab = open_tab("/")
  find_the_charter(tab)
  nominate(tab, "Dora Edgar Nell")
  tab.double_click("Close the doors")
  expect caption(tab) == "Not yet! The porter has room for 5 more."
  fill_the_gala(tab)
  expect seals(tab) == ["Thrift", "Insight", "Tact, lost"]
  expect tab.is_visible("0 guests expelled, and 1 early closing.") and tab.is_visible("2 of 3 won")
}

test "a careless game loses every seal" {
  tab = open_tab("/")
  for _ in 0..6 { nominate(tab, "Nico Omar Tess") }
  nominate(tab, "Wilf")
  draft(tab, 1, "sailors", ["sailors"])
  submit(tab)
  find_the_charter(tab)
  nominate(tab, "Dora Edgar Enid")
  expect at_the_door(tab) == "Dora" and tab.is_visible("0 of 3 still to be won")
  expect seal_notes(tab) == [
    "19 nominations in the inquiry, against a par of 18.",
    "1 draft rejected.",
    "1 guest expelled, and 0 early closings.",
  ]
}

test "an inquiry that's exactly at par keeps its seal, whatever the gala takes" {
  tab = open_tab("/")
  for _ in 0..6 { nominate(tab, "Nico Omar Tess") }
  find_the_charter(tab)
  fill_the_gala(tab)
  expect tab.is_visible("3 of 3 won")
}

fn expect_no_credit(tab: BrowserTab) {
  expect tab.is_visible("Revealed")
    and tab.name_of(css("#gala")).lower_ascii() == "the charter revealed"
  expect seals(tab) == ["Thrift, lost", "Insight, lost", "Tact, lost"]
  for words in ["found", "accepted", "Ratified", "same thing"] {
    expect not tab.has_text(css("main"), words)
  }
}

test "giving up can be canceled, which changes nothing" {
  tab = open_tab("/")
  draft(tab, 1, "sailors", ["sailors"])
  (screen, save) = (tab.screen(), saved_text(tab))
  tab.click("Give up")
  if each(false, true) { tab.click("Cancel") } else { tab.press("escape") }
  expect tab.screen() == screen and saved_text(tab) == save
  expect tab.is_focused("Give up")
  give_up(tab)
  expect_no_credit(tab)
}

test "giving up reveals the charter, and the game is played out for no seals" {
  tab = open_tab("/")
  draft(tab, 1, "sailors", ["sailors"])
  give_up(tab)
  expect tab.is_focused(css("#gala"))
  for _ in 0..2 {
    expect_no_credit(tab)
    expect tab.has_text(role(:status), "You gave up, and the charter is revealed.")
    expect clauses(tab) == ["At most 3 scholars", "of whom at most 2 poets", "At most 1 sailor"]
    expect tab.texts(css(".last-draft")) == ["Your last draft At most 1 sailor"]
    expect tab.count(css(".near-miss")) == 0
    expect members(tab) == "" and not tab.is_visible("Give up")
    tab.reload()
  }

  tab.click("Clubs")
  tab.click("Resume No. 1")
  fill_the_gala(tab)
  expect_no_credit(tab)
  expect tab.texts(css(".head-count")) == ["8 members"] and tab.is_visible("0 of 3 won")
  tab.click("Clubs")
  expect tab.texts(css("[data-club=tuning_fork] p")) == ["2 quotas, 14 candidates"]
  expect tab.texts(css("[data-club=tuning_fork] a")) == ["Begin No. 2"]
}

test "after an early closing, even across a reload, the doors wait for another nomination" {
  tab = open_tab("/")
  give_up(tab)
  expect seal_notes(tab) == [
    "0 nominations in the inquiry, against a par of 18.",
    "0 drafts rejected.",
    "0 guests expelled, and 0 early closings.",
  ]

  nominate(tab, "Dora Edgar Enid")
  tab.click("Close the doors")
  for _ in 0..2 {
    expect members(tab) == "Edgar Enid" and at_the_door(tab) == ""
    expect caption(tab) == "Not yet! The porter has room for 6 more."
    expect tab.is_disabled("Close the doors")
    tab.reload()
  }

  nominate(tab, "Ezra")
  expect caption(tab) == "Ezra is in, and nobody has to leave."
    and tab.is_enabled("Close the doors")
  expect seal_notes(tab)[2] == "1 guest expelled, and 1 early closing."
}

test "giving up with a right draft says so, and still loses every seal" {
  tab = open_tab("/?club=star_chamber&charter=2")
  draft_another_wording(tab)
  give_up(tab)
  expect_no_credit(tab)
  expect tab.texts(css(".near-miss")) == ["Your draft would have passed."]
  expect tab.count(css(".last-draft .quota")) == 7 and tab.count(css(".quota")) == 14
}

test "a player can give up with a blank draft, while looking back, and the clues are still counted" {
  tab = open_tab("/")
  nominate(tab, "Nico Omar Tess")
  _ = ask(tab)
  pick(tab, 2)
  give_up(tab)
  expect_no_credit(tab)
  expect tab.texts(css(".last-draft p")) == ["It was blank."] and tab.count(css(".near-miss")) == 0
  expect members(tab) == "" and at_the_door(tab) == ""
  expect tab.is_visible("3 nominations and 1 clue make 8, par 18.")
}

test "the question goes if another tab finds the charter meanwhile" {
  (first, second) = (open_tab("/"), open_tab("/"))
  first.click("Give up")
  expect first.count(css("dialog")) == 1
  find_the_charter(second)
  expect first.count(css("dialog")) == 0 and first.is_visible("3 of 3 still to be won")
}

test "the question goes if the browser goes back to another puzzle" {
  tab = open_tab("/")
  tab.click("Clubs")
  tab.click("Begin No. 2")
  tab.click("Give up")
  tab.back()
  expect tab.count(css("dialog")) == 0 and saved_text(tab) is none
}
