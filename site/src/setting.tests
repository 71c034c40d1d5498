// Setting the room from the minutes.
import test_tabs { BrowserTab, css, open_tab }
import ./playing {
  ask, at_the_door, caption, carry_on_from, clauses, draft, find_the_charter, give_up, members,
  nominate, pick, record, seals, submit,
}
import ./saving { saved_text }

with test_tabs

const from_second = "The room was set from nomination 2."

fn expect_the_present(tab: BrowserTab, names: Str) {
  expect members(tab) == names and at_the_door(tab) == ""
  expect tab.is_visible("Clear the room")
  expect not tab.is_visible("Back to the present") and not tab.is_visible("Carry on from here")
}

test "carrying on brings back a nomination's members, for nothing" {
  tab = open_tab("/")
  nominate(tab, "Nico Omar Tess")
  before = record(tab)
  pick(tab, 2)
  expect tab.is_visible("Back to the present") and tab.is_visible("Carry on from here")
  tab.click("Carry on from here")
  for _ in 0..2 {
    expect_the_present(tab, "Lottie Winnie Hugo Nico Omar")
    expect tab.texts(css(".caption [role=status]")) == [from_second]
    expect record(tab) == before + [from_second] and tab.count(css(".fits, .fails")) == 3
    expect tab.is_visible("3 nominations, par 18")
    tab.reload()
  }

  nominate(tab, "Tess")
  expect at_the_door(tab) == "Nico" and caption(tab).starts_with("Tess is in")
  draft(tab, 2, "poets", ["poets"])
  expect record(tab)[3..] == [from_second, "4 Tess in Nico out"]
  expect tab.is_visible("Your draft explains 4 of 4 nominations.")
}

test "the same people in the same order are no move, but in another order they are" {
  tab = open_tab("/")
  for names in ["Nico Omar", "Omar Nico"] {
    tab.click("Clear the room")
    nominate(tab, names)
  }

  (before, save) = (record(tab), saved_text(tab))
  carry_on_from(tab, 4)
  expect_the_present(tab, "Omar Nico")
  expect caption(tab) == "Nico is in, and nobody has to leave."
  expect record(tab) == before and saved_text(tab) == save
  carry_on_from(tab, 2)
  expect_the_present(tab, "Nico Omar")
  expect record(tab) == before + [from_second]
  nominate(tab, "Tess")
  expect at_the_door(tab) == "Nico"
}

test "a player can carry on from an earlier room and then from a later one" {
  tab = open_tab("/?club=star_chamber&charter=2")
  nominate(tab, "Gus Albert Anton Monty Kenji")
  carry_on_from(tab, 2)
  nominate(tab, "Yusuf")
  expect at_the_door(tab) == "Albert"
  carry_on_from(tab, 5)
  expect_the_present(tab, "Lottie Hugo Sybil Gus Anton Kenji")
  nominate(tab, "Felix")
  expect at_the_door(tab) == "Kenji" and record(tab)[8].starts_with("7 Felix in Kenji out")
  pick(tab, 3)
  expect caption(tab).starts_with("Nomination 3: Anton is in, and Albert is shown the door.")
  expect members(tab) == "Lottie Hugo Sybil Gus Anton" and at_the_door(tab) == "Albert"
}

test "carrying on costs no seal, however often it's done" {
  tab = open_tab("/")
  nominate(tab, "Nico Omar Tess")
  for _ in 0..15 {
    carry_on_from(tab, 2)
    nominate(tab, "Tess")
  }

  expect tab.is_visible("18 nominations, par 18") and tab.count(css(".setting")) == 15
  find_the_charter(tab)
  expect members(tab) == "" and caption(tab).starts_with("You’ve found the charter!")
  expect seals(tab) == ["Thrift", "Insight", "Tact"]
}

test "the caption says that the room was set until the room changes" {
  tab = open_tab("/")
  nominate(tab, "Nico Omar Tess")
  clue = ask(tab)
  carry_on_from(tab, 2)
  expect tab.texts(css(".ruling")) == [clue]
  _ = ask(tab)
  expect caption(tab) == from_second
  pick(tab, 1)
  expect caption(tab) == "Nomination 1: Nico is in, and nobody has to leave."
  tab.click("Back to the present")
  expect caption(tab) == from_second
  tab.click("Clear the room")
  expect caption(tab).starts_with("The room is empty.")
  carry_on_from(tab, 2)
  give_up(tab)
  expect members(tab) == "" and caption(tab).starts_with("You gave up")
}

test "carrying on twice is one line in the minutes, and clearing the room is the next" {
  tab = open_tab("/")
  nominate(tab, "Nico Omar Tess")
  for _ in 0..2 {
    carry_on_from(tab, 2)
    expect caption(tab) == from_second and record(tab)[3..] == [from_second]
  }

  tab.click("Clear the room")
  tab.reload()
  expect caption(tab) == "The room is empty. Nominate whoever you like."
  nominate(tab, "Hugo")
  expect record(tab)[3..] == [from_second, "4 Hugo in nobody out The room was cleared"]
}

test "a double click carries on, and doesn't clear the room" {
  tab = open_tab("/")
  nominate(tab, "Nico Omar Tess")
  pick(tab, 2)
  tab.double_click("Carry on from here")
  expect_the_present(tab, "Lottie Winnie Hugo Nico Omar")
}

test "another tab gets the room that was set, and its gala takes the button away" {
  (first, second) = (open_tab("/"), open_tab("/"))
  nominate(first, "Nico Omar Tess")
  pick(second, 1)
  carry_on_from(first, 2)
  second.click("Carry on from here")
  expect_the_present(first, "Lottie Winnie Hugo Nico")
  expect record(first)[3..] == [from_second, "The room was set from nomination 1."]
  pick(second, 2)
  find_the_charter(first)
  expect members(second) == "" and not second.is_visible("Carry on from here")
}

const from_objection = "The room was set from the objection to draft 1."

test "an objection's people can be brought in, for nothing" {
  tab = open_tab("/")
  draft(tab, 2, "scholars", ["scholars"])
  submit(tab)
  expect tab.texts(css(".minutes .objection li")) == ["Lena", "Hector", "Basil"]
  before = record(tab)
  tab.double_click("Bring them in")
  expect_the_present(tab, "Lena Hector Basil")
  expect caption(tab) == from_objection and tab.is_visible("0 nominations, par 18")
  expect record(tab) == before + [from_objection] and tab.count(css(".objection .fails")) == 1
  expect clauses(tab) == ["At most 2 scholars"]
  expect tab.texts(css(".evidence")) == ["Your draft answers 0 of 1 objection."]
  tab.click("Strike out the quota on scholars")
  tab.click(css(".trait", text: "scholars"))
  expect tab.texts(css(".sightings")) == ["3 scholars in the room. Most ever at once: 3."]
  tab.click("Add a quota on scholars")
  expect clauses(tab) == ["At most 3 scholars"]
  nominate(tab, "Nico")
  expect members(tab) == "Hector Basil Nico" and at_the_door(tab) == "Lena"
}

test "an objection counts toward the most ever at once when it's brought in, and from then on" {
  tab = open_tab("/")
  draft(tab, 2, "scholars", ["scholars"])
  submit(tab)
  tab.click(css(".trait", text: "chemists"))
  expect tab.texts(css(".sightings")) == ["0 chemists in the room. Most ever at once: 0."]
  tab.click("Bring them in")
  tab.click("Clear the room")
  expect tab.texts(css(".sightings")) == ["0 chemists in the room. Most ever at once: 3."]
}

test "bringing them in returns to the present, and adds a line only if the room changes" {
  tab = open_tab("/")
  draft(tab, 3, "scholars", ["scholars"])
  draft(tab, 1, "poets", ["poets"])
  submit(tab)
  nominate(tab, "Cecil")
  for _ in 0..2 {
    pick(tab, 1)
    tab.click("Bring them in")
    expect_the_present(tab, "Nico Omar")
    expect record(tab)[0].starts_with("Draft 1 was rejected.")
    expect record(tab)[1..] == ["1 Cecil in nobody out", from_objection]
  }
}

test "each objection brings in its own people, unless the charter forbids them together" {
  tab = open_tab("/")
  draft(tab, 3, "scholars", ["scholars"])
  submit(tab)
  expect tab.texts(css(".minutes .objection li")) == ["Nico", "Omar", "Tess"]
  expect not tab.is_visible("Bring them in")
  tab.click("Allow fewer scholars")
  submit(tab)
  draft(tab, 1, "poets", ["poets"])
  submit(tab)
  expect tab.count(css(".objection button")) == 2
  tab.click(css("#objection-1 ~ button"))
  expect members(tab) == "Lena Hector Basil"
  expect caption(tab) == "The room was set from the objection to draft 2."
  tab.click(css("#objection-2 ~ button"))
  expect members(tab) == "Nico Omar"
  expect caption(tab) == "The room was set from the objection to draft 3."
  give_up(tab)
  expect not tab.is_visible("Bring them in")
}
