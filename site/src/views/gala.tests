import test_tabs { css, open_tab }
import ../playing {
  at_the_door, caption, clauses, draft, fill_the_gala, find_the_charter, members, nominate,
}

with test_tabs

test "the right draft opens the gala, with an empty room and the charter on show" {
  tab = open_tab("/")
  nominate(tab, "Nico Omar Tess")
  tab.click(css(".minutes li:nth-child(2) .entry"))
  find_the_charter(tab)
  expect caption(tab).starts_with("You’ve found the charter!") and members(tab) == ""
  expect clauses(tab) == ["At most 3 scholars", "of whom at most 2 poets"]
  expect tab.is_focused(css("#gala")) and tab.is_disabled("Close the doors")
  expect tab.count(css(".reworded")) == 0
}

test "a draft with a needless quota is accepted, and the charter's own wording is shown" {
  tab = open_tab("/")
  draft(tab, 3, "musicians", ["musicians"])
  find_the_charter(tab)
  expect clauses(tab).size == 2 and tab.count(css(".reworded")) == 1
}

test "a perfect game wins three seals, and then takes no more nominations" {
  tab = open_tab("/")
  find_the_charter(tab)
  fill_the_gala(tab)
  expect caption(tab) == "The doors close on 8 members, the largest club possible. Bravo!"
  expect tab.is_visible("No club from these 14 guests can have more than 8 members.")
  expect tab.texts(css(".count")) == ["3 of 3", "2 of 2"] and tab.is_visible("3 of 3 won")
  nominate(tab, "Enid")
  expect members(tab) == "Ezra Milo Dora Edgar Nell Anton Mabel Edith"
}

test "closing early says how many more would fit, and loses a seal" {
  tab = open_tab("/")
  find_the_charter(tab)
  nominate(tab, "Dora Edgar Nell")
  tab.double_click("Close the doors")
  expect caption(tab) == "Not yet! The porter has room for 5 more."
  fill_the_gala(tab)
  expect tab.texts(css(".awards h3")) == ["Thrift", "Insight", "Tact, lost"]
  expect tab.is_visible("0 guests expelled, and 1 early closing.") and tab.is_visible("2 of 3 won")
}

test "a careless game loses every seal" {
  tab = open_tab("/")
  for _ in 0..6 { nominate(tab, "Nico Omar Tess") }
  nominate(tab, "Wilf")
  draft(tab, 1, "sailors", ["sailors"])
  tab.click("Put it to the committee")
  find_the_charter(tab)
  nominate(tab, "Dora Edgar Enid")
  expect at_the_door(tab) == "Dora" and tab.is_visible("0 of 3 still to be won")
  expect tab.texts(css(".awards li p")) == [
    "19 nominations in the inquiry, against a par of 18.",
    "1 draft rejected.",
    "1 guest expelled, and 0 early closings.",
  ]
}

test "an inquiry that's exactly at par keeps its seal, whatever the gala takes" {
  tab = open_tab("/")
  for _ in 0..6 { nominate(tab, "Nico Omar Tess") }
  find_the_charter(tab)
  fill_the_gala(tab)
  expect tab.is_visible("3 of 3 won")
}
