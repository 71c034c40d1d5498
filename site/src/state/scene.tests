import test_tabs { BrowserTab, css, open_tab }
import ../playing { ask, caption, clauses, members, nominate, pick, submit }
import ../saving { erase_save }

with test_tabs

fn expect_the_first_nomination(tab: BrowserTab) {
  expect caption(tab).starts_with("Nomination 1: ") and members(tab) == "Lottie Winnie Hugo Nico"
}

test "asking, drafting and submitting leave an earlier nomination on show" {
  tab = open_tab("/")
  nominate(tab, "Nico Omar Tess")
  pick(tab, 1)
  expect ask(tab) == "The charter has a quota on poets."
  expect_the_first_nomination(tab)
  tab.click(css(".trait", text: "poets"))
  tab.click("Add a quota on poets")
  expect clauses(tab) == ["At most 2 poets"] and tab.texts(css(".count")) == ["1 of 2"]
  expect_the_first_nomination(tab)
  submit(tab)
  expect tab.texts(css(".ruling li")) == ["Lena", "Hector", "Basil", "Nico"]
  expect_the_first_nomination(tab)
}

test "a nomination that takes the number of an erased one isn't looked back at" {
  tab = open_tab("/")
  nominate(tab, "Nico Omar")
  pick(tab, 1)
  erase_save(tab)
  expect members(tab) == "Lottie Winnie Hugo"
  nominate(tab, "Cecil")
  expect caption(tab) == "Cecil is in, and nobody has to leave."
  expect tab.is_visible("Clear the room")
  nominate(tab, "Lena")
  expect members(tab) == "Lottie Winnie Hugo Cecil Lena"
}

test "clearing the room forgets an erased nomination that was on show, too" {
  tab = open_tab("/")
  nominate(tab, "Nico")
  pick(tab, 1)
  erase_save(tab)
  tab.click("Clear the room")
  nominate(open_tab("/"), "Cecil")
  expect caption(tab) == "Cecil is in, and nobody has to leave."
}
