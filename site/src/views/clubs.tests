import test_tabs { css, open_tab }
import ../playing { draft, fill_the_gala, find_the_charter, members, nominate, submit }

with test_tabs

test "a game waits while another club is visited, and the spotlight doesn't follow" {
  tab = open_tab("/")
  nominate(tab, "Nico")
  tab.click("poets")
  tab.click("Clubs")
  expect tab.texts(css("[data-club=tuning_fork] a")) == ["Resume No. 1", "Begin No. 2"]
  tab.click(css("[data-club=inner_circle] a"))
  expect tab.is_visible("The Inner Circle · Charter No. 1") and tab.count(css("dialog")) == 0
  expect tab.count(css(".entry")) == 0 and tab.count(css(".dimmed")) == 0
  tab.back()
  expect members(tab) == "Lottie Winnie Hugo Nico"
}

test "a finished game leads on, and its seals are listed" {
  tab = open_tab("/")
  draft(tab, 1, "sailors", ["sailors"])
  submit(tab)
  find_the_charter(tab)
  fill_the_gala(tab)
  expect tab.attribute("Another charter here", "href") == "?club=tuning_fork&charter=2"
  tab.click("On to The Menagerie")
  expect tab.is_visible("The Menagerie · Charter No. 1")
  tab.click("Clubs")
  expect tab.texts(css("[data-club=tuning_fork] p")) == ["2 quotas, 14 candidates · solved"]
  expect tab.attribute(css("[data-club=tuning_fork] .best"), "aria-label") == "2 seals"
  expect tab.texts(css("[data-club=tuning_fork] a")) == ["Begin No. 2"]
  expect tab.attribute(css("[data-club=menagerie] .best"), "aria-label") == "0 seals"
}

test "a shared link gives a friend the same puzzle, and none of the moves" {
  tab = open_tab("/?club=menagerie&charter=41")
  founders = members(tab)
  tab.click("Clear the room")
  tab.click("Share")
  link = tab.copied() else "nothing"
  expect link.ends_with("/?club=menagerie&charter=41") and link.starts_with("http")
  expect members(open_tab("/?club=menagerie&charter=41", browser: "friend")) == founders
}

test "a finished game leads on to the latest one that's waiting at the next club" {
  tab = open_tab("/")
  for number in [3, 9, 7] {
    tab.visit("/?club=menagerie&charter={number}")
    tab.click("Clear the room")
  }

  tab.visit("/?club=tuning_fork&charter=1")
  find_the_charter(tab)
  fill_the_gala(tab)
  expect tab.attribute("On to The Menagerie", "href") == "?club=menagerie&charter=7"
}

test "beginning another charter at a club leaves a way back to the first" {
  tab = open_tab("/")
  nominate(tab, "Nico")
  tab.click("Clubs")
  tab.click("Begin No. 2")
  tab.click("Clear the room")
  tab.click("Clubs")
  expect tab.texts(css("[data-club=tuning_fork] a"))
    == ["Resume No. 2", "Resume No. 1", "Begin No. 3"]
  tab.click("Resume No. 1")
  expect members(tab) == "Lottie Winnie Hugo Nico"
}
