import test_tabs { css, open_tab }
import ./playing { at_the_door, caption, clauses, draft, find_the_charter, members, nominate }

with test_tabs

test "a reload keeps the room, the minutes and the draft" {
  tab = open_tab("/")
  nominate(tab, "Nico Omar Tess")
  draft(tab, 2, "poets", ["poets"])
  tab.reload()
  expect members(tab) == "Lottie Winnie Hugo Omar Tess" and at_the_door(tab) == "Nico"
  expect clauses(tab) == ["At most 2 poets"] and tab.count(css(".entry")) == 3
}

test "an address names a puzzle, and one that makes no sense is ignored" {
  tab = open_tab("/?club=hatstand&charter=999")
  expect tab.is_visible("The Hatstand · Charter No. 999") and tab.count(css(".candidate")) == 21
  expect tab.is_visible("21 in all. Pick one to nominate.")
  for query in ["club=hatstand&charter=1000", "club=hatstand&charter=x", "club=zoo&charter=1"] {
    tab.visit("/?{query}")
    expect tab.is_visible("The Tuning Fork · Charter No. 1")
  }
}

test "two tabs on one puzzle play the same game" {
  (first, second) = (open_tab("/"), open_tab("/"))
  nominate(first, "Nico")
  nominate(second, "Omar")
  nominate(first, "Tess")
  expect members(second) == "Lottie Winnie Hugo Omar Tess"
  second.click(css(".minutes li:nth-child(2) .entry"))
  find_the_charter(first)
  expect caption(second).starts_with("You’ve found the charter!") and members(second) == ""
}

test "a tab stays with its own puzzle, and a new one resumes the last that was played" {
  (first, second) = (open_tab("/"), open_tab("/?club=menagerie&charter=7"))
  nominate(first, "Nico")
  second.click("Clear the room")
  expect members(first) == "Lottie Winnie Hugo Nico"
  expect open_tab("/").is_visible("The Menagerie · Charter No. 7")
}

test "saved moves that can't be made are skipped, and a save that's damaged is ignored" {
  tab = open_tab("/")
  moves = `[{"nominate":"Hugo"},{"nominate":"Nobody"},"close_doors",{"nominate":"Nico"}]`
  tab.store(
    :local,
    "secret-quotas",
    `{"records":[{"ticket":{"level":"tuning_fork","number":1},"moves":` + moves + "}]}",
  )
  expect members(tab) == "Lottie Winnie Hugo Nico"
  tab.store(:local, "secret-quotas", "rubbish")
  tab.reload()
  expect members(tab) == "Lottie Winnie Hugo"
}

test "the game goes on when nothing can be saved" {
  tab = open_tab("/")
  tab.set_storage_full(true)
  nominate(tab, "Nico Omar Tess")
  expect members(tab) == "Lottie Winnie Hugo Omar Tess"
}
