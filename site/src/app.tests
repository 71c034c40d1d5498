import test_tabs { BrowserTab, css, open_tab, wait }
import ./playing { draft, nominate }
import ./rules/level { Ticket }
import ./rules/largest { largest_club }
import ./rules/puzzle { deal }

with test_tabs

fn draft_the_hardest_charter(tab: BrowserTab) {
  tab.click("Add a quota on the whole club")
  for _ in 3..9 { tab.click("Allow more members") }
  draft(tab, 1, "fox explorers in fezzes", ["foxes", "explorers", "fezzes"])
  draft(tab, 1, "frog explorers", ["frogs", "explorers"])
  draft(tab, 5, "foxes", ["foxes"])
  draft(tab, 2, "fox explorers", ["foxes", "explorers"])
  draft(tab, 3, "frogs", ["frogs"])
  draft(tab, 1, "frog musicians", ["frogs", "musicians"])
}

test "the hardest club can be played to the end on a small phone" {
  set_time_limit(120s)
  tab = open_tab("/?club=star_chamber&charter=2")
  tab.resize(360, 700)
  draft_the_hardest_charter(tab)
  expect tab.count(css(".quota .quota .quota .quota")) == 1
  expect not tab.overflows_horizontally(css("html"))
  tab.click("Put it to the committee")
  puzzle = deal(Ticket { level: :star_chamber, number: 2 })
  for who in largest_club(puzzle.secret, puzzle.guests) { nominate(tab, who.name) }
  tab.click("Close the doors")
  expect tab.is_visible("No club from these 28 guests can have more than 9 members.")
  expect tab.texts(css(".paper a")) == ["Another charter here"]
}

test "members stand in order of seniority, with the leaver in the doorway" {
  tab = open_tab("/")
  tab.resize(1300, 800)
  nominate(tab, "Nico Lena Omar Tess")
  wait(2s)
  lefts = ["Nico", "Lottie", "Winnie", "Hugo", "Lena", "Omar", "Tess"].map(name => {
    tab.bounding_box(css(".room .name", text: name)).x
  })

  expect lefts.is_sorted() and Set.of(lefts.map(left => left.to_int_clamped(0, 1300))).size == 7
}

test "random play never breaks the page" {
  set_time_limit(120s)
  open_tab("/?club=hatstand&charter=3").run_random_steps(150)
}
