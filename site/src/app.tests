import random
import test_tabs { BrowserTab, css, open_tab, wait }
import ./playing {
  at_the_door, caption, clauses, draft, draft_the_hardest_charter, members, nominate, pick, seals,
  submit,
}
import ./rules/character { Character }
import ./rules/charter { Charter }
import ./rules/level { Ticket }
import ./rules/largest { largest_club }
import ./rules/puzzle { deal }
import ./rules/samples { names_of }

with test_tabs

test "the first puzzle goes as README.md says" {
  tab = open_tab("/?club=tuning_fork&charter=1")
  expect members(tab) == "Lottie Winnie Hugo"
  nominate(tab, "Nico Omar Tess")
  expect caption(tab) == "Tess is in, and Nico is shown the door. Both are poets."
  tab.click(css(".trait", text: "poets"))
  tab.click("Add a quota on poets")
  expect clauses(tab) == ["At most 2 poets"]
  nominate(tab, "Lena Hector")
  expect caption(tab) == "Hector is in, and Omar is shown the door. Both are scholars."
  expect tab.texts(css(".mismatch")) == ["Your draft would expel nobody."]
  tab.click(css(".trait", text: "scholars"))
  tab.click("Add a quota on scholars")
  expect clauses(tab) == ["At most 3 scholars", "of whom at most 2 poets"]
  submit(tab)
  expect caption(tab).starts_with("You’ve found the charter!")
  nominate(tab, "Ezra Milo Dora Edgar Nell Anton Mabel Edith")
  tab.click("Close the doors")
  expect caption(tab) == "The doors close on 8 members, the largest club possible. Bravo!"
  expect tab.is_visible("3 of 3 won")
}

test "the hardest club can be played to the end on a small phone" {
  set_time_limit(120s)
  tab = open_tab("/?club=star_chamber&charter=2")
  tab.resize(360, 700)
  draft_the_hardest_charter(tab)
  expect tab.count(css(".quota .quota .quota .quota")) == 1
  expect not tab.overflows_horizontally(css("html"))
  submit(tab)
  puzzle = deal(Ticket { level: :star_chamber, number: 2 })
  for who in largest_club(puzzle.secret, puzzle.guests) { nominate(tab, who.name) }
  tab.click("Close the doors")
  expect tab.is_visible("No club from these 28 guests can have more than 9 members.")
  expect tab.texts(css(".paper a")) == ["Another charter here"]
}

test "members stand in order of seniority, with the leaver in the doorway" {
  tab = open_tab("/")
  tab.resize(1300, 800)
  nominate(tab, "Nico Lena Omar Tess")
  wait(2s)
  lefts = ["Nico", "Lottie", "Winnie", "Hugo", "Lena", "Omar", "Tess"].map(name => {
    tab.bounding_box(css(".room .name", text: name)).x
  })

  expect lefts.is_sorted() and Set.of(lefts.map(left => left.to_int_clamped(0, 1300))).size == 7
}

// Goes backward from the minutes to the first candidate, so that the page scrolls toward the room.
fn expect_the_focus_to_clear_the_room(width: Int, height: Int) {
  tab = open_tab("/?club=star_chamber&charter=2", browser: "{width} by {height}")
  tab.resize(width, height)
  nominate(tab, "Gus")
  tab.focus(css(".entry"))
  while not tab.is_focused(css(".candidate:first-child")) {
    tab.press("shift+tab")
    room = tab.bounding_box(css(".stage"))
    expect tab.bounding_box(css(":focus")).y >= room.y + room.height
  }
}

test "in a half-width window, the room doesn't hide the keyboard's focus" {
  expect_the_focus_to_clear_the_room(660, 700)
}

// These are the widest of each layout, where its room is tallest, and some between. The room sticks
// in windows that are 640 high or more.
test "the room doesn't hide the keyboard's focus at any width" {
  set_time_limit(240s)
  expect_the_focus_to_clear_the_room(each(320, 440, 560, 668, 699, 1099, 1920), 640)
}

test "random play never breaks the page" {
  set_time_limit(120s)
  open_tab("/?club=hatstand&charter=3").run_random_steps(150)
}

// The model knows nothing of groups. It puts out the first member whose leaving mends everything.
fn model_leaver(charter: Charter, crowd: [Character]) -> Character? {
  if charter.permits(crowd) { return none }
  crowd.first_where(who => charter.permits(crowd.filter(other => other != who)))
}

fn expect_room(tab: BrowserTab, room: [Character], leaver: Character?) {
  expect members(tab) == names_of(room) and at_the_door(tab) == (leaver?.name else "")
  expect tab.texts(css(".head-count")) == [room.size.with_noun("member", "members")]
  expect Set.of(tab.texts(css(".admitted strong"))) == Set.of(room.map(who => who.name))
}

test "an inquiry that runs far past par shows the room that a plain model has" {
  set_time_limit(240s)
  tab = open_tab("/?club=star_chamber&charter=2")
  puzzle = deal(Ticket { level: :star_chamber, number: 2 })
  var room = copy puzzle.founders, rng = random.new(1)
  var history = List<(List<Character>, Character?)>()
  for count in 1..=100 {
    nominee = rng.choice(puzzle.candidates.filter(who => not room.has(who))) else panic("all in")
    nominate(tab, nominee.name)
    leaver = model_leaver(puzzle.secret, room + [nominee])
    room = (room + [nominee]).filter(who => leaver != who)
    history.push((room, leaver))
    expect_room(tab, room, leaver)
    if count % 30 == 0 {
      tab.click("Clear the room")
      room = []
      expect_room(tab, room, none)
    }
  }

  tab.reload()
  expect_room(tab, room, history[99].1)
  expect tab.is_visible("100 nominations, par 62") and tab.count(css(".cleared")) == 3

  // A blank draft explains just the nominations that expelled nobody, and the right one all of
  // them.
  quiet = history.count(((_, leaver)) => leaver is none)
  expect tab.is_visible("Your draft explains {quiet} of 100 nominations.")
  expect tab.count(css(".fits")) == quiet and tab.count(css(".fails")) == 100 - quiet
  expect tab.texts(css(".entry .number")) == List.filled_by(100, at => "{100 - at}")
  for at in 0..100 by 11 {
    pick(tab, at + 1)
    expect members(tab) == names_of(history[at].0)
      and at_the_door(tab) == (history[at].1?.name else "")
  }

  draft_the_hardest_charter(tab)
  expect tab.is_visible("Your draft explains 100 of 100 nominations.")
  submit(tab)
  expect_room(tab, [], none)
  expect seals(tab) == ["Thrift, lost", "Insight", "Tact"]
}
