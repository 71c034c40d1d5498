// What's in view at once, with no scrolling by the player.
import test_tabs { BoundingBox, BrowserTab, css, open_tab, wait }
import ./playing {
  ask, caption, carry_on_from, draft_four_quotas, encloses, give_up, nominate, pick, submit,
}
import ./rules/charter { Quota }
import ./rules/game { Move }
import ./rules/group { Group }
import ./rules/level { Level, Ticket }
import ./rules/puzzle { deal }
import ./rules/sample_moves { moves_to_fill_the_gala, moves_to_the_gala, moves_to_write }
import ./saving { save_game }

with test_tabs

const laptop = BoundingBox { x: 0.0, y: 0.0, width: 1366.0, height: 768.0 }
const phone = BoundingBox { x: 0.0, y: 0.0, width: 390.0, height: 800.0 }
const star_chamber = Ticket { level: :star_chamber, number: 2 }

fn open_in(window: BoundingBox, ticket: Ticket = star_chamber) -> BrowserTab {
  tab = open_tab("/?club={ticket.level.name}&charter={ticket.number}")
  tab.resize(window.width.to_int_clamped(0, 2000), window.height.to_int_clamped(0, 2000))
  tab
}

// There are this many matches, and the window, the column and the room hide no part of any.
fn expect_in_view(tab: BrowserTab, window: BoundingBox, column: Str, selector: Str, count: Int) {
  (frame, room) = (tab.bounding_box(css(column)), tab.bounding_box(css(".stage")))
  boxes = tab.bounding_boxes(css("{column} {selector}"))
  expect boxes.size == count
  for box in boxes {
    expect encloses(window, box) and encloses(frame, box) and not box.overlaps(room)
  }
}

fn expect_everything_in_view(tab: BrowserTab, ruling: Str) {
  wait(1s)
  expect_in_view(tab, laptop, ".candidates", ".candidate", 28)
  expect_in_view(tab, laptop, "#drafting", ".quota", 4)
  expect_in_view(tab, laptop, ".next-step", ruling, 1)
  expect encloses(laptop, tab.bounding_box(css(".stage")))
}

test "a laptop shows the candidates, four quotas and the newest clue or objection together" {
  set_time_limit(120s)
  tab = open_in(laptop)
  draft_four_quotas(tab)
  expect ask(tab) == "The charter has a quota on frog explorers."
  expect_everything_in_view(tab, ".clue")
  tab.click("boaters")  // This scrolls the draft to its end.
  submit(tab)
  expect_everything_in_view(tab, ".objection")
  for _ in 0..5 { nominate(tab, "Monty Kenji Felix") }
  expect_everything_in_view(tab, ".objection")
  tab.reload()
  expect_everything_in_view(tab, ".objection")
}

test "under the longest heading, a laptop shows a first quota and the button to add the next" {
  tab = open_in(laptop)
  nominate(tab, "Gus")
  tab.click("Add a quota on the whole club")
  expect_in_view(tab, laptop, "#drafting", ":is(.heading, .quota, .add)", 3)
}

fn write_four_long_quotas() -> List<Move> {
  hats = Group { hat: :top_hat }
  frogs = Group { ..hats, species: :frog }
  groups = [
    hats,
    frogs,
    Group { ..frogs, calling: :circle(:musician) },
    Group { ..frogs, calling: :trade(:brass) },
  ]

  groups.map(group => Move.write(Quota { group, limit: 12 }))
}

test "four nested quotas with long names and twelve seats each fit a laptop too" {
  tab = open_in(laptop)
  save_game(tab, star_chamber, write_four_long_quotas())
  submit(tab)
  expect_everything_in_view(tab, ".objection")
}

const long_caption = "Nomination 108: Daphne is in, and Rufus is shown the door. They have nothing in common but the club."

// Nomination 108 has the long caption.
fn long_inquiry() -> List<Move> {
  filler = List.filled_by(98, at => Move.nominate(["Ida", "Alfie"][at % 2]))
  names = "Rufus Silas Hugo Imran Hilda Gus Quill Wilf Zelda Daphne".words().list()
  filler + [Move.clear_room] + names.map(name => Move.nominate(name))
}

test "looking back and setting the room leave everything in view on a laptop" {
  set_time_limit(120s)
  tab = open_in(laptop)
  save_game(tab, star_chamber, long_inquiry() + write_four_long_quotas() + [Move.submit])
  pick(tab, 108)
  expect caption(tab) == long_caption
  expect_everything_in_view(tab, ".objection")
  carry_on_from(tab, 105)
  expect_everything_in_view(tab, ".objection")
}

test "while looking back, a narrow room holds both buttons and doesn't hide the keyboard's focus" {
  set_time_limit(240s)
  tab = open_in(BoundingBox { ..phone, width: each(320.0, 360.0, 410.0, 670.0), height: 640.0 })

  save_game(tab, star_chamber, long_inquiry())
  pick(tab, 108)
  expect caption(tab) == long_caption
  for label in ["Carry on from here", "Back to the present"] {
    expect encloses(tab.bounding_box(css(".stage")), tab.bounding_box(label))
  }

  tab.focus(css(".candidate:last-child"))
  while not tab.is_focused(css(".candidate:first-child")) {
    tab.press("shift+tab")
    expect not tab.bounding_box(css(":focus")).overlaps(tab.bounding_box(css(".stage")))
  }
}

test "an objection with a roomful of people is in view, and leaves some of the minutes" {
  window = each(laptop, phone)
  ticket = Ticket { level: :inner_circle, number: 1 }
  secret = deal(ticket).secret
  tab = open_in(window, ticket)
  quotas = secret.quotas + [Quota { group: Group {}, limit: 11 }]
  save_game(tab, ticket, moves_to_write(quotas))
  submit(tab)
  wait(1s)
  expect_in_view(tab, window, ".next-step", ".objection", 1)
  expect_in_view(tab, window, ".next-step", "li", 12)
  expect tab.bounding_box(css(".minutes ol")).height >= 150.0
}

test "a phone brings a new clue or objection into view, and the stamp after giving up" {
  set_time_limit(120s)
  tab = open_in(phone)
  draft_four_quotas(tab)
  expect ask(tab) == "The charter has a quota on frog explorers."
  wait(1s)
  expect_in_view(tab, phone, ".next-step", ".clue", 1)
  submit(tab)
  wait(1s)
  expect_in_view(tab, phone, ".next-step", ".objection", 1)
  expect not tab.overflows_horizontally(css("html"))
  give_up(tab)
  wait(1s)
  expect_in_view(tab, phone, "#gala", ".stamp", 1)
}

test "on a phone, the notice that storage is full doesn't cover a new clue" {
  tab = open_in(phone)
  tab.set_storage_full(true)
  _ = ask(tab)
  wait(1s)
  notice = tab.bounding_box(css("[role=alert]", showing: "couldn't be saved"))
  expect not notice.overlaps(tab.bounding_box(css(".ruling")))
}

test "after a game, a laptop shows the next puzzle's button" {
  set_time_limit(120s)
  ticket = Ticket { level: each(Level.all), number: 2 }
  inquiry = moves_to_the_gala(ticket, ending: each(Move.submit, Move.give_up))
  tab = open_in(laptop, ticket)
  save_game(tab, ticket, inquiry + moves_to_fill_the_gala(ticket))
  tab.click("Close the doors")
  wait(1s)
  expect_in_view(tab, laptop, ".next-step", "a", if ticket.level == :star_chamber { 1 } else { 2 })
}
