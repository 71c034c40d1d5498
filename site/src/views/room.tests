import test_tabs { BoundingBox, BrowserTab, css, open_tab, wait }
import ../playing { at_the_door, encloses, members, nominate, pick }
import ../rules/largest { largest_club }
import ../rules/level { Ticket }
import ../rules/puzzle { deal }
import ../rules/sample_moves { moves_to_fill_the_gala, moves_to_the_gala }
import ../rules/samples { names_of }
import ../saving { save_game }

with test_tabs

// At The Inner Circle No. 1, these fill the room, and nobody leaves.
const founders = "Olive Enid Rufus"
const newcomers = "Edith Winnie Kit Flora Mabel Dev Gwen Edgar Cecil"

// Figures that stand side by side touch, so these allow half a pixel.
fn is_left_of(a: BoundingBox, b: BoundingBox) -> Bool { a.x + a.width <= b.x + 0.5 }

fn is_above(a: BoundingBox, b: BoundingBox) -> Bool { a.y + a.height <= b.y + 0.5 }

fn comes_before(a: BoundingBox, b: BoundingBox) -> Bool {
  if (a.y - b.y).abs() < 0.5 { is_left_of(a, b) } else { is_above(a, b) }
}

// Members read like words on a page, beginning at the door. Anyone who's leaving is in the doorway.
fn expect_places(tab: BrowserTab, names: Str, leaver: Str = "") {
  wait(4s)
  expect members(tab) == names and at_the_door(tab) == leaver
  (room, door) = (tab.bounding_box(css(".room")), tab.bounding_box(css(".door")))
  for box in tab.bounding_boxes(css(".room .figure, .room .name")) { expect encloses(room, box) }

  figures = tab.bounding_boxes(css(".member .figure"))
  expect figures.size == names.words().list().size
  expect figures[0].x - (door.x + door.width) < figures[0].width
  for at, figure in figures {
    expect figure.width >= 35.0 and is_left_of(door, figure)
    expect figures[..at].all(senior => comes_before(senior, figure))
  }

  if leaver != "" {
    leaving = tab.bounding_box(css(".leaver .figure"))
    expect leaving.overlaps(door) and figures.all(figure => is_left_of(leaving, figure))
  }
}

// Pointing at a face or a name fails the test if anything else is in front of it.
fn expect_nobody_covered(tab: BrowserTab) {
  for place in 1..=tab.count(css(".room li")) {
    tab.point_at(css(".room li:nth-child({place}) .figure"), 50.0, 60.0)
    tab.point_at(css(".room li:nth-child({place}) .name"), 12.0, 7.0)
  }
}

test "everyone has a place of their own, in order, as the room fills" {
  set_time_limit(240s)
  (width, height) = each((1366, 768), (390, 800))
  tab = open_tab("/?club=inner_circle&charter=1")
  tab.resize(width, height)
  var names: Text = founders
  for name in newcomers.words() {
    expect_places(tab, names)
    nominate(tab, name)
    names.add(" {name}")
  }

  expect_places(tab, "{founders} {newcomers}")
  expect_nobody_covered(tab)
}

// These are the narrowest and the widest with two rows, and then with one.
test "a full room has space for a leaver too, now and when looking back, at any width" {
  set_time_limit(240s)
  tab = open_tab("/?club=inner_circle&charter=1")
  tab.resize(each(320, 668, 670, 1920), 800)
  nominate(tab, "{newcomers} Zelda Milo")
  expect_places(
    tab,
    "Enid Rufus Edith Winnie Kit Mabel Dev Gwen Edgar Cecil Zelda Milo",
    leaver: "Flora",
  )
  expect_nobody_covered(tab)
  pick(tab, 10)
  expect_places(tab, "Enid Rufus {newcomers} Zelda", leaver: "Olive")
}

test "everyone has a place at the gala, and when the doors have closed" {
  set_time_limit(240s)
  ticket = Ticket { level: :inner_circle, number: 1 }
  guests = largest_club(deal(ticket).secret, deal(ticket).guests)
  tab = open_tab("/?club=inner_circle&charter=1")
  tab.resize(each(320, 390, 1366), 800)
  save_game(tab, ticket, moves_to_the_gala(ticket) + moves_to_fill_the_gala(ticket))
  expect_places(tab, names_of(guests))
  tab.click("Close the doors")
  expect guests.size == 11 and tab.count(css(".room.finished")) == 1
  expect_places(tab, names_of(guests))
}
