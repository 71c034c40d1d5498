import test_tabs { BoundingBox, BrowserTab, css, open_tab, wait }
import ../playing { encloses, nominate }
import ../rules/charter { Quota }
import ../rules/game { Game, Move }
import ../rules/group { Group }
import ../rules/level { Ticket }
import ../rules/puzzle { deal }
import ../rules/samples { one_of_each }
import ../saving { save_game }

with test_tabs

// Returns the candidates whose pictures have a shape.
fn drawn_with(tab: BrowserTab, shape: Str) -> Text {
  names = tab.texts(css(".candidate strong"))
  names.filter(name => tab.count(css("[data-name={name}] {shape}")) > 0).join(" ")
}

// Each trait is known by a shape that no other has. `label` is the trait's name on its button.
table Mark    | label: Str      | group: Group                          | shape: Str {
  fox_face    | "foxes"         | Group { species: :fox }               | "path[d^='M50 35'][fill='#ee8236']"
  owl_face    | "owls"          | Group { species: :owl }               | "ellipse[fill='#8c7890']"
  frog_face   | "frogs"         | Group { species: :frog }              | "path[d^='M50 36'][fill='#74b84f']"
  black_crown | "top hats"      | Group { hat: :top_hat }               | "path[d^='M36 39'][fill='#2a2532']"
  red_felt    | "fezzes"        | Group { hat: :fez }                   | "path[d^='M35 40'][fill='#d22f2f']"
  straw_crown | "boaters"       | Group { hat: :boater }                | "path[d^='M33 38'][fill='#f3e0a6']"
  red_coat    | "musicians"     | Group { calling: :circle(:musician) } | "path[fill='#b8324b']"
  blue_coat   | "scholars"      | Group { calling: :circle(:scholar) }  | "path[fill='#3567b5']"
  yellow_coat | "explorers"     | Group { calling: :circle(:explorer) } | "path[fill='#d9a531']"
  trumpet     | "brass players" | Group { calling: :trade(:brass) }     | "ellipse[fill='#d99a1c']"
  fiddle      | "fiddlers"      | Group { calling: :trade(:fiddler) }   | "path[fill='#e09a4e']"
  flask       | "chemists"      | Group { calling: :trade(:chemist) }   | "path[fill='#4fe0a0']"
  quill       | "poets"         | Group { calling: :trade(:poet) }      | "path[fill='#f6b8d0']"
  lifebuoy    | "sailors"       | Group { calling: :trade(:sailor) }    | "circle[stroke='#e23b33']"
  rope        | "climbers"      | Group { calling: :trade(:climber) }   | "ellipse[stroke='#7fd3cf']"
  axe         | "climbers"      | Group { calling: :trade(:climber) }   | "path[fill='#e6ecf2']"
}

fn marks_in(tab: BrowserTab, place: Str) -> List<Mark> {
  Mark.all.filter(mark => tab.count(css("{place} {mark.shape}")) > 0)
}

fn marks_of(who: Character) -> List<Mark> { Mark.all.filter(mark => mark.group.includes(who)) }

test "just the owls are drawn as owls, and just the sailor has a lifebuoy" {
  tab = open_tab("/")
  expect drawn_with(tab, Mark.owl_face.shape) == "Hugo Tess Wilf Olive"
  expect drawn_with(tab, Mark.frog_face.shape) == "Winnie Lena Hector Basil Lottie Cyril"
  expect drawn_with(tab, Mark.lifebuoy.shape) == "Lottie"
  expect drawn_with(tab, Mark.rope.shape) == "Jasper Cyril"
    and drawn_with(tab, Mark.axe.shape) == "Jasper Cyril"
}

test "the card of every kind of character shows its own traits, and no others" {
  set_time_limit(120s)
  tab = open_tab("/")
  var unseen = one_of_each(), number = 0
  while not unseen.is_empty() {
    number += 1
    tab.visit("/?club=star_chamber&charter={number}")
    for who in deal(Ticket { level: :star_chamber, number }).candidates {
      at = unseen.find(Character { ..who, name: "" }) else continue
      expect marks_in(tab, "[data-name={who.name}]") == marks_of(who)
      _ = unseen.remove(at)
    }
  }
}

test "each trait's button shows that trait alone" {
  tab = open_tab("/?club=star_chamber&charter=1")
  labels = tab.texts(css(".trait"))
  expect Set.of(labels) == Set.of(Mark.all.map(mark => "{mark.label}"))
  for at, label in labels {
    expect marks_in(tab, ".trait:nth-child({at + 1})")
      == Mark.all.filter(mark => mark.label == label)
  }
}

// Everyone comes and goes in turn, under a draft that gives each member a seat.
test "a character looks the same in the room, at the door, in the minutes and in a seat" {
  set_time_limit(240s)
  ticket = Ticket { level: :star_chamber, number: 2 }
  tab = open_tab("/?club=star_chamber&charter=2")
  save_game(tab, ticket, [Move.write(Quota { group: Group {}, limit: 12 })])
  var game = Game(deal(ticket)), seen_coming = Set<Mark>(), seen_going = Set<Mark>()
  for who in game.crowd() + game.crowd() {
    if not game.play(:nominate(who.name)) { continue }
    nominate(tab, who.name)
    expect marks_in(tab, ".room .new") == marks_of(who)
    expect marks_in(tab, ".minutes li:first-child .party:not(.leaving)") == marks_of(who)

    // A seat is too small for what's carried.
    worn = marks_of(who).filter(mark => mark.group.calling is not :trade(_))
    expect marks_in(tab, ".seat[data-tip={who.name}]") == worn
    for mark in marks_of(who) { seen_coming.add(mark) }

    leaver = game.latest.minute()?.leaver else continue
    expect marks_in(tab, ".room .leaver") == marks_of(leaver)
    expect marks_in(tab, ".minutes li:first-child .leaving") == marks_of(leaver)
    for mark in marks_of(leaver) { seen_going.add(mark) }
    if seen_coming.size == Mark.all.size and seen_going.size == Mark.all.size { break }
  }

  expect seen_coming.size == Mark.all.size and seen_going.size == Mark.all.size
}

test "the committee's example shows each character's own traits" {
  ticket = Ticket { level: :star_chamber, number: 2 }
  tab = open_tab("/?club=star_chamber&charter=2")
  save_game(tab, ticket, [Move.write(Quota { group: Group {}, limit: 8 }), Move.submit])
  names = tab.texts(css(".ruling li"))
  expect names.size > 1
  for at, name in names {
    who = deal(ticket).candidates.first_where(it => it.name == name) else panic("a stranger")
    expect marks_in(tab, ".ruling li:nth-child({at + 1})") == marks_of(who)
  }
}

// A card is a bust, which leaves out the hem of a coat and the lower edge of what's carried.
fn middle_half(box: BoundingBox) -> BoundingBox {
  BoundingBox { ..box, y: box.y + box.height / 4.0, height: box.height / 2.0 }
}

test "no trait is cropped out of a card or out of a figure in the room" {
  set_time_limit(120s)
  ticket = Ticket { level: :star_chamber, number: 2 }
  tab = open_tab("/?club=star_chamber&charter=2")
  for mark in Mark.all {
    who = deal(ticket).candidates.first_where(it => mark.group.includes(it)) else panic("nobody")
    save_game(tab, ticket, [Move.clear_room, Move.nominate(who.name)])
    wait(2s)
    for figure in ["[data-name={who.name}] .figure", ".member .figure"] {
      box = tab.bounding_box(css("{figure} {mark.shape}"))
      expect encloses(tab.bounding_box(css(figure)), middle_half(box))
    }
  }
}
