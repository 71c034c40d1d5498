import random
import test_tabs { BrowserTab, css, open_tab }
import ../playing { draft, encloses, submit }
import ../rules/charter { Quota }
import ../rules/level { Level, Ticket }
import ../rules/puzzle { deal }
import ../rules/sample_moves { moves_to_the_gala, moves_to_write }
import ../rules/samples { charter_of, every_group, one_of_each }
import ../saving { save_game }

with test_tabs

// Each box's wording, with that of the box that it's directly in.
fn boxes(tab: BrowserTab) -> List<(Text, Text?)> {
  // A box that's three deep is matched by the first three of these.
  levels = List.filled_by(6, depth => tab.texts(css(".quota ".repeat(depth + 1) + ".wording")))
  var path = List<Text>(), found = List<(Text, Text?)>()
  for wording in levels[0] {
    path.truncate(levels.count(level => level.has(wording)) - 1)
    found.push((wording, path.last()))
    path.push(wording)
  }

  found
}

test "quotas within a species and a hat are drawn inside them, in the draft and at the gala" {
  set_time_limit(120s)
  tab = open_tab("/?club=inner_circle&charter=1")
  tab.resize(each(390, 1366), 800)
  draft(tab, 4, "members in top hats", ["top hats"])
  draft(tab, 2, "foxes in top hats", ["foxes", "top hats"])
  draft(tab, 1, "fox musicians in top hats", ["foxes", "musicians", "top hats"])
  draft(tab, 4, "members in boaters", ["boaters"])
  draft(tab, 3, "owls in boaters", ["owls", "boaters"])
  expect_five_boxes(tab)
  submit(tab)
  expect tab.is_visible("Ratified")
  expect_five_boxes(tab)
}

fn expect_five_boxes(tab: BrowserTab) {
  expect boxes(tab) == [
    ("At most 4 members in top hats", none),
    ("of whom at most 2 foxes in top hats", "At most 4 members in top hats"),
    ("of whom at most 1 fox musician in a top hat", "of whom at most 2 foxes in top hats"),
    ("At most 4 members in boaters", none),
    ("of whom at most 3 owls in boaters", "At most 4 members in boaters"),
  ]

  drawn = tab.bounding_boxes(css(".quota"))
  expect encloses(drawn[0], drawn[1]) and encloses(drawn[1], drawn[2])
  expect encloses(drawn[3], drawn[4]) and not drawn[0].overlaps(drawn[3])
}

// The model knows nothing of how groups nest, and goes by the kinds of character that each has.
fn model_box_around(quota: Quota, quotas: [Quota]) -> Quota? {
  kinds = one_of_each().filter(who => quota.group.includes(who))
  quotas
    .filter(other => other != quota and other.group.head_count(kinds) == kinds.size)
    .min_by(other => other.group.head_count(one_of_each()))
}

fn model_wording(quota: Quota, quotas: [Quota]) -> Text {
  opening = if model_box_around(quota, quotas) is none { "At most" } else { "of whom at most" }
  "{opening} {quota.group.counted(quota.limit)}"
}

fn expect_diagram(tab: BrowserTab, quotas: [Quota]) {
  drawn = boxes(tab)
  expect drawn.size == quotas.size and tab.count(css(".quota")) == quotas.size
  for quota in quotas {
    around = model_box_around(quota, quotas).map(outer => model_wording(outer, quotas))
    expect drawn.has((model_wording(quota, quotas), around))
  }
}

// Each quota has its three buttons, and a seat for each place and for each founder who's over.
fn expect_draft(tab: BrowserTab, quotas: [Quota]) {
  ticket = Ticket { level: :star_chamber, number: 1 }
  save_game(tab, ticket, moves_to_write(quotas))
  expect_diagram(tab, quotas)
  expect tab.texts(css(".controls button")).size == 3 * quotas.size
  seated = quotas.map(quota => (quota.group.head_count(deal(ticket).founders), quota.limit))
  expect tab.texts(css(".count")).sorted()
    == seated.map(((count, limit)) => "{count} of {limit}").sorted()
  expect tab.count(css(".seat")) == seated.sum(((count, limit)) => max(count, limit))
}

test "every group is drawn, alone and directly inside each group that it can be in" {
  set_time_limit(240s)
  tab = open_tab("/?club=star_chamber&charter=1")
  for outer in every_group() {
    var waiting = every_group().filter(inner => inner != outer and inner.is_within(outer))
    loop {
      // Groups that are apart can share a draft.
      var quotas: List<Quota> = [Quota { group: outer, limit: 2 }]
      for group in waiting {
        if quotas[1..].all(quota => group.is_apart_from(quota.group)) {
          quotas.push(Quota { group, limit: 1 })
        }
      }

      expect_draft(tab, quotas)
      waiting.retain(group => quotas.all(quota => quota.group != group))
      if waiting.is_empty() { break }
    }
  }
}

test "a draft of as many quotas as will nest is drawn whole, five boxes deep" {
  set_time_limit(120s)
  var groups = every_group(), rng = random.new(each(0..4))
  rng.shuffle(edit groups)
  tab = open_tab("/?club=star_chamber&charter=1")
  expect_draft(
    tab,
    charter_of(groups.map(group => Quota { group, limit: rng.between(1, 12) })).quotas,
  )
  expect tab.count(css(".quota .quota .quota .quota .quota")) > 0
}

test "the gala shows every quota of the secret charter, in the right box" {
  set_time_limit(120s)
  level = each(Level.all)
  tab = open_tab("/")
  for number in 1..=999 by 125 {
    ticket = Ticket { level, number }
    tab.visit("/?club={level.name}&charter={number}")
    save_game(tab, ticket, moves_to_the_gala(ticket))
    expect tab.is_visible("Ratified")
    expect_diagram(tab, deal(ticket).secret.quotas)
  }
}
