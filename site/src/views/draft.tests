import test_tabs { css, open_tab }
import ../playing { clauses, draft, nominate }
import ../rules/level { Level, Ticket }
import ../rules/puzzle { deal }

with test_tabs

test "a new quota starts at the most that were seen, and nests by itself" {
  tab = open_tab("/")
  nominate(tab, "Lena Nico Omar Tess")
  tab.click(css(".trait", text: "poets"))
  tab.double_click("Add a quota on poets")
  expect clauses(tab) == ["At most 2 poets"]
  tab.click("scholars")
  tab.click("Add a quota on scholars")
  expect clauses(tab) == ["At most 3 scholars", "of whom at most 2 poets"]
  expect tab.texts(css(".quota .quota .wording")) == ["of whom at most 2 poets"]
  tab.click("Strike out the quota on scholars")
  expect clauses(tab) == ["At most 2 poets"]
}

test "each quota seats its members, and shows any who are over the limit" {
  tab = open_tab("/")
  draft(tab, 1, "musicians", ["musicians"])
  draft(tab, 3, "explorers", ["explorers"])
  expect clauses(tab) == ["At most 1 musician", "At most 3 explorers"]
  expect tab.texts(css(".count")) == ["2 of 1", "1 of 3"]
  expect tab.count(css(".seat")) == 5 and tab.count(css(".taken")) == 3
  expect tab.attribute(css(".broken .extra"), "data-tip") == "Hugo"
}

test "a group has one quota, of 1 to 12" {
  tab = open_tab("/")
  tab.click("Add a quota on the whole club")
  expect clauses(tab) == ["At most 3 members"] and tab.is_disabled("Add a quota on the whole club")
  draft(tab, 12, "sailors", ["sailors"])
  expect tab.is_disabled("Allow more sailors")
}

test "traits combine, and a group that doesn't nest with the draft's is refused" {
  tab = open_tab("/?club=hatstand&charter=1")
  draft(tab, 1, "owl poets in fezzes", ["poets", "owls", "fezzes"])
  expect clauses(tab) == ["At most 1 owl poet in a fez"]
  draft(tab, 3, "owls", ["owls"])
  tab.click(css(".trait", text: "scholars"))
  expect tab.is_disabled("Add a quota on scholars")
  expect tab.has_text(css(".clash"), "This group overlaps your owls")
  tab.click(css(".trait", text: "owls"))
  expect not tab.is_disabled("Add a quota on owl scholars") and tab.count(css(".clash")) == 0
}

test "a club offers only the traits that its charter can mention" {
  expect open_tab("/?club=tuning_fork&charter=1").count(css(".trait")) == 9
  expect open_tab("/?club=menagerie&charter=1").count(css(".trait")) == 12
  tab = open_tab("/?club=star_chamber&charter=1")
  expect tab.count(css(".trait")) == 15
  expect tab.is_visible("The charter has 7 quotas. They may use callings, species or hats.")
}

fn heading_at(club: Str, number: Int) -> Text {
  open_tab("/?club={club}&charter={number}").texts(css("#drafting .heading p")).join(" ")
}

test "the heading says what a charter may use, whether or not this one does" {
  any_trait = "They may use callings, species or hats."
  expect heading_at("hatstand", 1) == "The charter has 4 quotas. {any_trait}"
  expect heading_at("star_chamber", 2) == "The charter has 7 quotas. {any_trait}"
  for number in [1, 7] {
    expect heading_at("menagerie", number)
      == "The charter has 3 quotas. They may use callings or species."
  }

  expect heading_at("tuning_fork", 1) == "The charter has 2 quotas, on callings."
}

fn kinds_used_by(ticket: Ticket) -> List<Text> {
  groups = deal(ticket).secret.quotas.map(quota => quota.group)
  var kinds = List<Text>()
  if groups.any(group => group.calling != :anything) { kinds.push("callings") }
  if groups.any(group => group.species is not none) { kinds.push("species") }
  if groups.any(group => group.hat is not none) { kinds.push("hats") }
  kinds
}

test "a club's heading is true of every one of its charters, and gives none of them away" {
  set_time_limit(240s)
  level = each(Level.all)
  heading = heading_at(level.name, 1)
  for number in [2, 7, 500, 999] { expect heading_at(level.name, number) == heading }

  uses = List.filled_by(999, at => kinds_used_by(Ticket { level, number: at + 1 }))
  (stated, _) = heading.cut_text(" may ")
  for kind in ["callings", "species", "hats"] {
    users = uses.count(kinds => kinds.has(kind))
    expect heading.contains(kind) == (users > 0)
    if stated.contains(kind) { expect users == uses.size }
  }
}
