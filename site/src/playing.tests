// Steps and questions that the page tests share. They play The Tuning Fork's first charter, which
// allows three scholars, of whom two may be poets.
//
//   Musicians  Hugo, Winnie, Cecil              The founders are Lottie, Winnie and Hugo.
//   Chemists   Lena, Hector, Basil
//   Poets      Nico, Omar, Tess, Wilf, Olive
//   Explorers  Lottie, Jasper, Cyril
import test_tabs { BoundingBox, BrowserTab, css, role }

pub fn nominate(tab: BrowserTab, names: Str) {
  for name in names.words() { tab.click(css("[data-name={name}]")) }
}

pub fn members(tab: BrowserTab) -> Text { tab.texts(css(".member .name")).join(" ") }

// Those whose cards say "member", in alphabetical order.
pub fn marked_members(tab: BrowserTab) -> List<Text> {
  tab.texts(css(".candidate")).filter_map(card => "{try card.strip_suffix(" member")}").sorted()
}

pub fn at_the_door(tab: BrowserTab) -> Text { tab.texts(css(".leaver .name")).join(" ") }

pub fn caption(tab: BrowserTab) -> Text { tab.texts(css(".caption p")).join(" ") }

pub fn says_unsaved(tab: BrowserTab) -> Bool { tab.has_text(role(:alert), "couldn't be saved") }

// Adds a quota on the group with these traits, and steps its limit to the one that's wanted.
pub fn draft(tab: BrowserTab, limit: Int, label: Str, traits: [Str]) {
  for name in traits { tab.click(css(".trait", text: name)) }
  tab.click("Add a quota on {if traits.is_empty() { "the whole club" } else { label }}")
  while not tab.is_disabled("Allow fewer {label}") { tab.click("Allow fewer {label}") }
  for _ in 1..limit { tab.click("Allow more {label}") }
}

pub fn submit(tab: BrowserTab) { tab.click("Put it to the committee") }

pub fn clauses(tab: BrowserTab) -> List<Text> { tab.texts(css(".wording")) }

pub fn seals(tab: BrowserTab) -> List<Text> { tab.texts(css(".awards h3")) }

// What each seal says about how the game went.
pub fn seal_notes(tab: BrowserTab) -> List<Text> { tab.texts(css(".awards li p")) }

// Each entry of the minutes, from the oldest.
pub fn record(tab: BrowserTab) -> List<Text> { tab.texts(css(".minutes > ol > li")).reversed() }

pub fn pick(tab: BrowserTab, nomination: Int) {
  tab.click(css(".entry .number", text: "{nomination}"))
}

pub fn carry_on_from(tab: BrowserTab, nomination: Int) {
  pick(tab, nomination)
  tab.click("Carry on from here")
}

// Returns the clue that a screen reader would announce.
pub fn ask(tab: BrowserTab) -> Text {
  tab.click("Ask the secretary")
  tab.texts(css("[role=alert] .clue")).join(" ")
}

pub fn give_up(tab: BrowserTab) {
  tab.click("Give up")
  tab.click("Reveal the charter")
}

// Writes a draft for The Star Chamber No. 2, which has four quotas of its seven.
pub fn draft_four_quotas(tab: BrowserTab) {
  draft(tab, 9, "members", [])
  draft(tab, 5, "foxes", ["foxes"])
  draft(tab, 3, "frogs", ["frogs"])
  draft(tab, 2, "fox explorers", ["foxes", "explorers"])
}

// Writes all seven, with some of the inner quotas before those that they're in.
pub fn draft_the_hardest_charter(tab: BrowserTab) {
  draft(tab, 1, "fox explorers in fezzes", ["foxes", "explorers", "fezzes"])
  draft(tab, 1, "frog explorers", ["frogs", "explorers"])
  draft_four_quotas(tab)
  draft(tab, 1, "frog musicians", ["frogs", "musicians"])
}

// The fox explorers in fezzes all happen to be climbers, so this comes to the same thing.
pub fn draft_another_wording(tab: BrowserTab) {
  draft_four_quotas(tab)
  draft(tab, 1, "fox climbers in fezzes", ["foxes", "climbers", "fezzes"])
  draft(tab, 1, "frog musicians", ["frogs", "musicians"])
  draft(tab, 1, "frog explorers", ["frogs", "explorers"])
}

// The gala's guests are the musician Ezra, the chemist Milo, eight poets such as Dora, Edgar and
// Enid, and the explorers Nell, Anton, Mabel and Edith.
pub fn find_the_charter(tab: BrowserTab) {
  draft(tab, 3, "scholars", ["scholars"])
  draft(tab, 2, "poets", ["poets"])
  submit(tab)
}

pub fn fill_the_gala(tab: BrowserTab) {
  nominate(tab, "Ezra Milo Dora Edgar Nell Anton Mabel Edith")
  tab.click("Close the doors")
}

pub fn encloses(outer: BoundingBox, inner: BoundingBox) -> Bool {
  outer.x <= inner.x
    and outer.y <= inner.y
    and inner.x + inner.width <= outer.x + outer.width
    and inner.y + inner.height <= outer.y + outer.height
}
