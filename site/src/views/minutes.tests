import test_tabs { BrowserTab, css, open_tab }
import ../playing {
  at_the_door, caption, draft, marked_members, members, nominate, pick, record, submit,
}
import ../saving { erase_save, replace_save }

with test_tabs

test "the minutes list each nomination, newest first" {
  tab = open_tab("/")
  expect tab.is_visible("0 nominations, par 18") and tab.count(css(".entry")) == 0
  nominate(tab, "Nico Omar Tess Tess")
  tab.click("Clear the room")
  nominate(tab, "Hugo")
  expect tab.is_visible("4 nominations, par 18")
  expect tab.texts(css(".minutes li")) == [
    "4 Hugo in nobody out The room was cleared",
    "3 Tess in Nico out Your draft would expel nobody.",
    "2 Omar in nobody out",
    "1 Nico in nobody out",
  ]
}

test "an earlier nomination can be seen again, which changes nothing" {
  tab = open_tab("/")
  nominate(tab, "Nico Omar Tess Cecil")
  pick(tab, 3)
  expect members(tab) == "Lottie Winnie Hugo Omar Tess" and at_the_door(tab) == "Nico"
  expect caption(tab).starts_with("Nomination 3: Tess is in")
  expect tab.texts(css(".head-count")) == ["5 members"]
  tab.double_click("Back to the present")
  expect members(tab) == "Lottie Winnie Hugo Omar Tess Cecil" and at_the_door(tab) == ""
}

const how_to_nominate = "Carry on or go back to nominate."

test "while looking back, the cards are of that room, and picking one does nothing" {
  tab = open_tab("/")
  nominate(tab, "Nico Omar Tess")
  pick(tab, 1)
  expect marked_members(tab) == ["Hugo", "Lottie", "Nico", "Winnie"]
  expect tab.texts(css(".candidates .heading p")) == [how_to_nominate]
  expect tab.count(css(".candidate[aria-disabled=true]")) == 14
  nominate(tab, "Wilf")
  for key in ["enter", "space"] { tab.press_in(css("[data-name=Wilf]"), key) }
  expect caption(tab).starts_with("Nomination 1: ") and members(tab) == "Lottie Winnie Hugo Nico"
  expect tab.is_visible("3 nominations, par 18")
  tab.click("Carry on from here")
  nominate(tab, "Wilf")
  expect members(tab) == "Lottie Winnie Hugo Nico Wilf" and at_the_door(tab) == ""
}

test "nobody can be nominated while the latest nomination is on show, either" {
  tab = open_tab("/")
  nominate(tab, "Nico Omar Tess")
  pick(tab, 3)
  nominate(tab, "Wilf")
  expect caption(tab).starts_with("Nomination 3: ") and tab.is_visible("3 nominations, par 18")
  expect tab.texts(css(".candidates .heading p")) == [how_to_nominate]
  tab.click("Back to the present")
  expect tab.texts(css(".candidates .heading p")) == ["14 in all. Pick one to nominate."]
  expect tab.count(css(".candidate[aria-disabled=true]")) == 5
  nominate(tab, "Wilf")
  expect at_the_door(tab) == "Omar" and record(tab)[3].starts_with("4 Wilf in Omar out")
}

test "the minutes say where the draft disagrees with them" {
  tab = open_tab("/")
  nominate(tab, "Lena Nico Omar Tess")
  draft(tab, 3, "scholars", ["scholars"])
  expect tab.texts(css(".mismatch")) == ["Your draft would expel Lena."]
  expect tab.is_visible("Your draft explains 3 of 4 nominations.")
  draft(tab, 1, "poets", ["poets"])
  expect tab.texts(css(".mismatch"))
    == ["The room had more than your 1 poet.", "Your draft would expel Nico."]
  expect tab.is_visible("Your draft explains 2 of 4 nominations.") and tab.count(css(".fits")) == 2
  tab.click("Allow more poets")
  expect tab.count(css(".mismatch")) == 0
    and tab.is_visible("Your draft explains 4 of 4 nominations.")
}

test "while looking back, the counts and the cards are of that moment" {
  tab = open_tab("/")
  nominate(tab, "Nico Omar")
  draft(tab, 2, "poets", ["poets"])
  tab.click(css(".wording"))
  pick(tab, 1)
  expect tab.texts(css(".count")) == ["1 of 2"]
  expect tab.texts(css(".sightings")) == ["1 poet in the room. Most ever at once: 2."]
  expect tab.texts(css("[data-name=Omar] small")) == ["poet"]
}

test "pressing the minute that's on show goes back to the present" {
  tab = open_tab("/")
  nominate(tab, "Nico Omar")
  pick(tab, 1)
  expect members(tab) == "Lottie Winnie Hugo Nico"
  pick(tab, 1)
  expect members(tab) == "Lottie Winnie Hugo Nico Omar"
}

test "a minute that's gone from the save is no longer named in the caption" {
  tab = open_tab("/")
  nominate(tab, "Nico Omar")
  pick(tab, 2)
  erase_save(tab)
  expect caption(tab).starts_with("This club will admit anybody")
}

const first_objection = "Draft 1 was rejected. It let these 3 be members together, and the charter doesn’t. Nico Omar Tess"
const second_objection = "Draft 2 was rejected. The charter lets these 3 be members together, and that draft didn’t. Lena Hector Basil"

fn expect_marks(tab: BrowserTab, first: Str, second: Str, answered: Int) {
  expect record(tab) == [
    "1 Cecil in nobody out",
    first_objection + first,
    "2 Jasper in nobody out",
    second_objection + second + " Bring them in",
  ]

  expect tab.count(css(".fails")) == 2 - answered and tab.count(css(".fits")) == 2 + answered
  expect tab.texts(css(".evidence"))
    == ["Your draft explains 2 of 2 nominations, and answers {answered} of 2 objections."]
  expect tab.count(css(".evidence.complete")) == if answered == 2 { 1 } else { 0 }
}

fn expect_marks_to_follow_the_draft(tab: BrowserTab) {
  expect_marks(tab, "", " Your draft wouldn’t let them.", answered: 1)
  tab.click("Allow more scholars")
  expect_marks(tab, " Your draft would let them.", "", answered: 1)
  draft(tab, 2, "poets", ["poets"])
  expect_marks(tab, "", "", answered: 2)
}

test "objections stay among the nominations, and are marked while the draft is wrong about them" {
  tab = open_tab("/")
  nominate(tab, "Cecil")
  draft(tab, 3, "scholars", ["scholars"])
  submit(tab)
  nominate(tab, "Jasper")
  tab.click("Allow fewer scholars")
  submit(tab)
  expect_marks_to_follow_the_draft(tab)
}

test "a game that was saved before objections were kept shows them too" {
  pieces = [
    `{"records":[{"ticket":{"level":"tuning_fork","number":1},"moves":[{"nominate":"Cecil"},`,
    `{"write":{"group":{"calling":{"circle":"scholar"}},"limit":3}},"submit",`,
    `{"nominate":"Jasper"},`,
    `{"write":{"group":{"calling":{"circle":"scholar"}},"limit":2}},"submit"]}]}`,
  ]

  tab = open_tab("/")
  replace_save(tab, pieces.join(""))
  tab.reload()
  expect_marks_to_follow_the_draft(tab)
}

test "the draft's tally leaves out a half that has nothing to count" {
  tab = open_tab("/")
  draft(tab, 3, "scholars", ["scholars"])
  expect tab.count(css(".evidence")) == 0
  submit(tab)
  expect tab.texts(css(".evidence")) == ["Your draft answers 0 of 1 objection."]
}

test "a nomination that follows an objection shows its own room again" {
  tab = open_tab("/")
  draft(tab, 3, "scholars", ["scholars"])
  submit(tab)
  nominate(tab, "Nico Omar")
  pick(tab, 1)
  expect members(tab) == "Lottie Winnie Hugo Nico" and caption(tab).starts_with("Nomination 1: ")
}

// The people in each objection, from the oldest.
fn objections(tab: BrowserTab) -> List<Text> {
  List.filled_by(tab.count(css(".minutes .objection")), at => {
    tab.texts(css("#objection-{at} li")).join(" ")
  })
}

// The numbers of the drafts whose objections have this beside them.
fn drafts_with(tab: BrowserTab, selector: Str) -> List<Int> {
  numbers = List.filled_by(tab.count(css(".minutes .objection")), at => at + 1)
  numbers.filter(number => tab.count(css("#objection-{number - 1} ~ {selector}")) == 1)
}

test "each of many objections is marked by itself, even if another has the same people" {
  tab = open_tab("/")
  for limit in [3, 2, 1, 4, 5] {
    if limit != 3 { tab.click("Strike out the quota on scholars") }
    draft(tab, limit, "scholars", ["scholars"])
    submit(tab)
  }

  poets = "Nico Omar Tess"
  expect objections(tab) == [poets, "Lena Hector Basil", "Lena Hector", poets, poets]
  expect drafts_with(tab, ".fails") == [1, 4, 5] and drafts_with(tab, "button") == [2, 3]
  expect tab.texts(css(".evidence")) == ["Your draft answers 2 of 5 objections."]
  draft(tab, 2, "poets", ["poets"])
  expect drafts_with(tab, ".fails") == []
  submit(tab)
  expect objections(tab)[5..] == ["Lena Hector Basil Nico"] and drafts_with(tab, ".fails") == [6]
}
