import test_tabs { BrowserTab, TabStorageArea, css, open_tab, wait }
import ../playing { members, nominate, says_unsaved }
import ../rules/level { Level }
import ../saving { replace_save }

with test_tabs

const broken_link = "/?club=hatstand&charter=1000"
const link_warning = "That link doesn’t name a charter, so this is The Tuning Fork, No. 1."
const one_lost = "1 saved game couldn’t be read, and will be dropped at your next move."
const all_lost = "Your saved games couldn’t be read, and will be dropped at your next move."

const whole_game = `{"ticket":{"level":"tuning_fork","number":1},"moves":[{"nominate":"Nico"}]}`
const damaged_game = `{"ticket":{"level":"hatstand","number":1000},"moves":["clear_room"]}`

fn save_of(games: [Str]) -> Text { `{"records":[` + games.join(",") + "]}" }

fn open_with(save: Str, address: Str = "/", area: TabStorageArea = :unsent) -> BrowserTab {
  tab = open_tab(address)
  replace_save(tab, save, area: area)
  tab.reload()
  tab
}

// Finds only those that a screen reader would announce.
fn warnings(tab: BrowserTab) -> List<Text> { tab.texts(css("[aria-live] .toast > span")).sorted() }

test "a link that names no puzzle says which one opened, until a move is made" {
  tab = open_tab("/?club=menagerie&charter=7")
  tab.click("Clear the room")
  for query in [
    "club=hatstand&charter=1000", "club=hatstand&charter=12.", "club=hatstand", "charter=3",
  ] {
    tab.visit("/?{query}")
    expect tab.is_visible("The Menagerie · Charter No. 7") and members(tab) == ""
    expect warnings(tab) == ["That link doesn’t name a charter, so this is The Menagerie, No. 7."]
  }

  nominate(tab, "Ivor")
  expect members(tab) == "Ivor" and warnings(tab) == []
}

test "the plain address and a whole link get no warning, whatever else is in them" {
  for address in ["/", "/?utm=1", "/?clubs=1#charter=x"] {
    expect warnings(open_tab(address)) == []
  }

  tab = open_tab("/?club=hatstand&charter=12&utm=1")
  expect members(tab) == "Amara Ada Edgar" and warnings(tab) == []
}

test "a link is reported just when its club or its number is wrong or missing" {
  set_time_limit(120s)
  clubs = Level.all.map(level => "club={level.name}")
  numbers: List<Text> = ["charter=1", "charter=999"]
  wrong_numbers: List<Text> = [
    "", "charter", "charter=0", "charter=-1", "charter=99999999999999999999",
  ]
  club = each(clubs + ["", "club", "club=", "club=zoo", "club=Hatstand", "club=%E0%A4%A"])
  tab = open_tab("/")
  for number in numbers + wrong_numbers {
    tab.visit("/?{club}&{number}")
    is_readable = (clubs.has(club) and numbers.has(number)) or (club == "" and number == "")
    expect warnings(tab) == if is_readable { [] } else { [link_warning] }
  }
}

test "the link's warning stays until it's dismissed" {
  tab = open_tab(broken_link)
  nominate(tab, "Hugo")  // He's a member already, so this isn't a move.
  tab.click("poets")
  nominate(open_tab("/"), "Nico")
  wait(1h)
  expect warnings(tab) == [link_warning]
  tab.click(each("OK", "Dismiss"))
  expect warnings(tab) == []
}

test "the link's warning goes when another puzzle opens, and comes back with the link" {
  tab = open_tab(broken_link)
  tab.click("Clubs")
  tab.click("Begin No. 2")
  expect warnings(tab) == []
  tab.back()
  expect warnings(tab) == [link_warning]
}

test "a game that can't be read is reported, until a move drops it" {
  area = each(TabStorageArea.unsent, TabStorageArea.local)
  tab = open_with(save_of([whole_game, damaged_game]), area: area)
  expect members(tab) == "Lottie Winnie Hugo Nico" and warnings(tab) == [one_lost]
  nominate(tab, "Omar")
  expect warnings(tab) == []
  tab.reload()
  expect members(tab) == "Lottie Winnie Hugo Nico Omar" and warnings(tab) == []
}

test "games that can't be read are counted" {
  tab = open_with(save_of([damaged_game, whole_game, "null"]))
  expect warnings(tab) == ["2 saved games couldn’t be read, and will be dropped at your next move."]
}

test "a save that can't be split into games is reported" {
  tab = open_with("rubbish", area: each(TabStorageArea.unsent, TabStorageArea.local))
  expect members(tab) == "Lottie Winnie Hugo" and warnings(tab) == [all_lost]
  nominate(tab, "Nico")
  tab.reload()
  expect members(tab) == "Lottie Winnie Hugo Nico" and warnings(tab) == []
}

test "a saved move that's skipped gets no warning" {
  tab = open_with(save_of([whole_game.replace("Nico", "Nobody")]))
  expect members(tab) == "Lottie Winnie Hugo" and warnings(tab) == []
}

test "both warnings show together, and only the link's goes with the puzzle" {
  tab = open_with("rubbish", address: broken_link)
  wait(1h)
  expect warnings(tab) == [link_warning, all_lost]
  tab.click("Clubs")
  tab.click("Begin No. 2")
  expect warnings(tab) == [all_lost]
}

test "a move ends both warnings, even if it can't be saved" {
  tab = open_with("rubbish", address: broken_link)
  tab.set_storage_full(true)
  nominate(tab, "Nico")
  expect warnings(tab) == [] and says_unsaved(tab)
}

test "damage that comes while the page is open is reported, and each loss just once" {
  tab = open_tab("/")
  nominate(tab, "Nico")
  replace_save(tab, save_of([damaged_game]))
  expect warnings(tab) == [one_lost]
  tab.click("Dismiss")
  replace_save(tab, save_of([damaged_game, whole_game]))
  expect warnings(tab) == []
  replace_save(tab, save_of([whole_game, "null"]))
  expect warnings(tab) == [one_lost]
  nominate(tab, "Omar")
  replace_save(tab, save_of([whole_game, "null"]))
  expect warnings(tab) == [one_lost]
}

test "the save's warning goes once another tab's move has dropped the game" {
  (first, second) = (open_with(save_of([damaged_game])), open_tab("/"))
  expect warnings(first) == [one_lost] and warnings(second) == [one_lost]
  nominate(second, "Nico")
  expect warnings(first) == []
}

test "the warnings hide no card or control of the draft from someone at the keyboard" {
  set_time_limit(240s)
  (width, height) = each((360, 640), (900, 700), (1100, 700), (1366, 768))
  tab = open_with("rubbish", address: broken_link)
  tab.resize(width, height)
  tab.focus(css(".candidate:first-child"))
  while not tab.is_focused(css(".add")) {
    tab.press("tab")
    expect not tab.bounding_box(css(":focus")).overlaps(tab.bounding_box(css(".toasts")))
  }

  expect warnings(tab) == [link_warning, all_lost]
  tab.press("enter")
  expect warnings(tab) == []
}
