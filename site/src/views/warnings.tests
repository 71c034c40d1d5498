import test_tabs { BrowserTab, css, open_tab, wait }
import ../playing { members, nominate }
import ../rules/level { Level }

with test_tabs

const broken_link = "/?club=hatstand&charter=1000"
const link_warning = "That link doesn’t name a charter, so this is The Tuning Fork, No. 1."

// Finds only those that a screen reader would announce.
fn warnings(tab: BrowserTab) -> List<Text> { tab.texts(css("[aria-live] .toast > span")).sorted() }

test "a link that names no puzzle says which one opened, until a move is made" {
  tab = open_tab("/?club=menagerie&charter=7")
  tab.click("Clear the room")
  for query in [
    "club=hatstand&charter=1000", "club=hatstand&charter=12.", "club=hatstand", "charter=3",
  ] {
    tab.visit("/?{query}")
    expect tab.is_visible("The Menagerie · Charter No. 7") and members(tab) == ""
    expect warnings(tab) == ["That link doesn’t name a charter, so this is The Menagerie, No. 7."]
  }

  nominate(tab, "Ivor")
  expect members(tab) == "Ivor" and warnings(tab) == []
}

test "the plain address and a whole link get no warning, whatever else is in them" {
  for address in ["/", "/?utm=1", "/?clubs=1#charter=x"] {
    expect warnings(open_tab(address)) == []
  }

  tab = open_tab("/?club=hatstand&charter=12&utm=1")
  expect members(tab) == "Amara Ada Edgar" and warnings(tab) == []
}

test "a link is reported just when its club or its number is wrong or missing" {
  clubs = Level.all.map(level => "club={level.name}")
  numbers: List<Text> = ["charter=1", "charter=999"]
  wrong_numbers: List<Text> = [
    "", "charter", "charter=0", "charter=-1", "charter=99999999999999999999",
  ]
  club = each(clubs + ["", "club", "club=", "club=zoo", "club=Hatstand", "club=%E0%A4%A"])
  tab = open_tab("/")
  for number in numbers + wrong_numbers {
    tab.visit("/?{club}&{number}")
    is_readable = (clubs.has(club) and numbers.has(number)) or (club == "" and number == "")
    expect warnings(tab) == if is_readable { [] } else { [link_warning] }
  }
}

test "the link's warning stays until it's dismissed" {
  tab = open_tab(broken_link)
  nominate(tab, "Hugo")  // He's a member already, so this isn't a move.
  tab.click("poets")
  nominate(open_tab("/"), "Nico")
  wait(1h)
  expect warnings(tab) == [link_warning]
  tab.click(each("OK", "Dismiss"))
  expect warnings(tab) == []
}

test "the link's warning goes when another puzzle opens, and comes back with the link" {
  tab = open_tab(broken_link)
  tab.click("Clubs")
  tab.click("Begin No. 2")
  expect warnings(tab) == []
  tab.back()
  expect warnings(tab) == [link_warning]
}
