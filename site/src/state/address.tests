import test_tabs { css, open_tab }
import ../playing { members, nominate }
import ../rules/puzzle { deal }
import ../rules/samples { names_of }

with test_tabs

test "an address names a puzzle, and one that makes no sense is ignored" {
  tab = open_tab("/?club=hatstand&charter=999")
  expect tab.is_visible("The Hatstand · Charter No. 999") and tab.count(css(".candidate")) == 21
  expect tab.is_visible("21 in all. Pick one to nominate.")
  for query in ["club=hatstand&charter=1000", "club=hatstand&charter=x", "club=zoo&charter=1"] {
    tab.visit("/?{query}")
    expect tab.is_visible("The Tuning Fork · Charter No. 1")
  }
}

test "a tab stays with its own puzzle, and a new one resumes the last that was played" {
  (first, second) = (open_tab("/"), open_tab("/?club=menagerie&charter=7"))
  nominate(first, "Nico")
  second.click("Clear the room")
  expect members(first) == "Lottie Winnie Hugo Nico"
  expect open_tab("/").is_visible("The Menagerie · Charter No. 7")
}

// The pinned deals are worked out by native code, and the page's by JavaScript.
test "a link deals the puzzle that's pinned for it" {
  for level in Level.all {
    for number in [1, 500, 999] {
      dealt = deal(Ticket { level, number })
      tab = open_tab("/?club={level.name}&charter={number}")
      expect members(tab) == names_of(dealt.founders)
      expect tab.texts(css(".candidate strong")) == dealt.candidates.map(who => who.name)
    }
  }
}
