import test_tabs { css, open_tab }
import ../rules/samples { five_musicians_two_brass }

test "the example is what the rules would do" {
  expect example.mismatch(five_musicians_two_brass()) is none
}

test "help opens and closes" with test_tabs {
  tab = open_tab("/")
  tab.click("How to play")
  expect tab.texts(css("dialog .leaver .name")) == ["Otto"]
  tab.press("escape")
  expect tab.count(css("dialog")) == 0
}

test "help explains clues, the record of objections and giving up" with test_tabs {
  tab = open_tab("/")
  tab.click("How to play")
  for words in [
    "If you’re stuck, ask the secretary. She",
    "Any clue loses Insight, and each counts as 5 nominations against par.",
    "The minutes keep each objection",
    "Or give up, to see the charter",
  ] {
    expect tab.has_text(css("dialog"), words)
  }
}

test "help mentions both ways to set the room" with test_tabs {
  tab = open_tab("/")
  tab.click("How to play")
  expect tab.has_text(css("dialog"), "choose Carry on from here to get its members back")
  expect tab.has_text(css("dialog"), "choose Bring them in on an objection")
}
