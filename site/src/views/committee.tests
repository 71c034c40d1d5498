import test_tabs { css, open_tab }
import ../playing { draft, submit }

with test_tabs

const button = "Put it to the committee"

test "a draft that's too lax is shown a club that it shouldn't allow" {
  tab = open_tab("/")
  expect tab.is_disabled(button)
  draft(tab, 3, "scholars", ["scholars"])
  tab.double_click(button)
  expect tab.texts(css(".ruling p"))
    == ["Draft 1 was rejected. It let these 3 be members together, and the charter doesn’t."]
  expect tab.texts(css(".ruling li")) == ["Nico", "Omar", "Tess"]
  expect tab.is_disabled(button)
}

test "a draft that's too strict is shown a club that it should allow" {
  tab = open_tab("/")
  draft(tab, 3, "scholars", ["scholars"])
  submit(tab)
  draft(tab, 1, "poets", ["poets"])
  submit(tab)
  expect tab.texts(css(".ruling p")) == [
    "Draft 2 was rejected. The charter lets these 2 be members together, and that draft didn’t.",
  ]
  expect tab.texts(css(".ruling li")) == ["Nico", "Omar"] and tab.is_focused(css("#ruling"))
}

test "striking a quota and writing it again doesn't make a new draft" {
  tab = open_tab("/")
  draft(tab, 1, "sailors", ["sailors"])
  draft(tab, 1, "poets", ["poets"])
  submit(tab)
  tab.click("Strike out the quota on sailors")
  expect not tab.is_disabled(button)
  draft(tab, 1, "sailors", ["sailors"])
  expect tab.is_disabled(button)
}
