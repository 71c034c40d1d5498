import test_tabs { css, open_tab }
import ../playing { at_the_door, caption, members, nominate }

with test_tabs

test "a nominee who overflows nothing joins the end of the line" {
  tab = open_tab("/")
  expect members(tab) == "Lottie Winnie Hugo"
  nominate(tab, "Nico")
  expect members(tab) == "Lottie Winnie Hugo Nico" and at_the_door(tab) == ""
  expect caption(tab) == "Nico is in, and nobody has to leave."
  expect tab.texts(css(".head-count")) == ["4 members"]
}

test "a third poet puts out the senior poet, and not the senior scholar" {
  tab = open_tab("/")
  nominate(tab, "Lena Nico Omar Tess")
  expect members(tab) == "Lottie Winnie Hugo Lena Omar Tess" and at_the_door(tab) == "Nico"
  expect caption(tab).starts_with("Tess is in, and Nico is shown the door.")
  expect tab.texts(css(".head-count")) == ["6 members"]
  nominate(tab, "Basil")
  expect members(tab) == "Lottie Winnie Hugo Omar Tess Basil" and at_the_door(tab) == "Lena"
}

test "a member's card does nothing, until that member is expelled" {
  tab = open_tab("/")
  tab.double_click(css("[data-name=Nico]"))
  expect members(tab) == "Lottie Winnie Hugo Nico"
  expect tab.texts(css("[data-name=Nico] small")) == ["member"]
  nominate(tab, "Omar Tess")
  expect tab.texts(css("[data-name=Nico] small")) == ["poet"]
  nominate(tab, "Nico")
  expect members(tab) == "Lottie Winnie Hugo Tess Nico" and at_the_door(tab) == "Omar"
}

test "clearing the room leaves nobody, even at the door" {
  tab = open_tab("/")
  nominate(tab, "Nico Omar Tess")
  tab.click("Clear the room")
  expect members(tab) == "" and at_the_door(tab) == "" and tab.is_disabled("Clear the room")
  nominate(tab, "Hugo")
  expect tab.texts(css(".head-count")) == ["1 member"]
}
