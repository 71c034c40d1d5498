// Several tabs share one save, in a storage that's sometimes full.
import test_tabs { BrowserTab, css, open_tab }
import ./playing { members, nominate, says_unsaved }

with test_tabs

fn nominate_while_full(tab: BrowserTab, names: Str) {
  tab.set_storage_full(true)
  nominate(tab, names)
  expect says_unsaved(tab)
  tab.set_storage_full(false)
}

test "the next move saves the unsaved ones too, and keeps another tab's game" {
  first = open_tab("/?club=tuning_fork&charter=1")
  second = open_tab("/?club=menagerie&charter=7")
  nominate_while_full(first, "Nico")
  second.click("Clear the room")
  nominate(first, "Omar")
  expect not says_unsaved(first)
  nominate(first, "Lena")
  first.reload()
  second.reload()
  expect members(first) == "Lottie Winnie Hugo Nico Omar Lena" and first.count(css(".entry")) == 3
  expect members(second) == ""
}

test "unsaved moves give way to those that another tab has saved in the same puzzle" {
  (first, second) = (open_tab("/"), open_tab("/"))
  nominate_while_full(first, "Nico")
  nominate(second, "Lena")
  nominate(first, "Omar")
  for _ in 0..2 {
    for tab in [first, second] {
      expect members(tab) == "Lottie Winnie Hugo Lena Omar" and tab.count(css(".entry")) == 2
      expect not says_unsaved(tab)
      tab.reload()
    }
  }
}
