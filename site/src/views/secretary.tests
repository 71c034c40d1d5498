import test_tabs { css, open_tab }
import ../playing { find_the_charter, record }

with test_tabs

test "a saved clue is in the minutes, and is counted there and in the seals" {
  moves = `[{"nominate":"Cecil"},"ask"]`
  tab = open_tab("/")
  tab.store(
    :unsent,
    "secret-quotas",
    `{"records":[{"ticket":{"level":"tuning_fork","number":1},"moves":` + moves + "}]}",
  )

  expect record(tab) == ["1 Cecil in nobody out", "The charter has a quota on scholars."]
  expect tab.is_visible("1 nomination and 1 clue make 6, par 18")
  find_the_charter(tab)
  expect tab.texts(css(".awards h3")) == ["Thrift", "Insight, lost", "Tact"]
  expect tab.texts(css(".awards li p"))[..2]
    == ["1 nomination and 1 clue make 6, par 18.", "1 clue given, and 0 drafts rejected."]
}
