import test_tabs { BrowserTab, css, open_tab }

// Returns the candidates whose pictures use a color.
fn painted_with(tab: BrowserTab, color: Str) -> Text {
  names = tab.texts(css(".candidate strong"))
  names.filter(name => tab.count(css("[data-name={name}] [fill='{color}']")) > 0).join(" ")
}

test "each picture has its character's coat, head, hat and prop" with test_tabs {
  tab = open_tab("/")
  (red_coat, fox_fur, fez_felt, flask_water) = ("#b8324b", "#ee8236", "#d22f2f", "#4fe0a0")
  expect painted_with(tab, red_coat) == "Hugo Winnie Cecil"
  expect painted_with(tab, fox_fur) == "Cecil Nico Omar Jasper"
  expect painted_with(tab, fez_felt) == "Winnie Olive Lottie Cyril"
  expect painted_with(tab, flask_water) == "Lena Hector Basil"
}
