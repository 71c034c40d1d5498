import test_tabs { BrowserTab, css, open_tab }
import ../playing { caption, fill_the_gala, find_the_charter, nominate }
import ../rules/game { Phase }

with test_tabs

fn lit_members(tab: BrowserTab) -> List<Text> { tab.texts(css(".member:not(.dimmed) .name")) }

test "a trait picks out those who have it, until it's pressed again" {
  tab = open_tab("/")
  nominate(tab, "Lena Nico")
  tab.click("scholars")
  expect lit_members(tab) == ["Lena", "Nico"]
  tab.click("chemists")
  expect lit_members(tab) == ["Lena"]
  expect tab.texts(css(".candidate:not(.dimmed) strong")) == ["Lena", "Hector", "Basil"]
  tab.click("chemists")
  expect lit_members(tab).size == 5
}

test "the most at once counts the founders, and never a leaver" {
  tab = open_tab("/")
  nominate(tab, "Nico Omar Tess")
  tab.click("Clear the room")
  nominate(tab, "Wilf")
  tab.click("poets")
  expect tab.texts(css(".sightings")) == ["1 poet in the room. Most ever at once: 2."]
  tab.click("musicians")
  expect tab.texts(css(".sightings")) == ["0 musicians in the room. Most ever at once: 2."]
}

test "an expulsion says what the two have in common, of the traits that matter here" {
  tab = open_tab("/")
  nominate(tab, "Tess Omar Wilf")  // Tess and Wilf are both owls in top hats, too.
  expect caption(tab) == "Wilf is in, and Tess is shown the door. Both are poets."
  nominate(tab, "Lena Basil")
  expect caption(tab) == "Basil is in, and Omar is shown the door. Both are scholars."
  tab.click(css(".caption .link"))
  expect lit_members(tab) == ["Wilf", "Lena", "Basil"]
  tab.click("Show all")
  expect tab.count(css(".dimmed")) == 0
}

test "a species or a hat can be dropped from a group, and the other traits stay" {
  tab = open_tab("/?club=hatstand&charter=1")
  for name in ["poets", "owls", "fezzes", "owls"] { tab.click(css(".trait", text: name)) }
  expect tab.texts(css(".add")) == ["Add a quota on poets in fezzes"]
  for name in ["foxes", "fezzes"] { tab.click(css(".trait", text: name)) }
  expect tab.texts(css(".add")) == ["Add a quota on fox poets"]
}

test "at the gala, the guests who were dimmed from the caption can be shown again" {
  tab = open_tab("/")
  find_the_charter(tab)
  nominate(tab, "Dora Edgar Enid")
  tab.click(css(".caption .link"))
  nominate(tab, "Ezra")
  expect lit_members(tab) == ["Edgar", "Enid"]
  tab.click("Show all")
  expect tab.count(css(".dimmed")) == 0
}

fn offers_a_way_back(tab: BrowserTab) -> Bool {
  tab.count(css(".dimmed")) == 0 or tab.count(css("button", text: "Show all")) == 1
}

test "in every phase, whatever dims somebody can be undone" {
  set_time_limit(120s)
  phase = each(Phase.all)
  tab = open_tab("/")
  if phase != :inquiry { find_the_charter(tab) }
  if phase == :finished { fill_the_gala(tab) }
  always(() => offers_a_way_back(tab), () => tab.run_random_steps(60))
}
