import random
import test_tabs { BrowserTab, css, open_tab }
import ../playing { marked_members, members, nominate, pick }
import ../rules/game { Game, Move, replay }
import ../rules/level { Ticket }
import ../rules/puzzle { deal }
import ../rules/samples { names_of }
import ../saving { play_elsewhere, saved_progress }

with test_tabs

const ticket = Ticket { level: :tuning_fork, number: 1 }

fn saved_game(tab: BrowserTab) -> Game {
  replay(deal(ticket), saved_progress(tab).moves_in(ticket))
}

fn expect_picking_to_go_by_the_room_on_show(tab: BrowserTab, name: Str) {
  (on_show, before) = (members(tab), saved_game(tab))
  is_the_present =
    not tab.is_visible("Back to the present") and on_show == names_of(before.club.members)
  nominate(tab, name)
  added = saved_game(tab).minutes[before.minutes.size..]
    .map(minute => (names_of(minute.before), minute.nominee.name))

  if is_the_present and not on_show.words().list().has(name) {
    expect added == [(on_show, "{name}")]
  } else {
    expect added == []
  }
}

test "a nomination is made just when the present room is on show, and the cards are of that room" {
  set_time_limit(240s)
  var rng = random.new(each(0..6))
  tab = open_tab("/")
  candidates = deal(ticket).candidates
  for _ in 0..60 {
    name = candidates[rng.below(candidates.size)].name
    nominations = tab.count(css(".entry"))
    match rng.below(10) {
      0 if nominations > 0 => pick(tab, 1 + rng.below(nominations))
      1 | 2 if tab.is_visible("Back to the present") =>
        tab.click(["Back to the present", "Carry on from here"][rng.below(2)])
      3 => play_elsewhere(tab, ticket, :nominate(name), is_heard: rng.below(2) == 0)
      4 => play_elsewhere(
        tab,
        ticket,
        [Move.clear_room, Move.ask][rng.below(2)],
        is_heard: rng.below(2) == 0,
      )
      else => expect_picking_to_go_by_the_room_on_show(tab, name)
    }

    expect marked_members(tab).join(" ") == members(tab).words().list().sorted().join(" ")
  }
}

test "a pick that comes just after another tab's move shows that move, and is no nomination" {
  tab = open_tab("/")
  nominate(tab, "Nico")
  play_elsewhere(tab, ticket, :nominate("Omar"), is_heard: false)
  nominate(tab, "Tess")
  expect members(tab) == "Lottie Winnie Hugo Nico Omar" and tab.is_visible("2 nominations, par 18")
}
