// Several tabs share one save, in a storage that's sometimes full.
import random
import test_tabs { BrowserTab, css, open_tab }
import ./playing { members, nominate, says_unsaved }
import ./rules/character { Character }
import ./rules/game { Move, replay }
import ./rules/level { Ticket }
import ./rules/puzzle { deal }
import ./rules/samples { names_of }
import ./saving { erase_save, play_elsewhere, saved_progress }

with test_tabs

fn nominate_while_full(tab: BrowserTab, names: Str) {
  tab.set_storage_full(true)
  nominate(tab, names)
  expect says_unsaved(tab)
  tab.set_storage_full(false)
}

test "the next move saves the unsaved ones too, and keeps another tab's game" {
  first = open_tab("/?club=tuning_fork&charter=1")
  second = open_tab("/?club=menagerie&charter=7")
  nominate_while_full(first, "Nico")
  second.click("Clear the room")
  nominate(first, "Omar")
  expect not says_unsaved(first)
  nominate(first, "Lena")
  first.reload()
  second.reload()
  expect members(first) == "Lottie Winnie Hugo Nico Omar Lena" and first.count(css(".entry")) == 3
  expect members(second) == ""
}

test "unsaved moves give way to those that another tab has saved in the same puzzle" {
  (first, second) = (open_tab("/"), open_tab("/"))
  nominate_while_full(first, "Nico")
  nominate(second, "Lena")
  nominate(first, "Omar")
  for _ in 0..2 {
    for tab in [first, second] {
      expect members(tab) == "Lottie Winnie Hugo Lena Omar" and tab.count(css(".entry")) == 2
      expect not says_unsaved(tab)
      tab.reload()
    }
  }
}

test "a move keeps what another tab has saved, even before this one has heard of it" {
  tab = open_tab("/")
  if each(false, true) { nominate_while_full(tab, "Nico") } else { nominate(tab, "Nico") }
  play_elsewhere(tab, Ticket { level: :menagerie, number: 7 }, :clear_room, is_heard: false)
  nominate(tab, "Omar")
  tab.reload()
  expect members(tab) == "Lottie Winnie Hugo Nico Omar"
  expect members(open_tab("/?club=menagerie&charter=7")) == ""
}

test "a move in one puzzle saves the unsaved moves in another, and is the last played" {
  tab = open_tab("/")
  nominate_while_full(tab, "Nico")
  tab.click("Clubs")
  tab.click(css("[data-club=menagerie] a"))
  tab.click("Clear the room")
  expect open_tab("/").is_visible("The Menagerie · Charter No. 1")
  expect members(open_tab("/?club=tuning_fork&charter=1")) == "Lottie Winnie Hugo Nico"
}

test "if room is made by erasing the save, a game with unsaved moves is saved whole" {
  tab = open_tab("/")
  nominate(tab, "Nico")
  nominate_while_full(tab, "Omar")
  erase_save(tab)
  nominate(tab, "Lena")
  tab.reload()
  expect members(tab) == "Lottie Winnie Hugo Nico Omar Lena"
}

test "moves that gave way don't come back when the save is erased" {
  (first, second) = (open_tab("/"), open_tab("/"))
  nominate_while_full(first, "Nico")
  nominate(second, "Lena")
  erase_save(first)
  expect members(first) == "Lottie Winnie Hugo"
}

const tickets = [
  Ticket { level: :tuning_fork, number: 1 },
  Ticket { level: :tuning_fork, number: 2 },
]

// A plain model. Each list of games has the moves in each of `tickets`, and a tab's are none unless
// it has some that aren't saved.
data TabModel {
  showing: Int = 1,
  unsaved: List<List<Move>?> = [none, none],
  has_notice: Bool = false,
}

data Model {
  tabs: List<TabModel> = [TabModel {}, TabModel {}, TabModel {}],
  saved: List<List<Move>> = [[], []],
  is_full: Bool = false,
}

fn Model.moves_shown(self, at: Int) -> List<Move> {
  showing = @tabs[at].showing
  @tabs[at].unsaved[showing] else @saved[showing]
}

fn Model.play(edit self, at: Int, move: Move) {
  @tabs[at].unsaved[@tabs[at].showing] = @moves_shown(at) + [move]
  @tabs[at].has_notice = @is_full
  if @is_full { return }
  for puzzle in 0..tickets.size {
    @saved[puzzle] = @tabs[at].unsaved[puzzle] else continue
    for edit tab in @tabs { tab.unsaved[puzzle] = none }
  }
}

fn members_after(ticket: Ticket, moves: [Move]) -> List<Character> {
  replay(deal(ticket), moves).club.members
}

fn expect_as_in(model: Model, tabs: [BrowserTab]) {
  progress = saved_progress(tabs[0])
  expect tickets.map(ticket => progress.moves_in(ticket)) == model.saved
  for at, tab in tabs {
    moves = model.moves_shown(at)
    expect members(tab) == names_of(members_after(tickets[model.tabs[at].showing], moves))
    expect tab.count(css(".entry")) == moves.size
    expect says_unsaved(tab) == model.tabs[at].has_notice
  }
}

type Step = move | switch_puzzle | fill_or_make_room | reload | erase

const steps: List<Step> = List.filled(10, Step.move)
  + List.filled(4, Step.switch_puzzle)
  + List.filled(4, Step.fill_or_make_room)
  + [Step.reload, Step.erase]

test "a move is saved whenever there's room, and never undoes another tab's" {
  set_time_limit(240s)
  var model = Model {}, rng = random.new(each(0..8))
  tabs = model.tabs.map(_ => open_tab("/?club=tuning_fork&charter=1"))
  for tab in tabs {
    tab.click("Clubs")
    tab.click("Begin No. 2")
  }

  for _ in 0..40 {
    at = rng.below(tabs.size)
    (tab, showing) = (tabs[at], model.tabs[at].showing)
    match steps[rng.below(steps.size)] {
      :move => {
        // With few names to choose from, two tabs often make the same move.
        inside = members_after(tickets[showing], model.moves_shown(at))
        outside = deal(tickets[showing]).candidates.filter(who => not inside.has(who))
        name = outside[rng.below(2)].name
        nominate(tab, name)
        model.play(at, :nominate(name))
      }
      :switch_puzzle => {
        if showing == 1 { tab.back() } else { tab.forward() }
        model.tabs[at].showing = 1 - showing
      }
      :fill_or_make_room => {
        model.is_full = not model.is_full
        tab.set_storage_full(model.is_full)
      }
      :reload => {
        tab.reload()
        model.tabs[at] = TabModel { showing }
      }
      :erase => {
        for each_tab in tabs { erase_save(each_tab) }
        model.saved = [[], []]
      }
    }

    expect_as_in(model, tabs)
  }
}
