import random { Rng }
import ./game { Game }
import ./level { Level, Ticket }
import ./objection { objection_to }
import ./puzzle { deal }
import ./samples { charter_of, every_group, one_of_each }

// All that she says to a player who never changes the draft.
fn all_clues(take game: Game) -> List<Text> {
  while game.play(:ask) {}
  game.clues.map(clue => clue.wording())
}

// The model goes by the kinds of character that a group has, and compares names as lists of words.
fn breadth(group: Group) -> Int { group.head_count(one_of_each()) }

fn model_depth(group: Group, secret: Charter) -> Int {
  kinds = one_of_each().filter(who => group.includes(who))
  secret.quotas.count(other => other.group != group and other.group.head_count(kinds) == kinds.size)
}

fn words_of(group: Group) -> List<Text> { group.label().words().list().map(word => "{word}") }

fn model_subject(group: Group) -> Text {
  if breadth(group) == 54 { "the whole club" } else { group.label() }
}

// The expulsions' quotas are dealt with in the order of the minutes, and then all the others.
fn model_clues(game: Game) -> List<Text> {
  (secret, draft) = (game.puzzle.secret, game.draft)
  if objection_to(draft, secret, game.puzzle.candidates) is none { return [] }

  var queue = List<Quota>(), said = List<Text>()
  for minute in game.minutes {
    if minute.leaver is none or minute.mismatch(draft) is none { continue }
    overfull =
      secret.quotas.filter(quota => quota.group.head_count(minute.everyone()) > quota.limit)
    queue.push(overfull.min_by(quota => breadth(quota.group)) else panic("somebody left"))
  }

  queue += secret.quotas.sorted_by(it => (model_depth(it.group, secret), words_of(it.group)))
  for at, quota in queue {
    if queue[..at].has(quota) or draft.quotas.has(quota) { continue }
    if draft.quotas.all(other => other.group != quota.group) {
      said.push("The charter has a quota on {model_subject(quota.group)}.")
    }

    said.push("The charter allows at most {quota.group.counted(quota.limit)}.")
  }

  for quota in draft.quotas.sorted_by(it => words_of(it.group)) {
    if secret.quotas.all(other => other.group != quota.group) {
      said.push("The charter has no quota on {model_subject(quota.group)}.")
    }
  }

  said
}

// A quota of the charter, one with the wrong limit, or any at all.
fn guess(edit rng: Rng, secret: Charter) -> Quota {
  (right, groups) = (secret.quotas[rng.below(secret.quotas.size)], every_group())
  match rng.below(3) {
    0 => right
    1 => Quota { ..right, limit: rng.between(1, 12) }
    else => Quota { group: groups[rng.below(groups.size)], limit: rng.between(1, 12) }
  }
}

fn muddled_game(ticket: Ticket, edit rng: Rng) -> Game {
  var game = Game(deal(ticket))
  for _ in 0..rng.below(40) {
    _ = game.play(:nominate(game.crowd()[rng.below(game.crowd().size)].name))
  }

  for _ in 0..rng.below(12) { _ = game.play(:write(guess(edit rng, game.puzzle.secret))) }
  game
}

test "she gives the clues that a plain model does, in its order" (ticket: Ticket, seed: u32) {
  var rng = random.new(seed)
  for _ in 0..10 {
    game = muddled_game(ticket, edit rng)
    expect all_clues(game) == model_clues(game)
  }
}

test "groups are ruled out word by word, and the whole club goes under members" {
  game = Game(deal(Ticket { level: :tuning_fork, number: 1 }))
  groups = [
    Group { species: :owl },
    Group {},
    Group { species: :fox },
    Group { species: :fox, calling: :trade(:sailor) },
  ]

  draft = charter_of(groups.map(group => Quota { group, limit: 1 }))
  var given = game.puzzle.secret.quotas.map(quota => Clue.tells(quota))
  for name in ["fox sailors", "foxes", "the whole club", "owls"] {
    clue = next_clue(game.puzzle.secret, draft, [], given) else panic("too few clues")
    expect clue.wording() == "The charter has no quota on {name}."
    given.push(clue)
  }

  expect next_clue(game.puzzle.secret, draft, [], given) is none
}

fn heed(edit game: Game, clue: Clue) {
  match clue {
    :names(_) => {}
    :rules_out(group) => expect game.play(:strike(group))
    :tells(quota) => {
      for other in game.draft.quotas.filter(it => it.group.crosses(quota.group)) {
        expect game.play(:strike(other.group))
      }

      expect game.play(:write(quota))
    }
  }
}

test "in every puzzle, a player who keeps asking and heeds each clue reaches the gala" {
  set_time_limit(120s)
  level = each(Level.all)
  var rng = random.new(1)
  for number in 1..=999 {
    var game = muddled_game(Ticket { level, number }, edit rng)
    most_clues = 2 * level.quota_count() + game.draft.quotas.size
    loop {
      expect game.play(:ask) and game.clues.size <= most_clues
      if game.phase == :gala { break }
      heed(edit game, game.clues.last() else panic("she gave a clue"))
    }

    expect game.rejections.is_empty()
  }
}
