// When each move may be made, and all that it does. `Game.play` is proved to keep to this. It
// doesn't call helpers such as `Game.crowd` or `Game.can_submit`, so that it can't share their
// slips. `was` is the game before the move, and `now` is the game after it.
part of game

spec fn is_allowed(game: Game, move: Move) -> Bool {
  is_inquiry = game.phase == :inquiry
  quotas = game.draft.quotas
  match move {
    :nominate(name) =>
      game.phase != :finished and named(game, name) is some(who) and not game.club.members.has(who)
    :clear_room => is_inquiry and game.club.members.size > 0
    :write(quota) => is_inquiry
      and quota.limit <= room_size
      and every other in quotas { not other.group.crosses(quota.group) }
    :strike(group) => is_inquiry and any quota in quotas { quota.group == group }
    :submit => is_inquiry and quotas.size > 0 and not was_just_rejected(game)
    :close_doors =>
      game.phase == :gala and game.club.members.size > 0 and game.latest != :early_closing
    :ask => is_inquiry
      and (is_acceptable(game) or not has_said_all(game.puzzle.secret, game.draft, game.clues))
    :give_up => is_inquiry
    :set_room(source) => is_inquiry
      and can_be_seated(game, source)
      and not are_people_of(game, source, game.club.members)
  }
}

// The order in which its quotas were written doesn't make a draft a new one.
spec fn was_just_rejected(game: Game) -> Bool {
  rejection = game.rejections.last() else return false
  every quota: Quota {
    rejection.draft.quotas.has(quota) == game.draft.quotas.has(quota)
  }
}

spec fn named(game: Game, name: Str) -> Character? {
  crowd = if game.phase == :inquiry { game.puzzle.candidates } else { game.puzzle.guests }
  crowd.first_where(who => who.name == name)
}

// Not even an objection brings in people whom the charter forbids together.
spec fn can_be_seated(game: Game, source: Source) -> Bool {
  match source {
    :nomination(at) => 0 <= at < game.minutes.size
    :rejection(at) => 0 <= at < game.rejections.size
      and game.puzzle.secret.permits(game.rejections[at].objection.people)
  }
}

// They're the members just after that nomination, or the objection's people, in the same order.
spec fn are_people_of(game: Game, source: Source, people: [Character]) -> Bool {
  match source {
    :nomination(at) => 0 <= at < game.minutes.size and people == game.minutes[at].stayers()
    :rejection(at) =>
      0 <= at < game.rejections.size and people == game.rejections[at].objection.people
  }
}

spec fn has_effect(was: Game, move: Move, now: Game) -> Bool {
  match move {
    :nominate(name) => is_nomination(was, name, now)
    :clear_room =>
      is_cleared(now) and identical(now, Game { ..was, club: now.club, latest: :clearing })
    :write(quota) => now.draft.quotas.has(quota) and is_amendment(was, quota.group, now)
    :strike(group) =>
      now.draft.quotas == was.draft.quotas_besides(group) and is_amendment(was, group, now)
    :submit => if is_draft_right(was) { is_acceptance(was, now) } else { is_rejection(was, now) }
    :close_doors => is_closing(was, now)
    :ask => if is_acceptable(was) { is_acceptance(was, now) } else { is_clue(was, now) }
    :give_up => is_cleared(now) and identical(now, Game {
      ..was,
      club: now.club,
      latest: :gala_opening,
      phase: :gala,
      has_given_up: true,
    })
    :set_room(source) => is_setting(was, source, now)
  }
}

// The club follows the seniority rule, and the minute says who was there, who came and who left.
spec fn is_nomination(was: Game, name: Str, now: Game) -> Bool {
  :nomination(minute) = now.latest else return false
  is_inquiry = was.phase == :inquiry
  minute.before == was.club.members
    and minute.nominee == named(was, name)
    and minute.follows(was.puzzle.secret)
    and now.club.members == minute.stayers()
    and now.minutes == (if is_inquiry { was.minutes + [minute] } else { was.minutes })
    and now.entries
      == (if is_inquiry { was.entries + [Entry.nomination(was.minutes.size)] } else { was.entries })
    and now.gala_expulsions
      == was.gala_expulsions + (if is_inquiry or minute.leaver is none { 0 } else { 1 })
    and identical(now, Game {
      ..was,
      club: now.club,
      latest: now.latest,
      minutes: now.minutes,
      entries: now.entries,
      gala_expulsions: now.gala_expulsions,
    })
}

spec fn is_cleared(game: Game) -> Bool { game.club.members.size == 0 }

// The room changes and the minutes get one more line. Nobody is nominated, or shown the door.
spec fn is_setting(was: Game, source: Source, now: Game) -> Bool {
  are_people_of(was, source, now.club.members)
    and now.settings == was.settings + [Setting { source, people: now.club.members }]
    and now.entries == was.entries + [Entry.setting(was.settings.size)]
    and identical(now, Game {
      ..was,
      club: now.club,
      latest: :setting(source),
      settings: now.settings,
      entries: now.entries,
    })
}

// Nothing changes but the draft's quota on this group.
spec fn is_amendment(was: Game, group: Group, now: Game) -> Bool {
  now.draft.quotas_besides(group) == was.draft.quotas_besides(group)
    and identical(now, Game { ..was, draft: now.draft })
}

spec fn is_acceptance(was: Game, now: Game) -> Bool {
  is_cleared(now)
    and identical(now, Game { ..was, club: now.club, latest: :gala_opening, phase: :gala })
}

spec fn is_rejection(was: Game, now: Game) -> Bool {
  rejection = now.rejections.last() else return false
  rejection.draft == was.draft
    and now.rejections == was.rejections + [rejection]
    and now.entries == was.entries + [Entry.rejection(was.rejections.size)]
    and identical(now, Game { ..was, rejections: now.rejections, entries: now.entries })
}

// She gives the one clue that's due, and the room and the draft stay as they are.
spec fn is_clue(was: Game, now: Game) -> Bool {
  clue = now.clues.last() else return false
  is_due(clue, was.puzzle.secret, was.draft, was.minutes, was.clues)
    and now.clues == was.clues + [clue]
    and now.entries == was.entries + [Entry.clue(was.clues.size)]
    and identical(now, Game { ..was, clues: now.clues, entries: now.entries })
}

spec fn is_closing(was: Game, now: Game) -> Bool {
  if is_largest(was.club.members, was.puzzle) {
    identical(now, Game { ..was, latest: :closing, phase: :finished })
  } else {
    now.early_closings == was.early_closings + 1
      and identical(now, Game { ..was, latest: :early_closing, early_closings: now.early_closings })
  }
}

// The draft permits just the clubs of candidates that the charter does.
spec fn is_draft_right(game: Game) -> Bool {
  every people: List<Character> {
    is_possible(people, game.draft, game.puzzle.candidates)
      == is_possible(people, game.puzzle.secret, game.puzzle.candidates)
  }
}

spec fn is_acceptable(game: Game) -> Bool { game.draft.quotas.size > 0 and is_draft_right(game) }

// The draft has each limit that she has told, and no group that she has ruled out.
spec fn heeds_every_clue(game: Game) -> Bool {
  every clue in game.clues {
    match clue {
      :names(_) => true
      :tells(quota) => game.draft.quotas.has(quota)
      :rules_out(group) => every quota in game.draft.quotas { quota.group != group }
    }
  }
}

// Once she has nothing to add, a player who has heeded her has the charter's own quotas.
proof fn heeding_ends_with_the_charter(game: Game) {
  claim if heeds_every_clue(game) and has_said_all(game.puzzle.secret, game.draft, game.clues) {
    (every quota: Quota {
      game.draft.quotas.has(quota) == game.puzzle.secret.quotas.has(quota)
    }) and is_draft_right(game)
  }
}

// `then` is the game just after a nomination, and `now` is that game later in its inquiry.
pub proof fn carrying_on_repeats_the_past(then: Game, now: Game, name: Text) {
  require then.phase == :inquiry and now.phase == :inquiry and keeps_the_past(then, now)
  require then.latest is :nomination(minute) and minute == then.minutes.last()

  spec back = played(now, :set_room(:nomination(then.minutes.size - 1)))
  spec first = played(then, :nominate(name))
  spec again = played(back, :nominate(name))
  claim again.club.members == first.club.members
  claim again.minutes[now.minutes.size..] == first.minutes[then.minutes.size..]
}

// No other choice of guests could beat these members.
spec fn is_largest(members: [Character], puzzle: Puzzle) -> Bool {
  every rival: List<Character> {
    if is_possible(rival, puzzle.secret, puzzle.guests) { rival.size <= members.size }
  }
}

spec fn has_happened(game: Game, entry: Entry) -> Bool {
  match entry {
    :nomination(at) => 0 <= at < game.minutes.size
    :rejection(at) => 0 <= at < game.rejections.size
    :clue(at) => 0 <= at < game.clues.size
    :setting(at) => 0 <= at < game.settings.size
  }
}

spec fn keeps_the_past(was: Game, now: Game) -> Bool {
  identical(now.puzzle, was.puzzle)
    and Int(now.phase) >= Int(was.phase)
    and now.minutes.size >= was.minutes.size
    and now.minutes[..was.minutes.size] == was.minutes
    and now.rejections.starts_with(was.rejections)
    and now.clues.starts_with(was.clues)
    and now.settings.starts_with(was.settings)
    and now.entries.starts_with(was.entries)
    and (now.has_given_up or not was.has_given_up)
    and now.gala_expulsions >= was.gala_expulsions
    and now.early_closings >= was.early_closings
}

// The group had this many members at the start, after some minute or in a room that was set, and
// never had more.
spec fn is_record(
  most: Int,
  group: Group,
  founders: [Character],
  minutes: [Minute],
  settings: [Setting],
) -> Bool {
  at_first = founders.count(who => group.includes(who))
  at_first <= most
    and (every minute in minutes { minute.stayers().count(who => group.includes(who)) <= most })
    and (every setting in settings { setting.people.count(who => group.includes(who)) <= most })
    and (at_first == most
      or (any minute in minutes { minute.stayers().count(who => group.includes(who)) == most })
      or any setting in settings { setting.people.count(who => group.includes(who)) == most })
}

// Every move is played, once and in order, however many there are.
spec fn game_after(puzzle: Puzzle, moves: [Move]) -> Game {
  move = moves.last() else return Game(puzzle)
  played(game_after(puzzle, moves[..moves.size - 1]), move)
}

pub fn played(take game: Game, move: Move) -> Game {
  _ = game.play(move)
  game
}
