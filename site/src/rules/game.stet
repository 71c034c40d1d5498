// One game, as the moves that the player makes change it. There's an inquiry, which lasts until
// the committee accepts a draft or the player gives up, and then a gala, which lasts until the club
// is as large as it can be.
import ./character { Character }
import ./charter { Charter, Limit, Quota }
import ./club { Club, is_overfull }
import ./clue { Clue, has_said_all, is_due, next_clue }
import ./group { Group }
import ./largest { is_possible, largest_club }
import ./minute { Minute, only_the_leaver_goes }
import ./objection { Objection, objection_to }
import ./puzzle { Puzzle, room_size }

part rulebook

pub type Move =
  | nominate(name: Text)
  | clear_room
  | write(Quota)
  | strike(Group)
  | submit
  | close_doors
  | ask
  | give_up
  | set_room(Source)

// What the room can be set from, by its position in the game's list of that kind.
pub type Source = nomination(at: Int) | rejection(at: Int)

pub fn Source.wording(self) -> Text {
  match self {
    :nomination(at) => "The room was set from nomination {at + 1}."
    :rejection(at) => "The room was set from the objection to draft {at + 1}."
  }
}

pub type Phase = inquiry | gala | finished

pub data Rejection { draft: Charter, objection: Objection }

// A room that was set. The longest-serving of its people is first.
pub data Setting { source: Source, people: List<Character> }

// Something that the secretary wrote down, by its position in the game's list of that kind.
pub type Entry = nomination(at: Int) | rejection(at: Int) | clue(at: Int) | setting(at: Int)

// What left the room as it is. An early closing is one that the porter turned down.
pub type RoomEvent =
  | founding
  | nomination(Minute)
  | clearing
  | setting(Source)
  | gala_opening
  | early_closing
  | closing

pub fn RoomEvent.minute(self) -> Minute? {
  if self is :nomination(minute) { minute } else { none }
}

pub type Game {
  pub readonly puzzle: Puzzle,
  pub readonly club: Club,
  pub readonly phase: Phase = :inquiry,
  pub readonly latest: RoomEvent = :founding,
  pub readonly minutes: List<Minute> = [],  // Only the inquiry's.
  pub readonly draft: Charter = Charter(),
  pub readonly rejections: List<Rejection> = [],
  pub readonly clues: List<Clue> = [],
  pub readonly settings: List<Setting> = [],
  pub readonly entries: List<Entry> = [],  // The oldest is first.
  pub readonly has_given_up: Bool = false,
  pub readonly gala_expulsions: Int = 0,
  pub readonly early_closings: Int = 0,
}
  // It's always the secret charter that the club keeps.
  claim identical(@club.charter, @puzzle.secret)
  // The room and its caption are drawn from the latest event, so that has to fit the club as it is.
  claim match @latest {
    :founding => @phase == :inquiry
    :nomination(minute) =>
      @phase != :finished and minute.follows(@puzzle.secret) and minute.stayers() == @club.members
    :clearing => @phase == :inquiry and @club.members.is_empty()
    :setting(source) => @phase == :inquiry and are_people_of(self, source, @club.members)
    :gala_opening => @phase == :gala and @club.members.is_empty()
    :early_closing => @phase == :gala and not is_largest(@club.members, @puzzle)
    :closing => @phase == :finished
  }
  // No minute misleads the player about the charter.
  claim every minute in @minutes {
    minute.follows(@puzzle.secret)
      and every quota in @puzzle.secret.quotas { not is_overfull(quota, minute.stayers()) }
  }
  // Nor does a room that was set.
  claim every setting in @settings { @puzzle.secret.permits(setting.people) }
  // The gala begins only by giving up, or with a draft that permits just the clubs that the charter
  // does.
  claim not (@phase == :inquiry and @has_given_up)
  claim @phase == :inquiry or @has_given_up or every people: List<Character> {
    is_possible(people, @draft, @puzzle.candidates)
      == is_possible(people, @puzzle.secret, @puzzle.candidates)
  }
  claim @phase == :inquiry or every who in @club.members { @puzzle.guests.has(who) }
  // The game ends only with a club that no other choice of guests could beat.
  claim @phase != :finished or every rival: List<Character> {
    if is_possible(rival, @puzzle.secret, @puzzle.guests) { rival.size <= @club.members.size }
  }
  // Every draft that was rejected is wrong, as the committee's example shows.
  claim every rejection in @rejections {
    rejection.objection.tells_apart(rejection.draft, @puzzle.secret, @puzzle.candidates)
  }
  // Every clue is true, and none is given twice.
  claim every clue in @clues { clue.is_true_of(@puzzle.secret) }
  claim @clues.all_distinct(clue => clue)
  // The entries have every nomination, objection, clue and setting, once each, and nothing else.
  claim @entries.all_distinct(entry => entry)
  claim every entry: Entry { @entries.has(entry) == has_happened(self, entry) }
  // No method, even one that's added later, rewrites the past or wins back a seal.
  claim every method { keeps_the_past(old self, self) }

pub fn Game.new(puzzle: Puzzle) -> Game {
  claim identical(result.puzzle, puzzle) and result.phase == :inquiry and result.latest == :founding
  claim result.draft.quotas.is_empty()
    and result.minutes.is_empty()
    and result.rejections.is_empty()
    and result.clues.is_empty()
    and result.settings.is_empty()
    and result.entries.is_empty()
  claim result.gala_expulsions == 0 and result.early_closings == 0 and not result.has_given_up
  claim if puzzle.founders.all_distinct(who => who) and puzzle.secret.permits(puzzle.founders) {
    result.club.members == puzzle.founders
  }

  Game { puzzle, club: Club.founded_by(puzzle.secret, puzzle.founders) }
}

pub fn replay(puzzle: Puzzle, moves: [Move]) -> Game {
  claim identical(result, game_after(puzzle, moves))
  claim terminates
  claim never panics

  var game = Game(puzzle)
  for at, move in moves {
    invariant identical(game, game_after(puzzle, moves[..at]))

    _ = game.play(move)
  }

  game
}

// Returns false, and changes nothing, if the move can't be made.
pub fn Game.play(edit self, move: Move) -> Bool {
  claim result == is_allowed(old self, move)
  claim if result { has_effect(old self, move, self) } else { identical(self, old self) }

  // Whatever the rulebook says, a nomination costs the club one member at most, and a player who's
  // right is never turned away.
  claim if move is :nominate(_) {
    (old @club.members).count(who => not @club.members.has(who)) <= 1
  }

  claim if move == :submit and old @phase == :inquiry and is_draft_right(old self) {
    @phase == :gala or @draft.quotas.is_empty()
  }

  // Asking is free for a player who's right, and gets an answer for one who has heeded every clue.
  claim if move == :ask and old @phase == :inquiry and is_draft_right(old self) {
    (@phase == :gala and @clues == old @clues) or @draft.quotas.is_empty()
  }

  claim if move == :ask and old @phase == :inquiry and heeds_every_clue(old self) {
    result or @puzzle.secret.quotas.is_empty()
  }

  claim if move == :close_doors and old @phase == :gala and is_largest(old @club.members, @puzzle) {
    @phase == :finished or @club.members.is_empty()
  }

  match (@phase, move) {
    (:inquiry | :gala, :nominate(name)) => @nominate(name)
    (:inquiry, :clear_room) => @clear_room()
    (:inquiry, :set_room(source)) => @set_room(source)
    (:inquiry, :write(quota)) => quota.limit <= room_size and @draft.write(quota)
    (:inquiry, :strike(group)) => @strike(group)
    (:inquiry, :submit) => @submit()
    (:inquiry, :ask) => @ask()
    (:inquiry, :give_up) => @give_up()
    (:gala, :close_doors) => @close_doors()
    else => false
  }
}

// Those who may be nominated, including any who are members already.
pub fn Game.crowd(self) -> List<Character> {
  if @phase == :inquiry { @puzzle.candidates } else { @puzzle.guests }
}

fn Game.nominate(edit self, name: Str) -> Bool {
  proved require @phase != :finished

  nominee = @crowd().first_where(who => who.name == name) else return false
  if @club.members.has(nominee) { return false }

  before = @club.members
  leaver = @club.nominate(nominee)
  minute = Minute(before, nominee, leaver)
  proof only_the_leaver_goes(minute, @club.members)
  if @phase == :inquiry {
    @entries.push(:nomination(@minutes.size))
    @minutes.push(minute)
  } else if leaver is not none {
    @gala_expulsions += 1
  }

  @latest = :nomination(minute)
  true
}

fn Game.clear_room(edit self) -> Bool {
  proved require @phase == :inquiry

  if @club.members.is_empty() { return false }
  @club = Club(@puzzle.secret)
  @latest = :clearing
  true
}

// Returns none if there's no such entry, or if the charter forbids its people together, as it does
// those in the objection to a draft that's too lax.
fn Game.people_of(self, source: Source) -> List<Character>? {
  match source {
    :nomination(at) => (try @minutes.get(at)).after()
    :rejection(at) => {
      objection = (try @rejections.get(at)).objection
      if objection.is_draft_too_lax { none } else { objection.people }
    }
  }
}

fn Game.set_room(edit self, source: Source) -> Bool {
  proved require @phase == :inquiry

  people = @people_of(source) else return false
  if people == @club.members { return false }
  @club = Club.founded_by(@puzzle.secret, people)
  @latest = :setting(source)
  @entries.push(:setting(@settings.size))
  @settings.push(Setting { source, people })
  true
}

fn Game.strike(edit self, group: Group) -> Bool {
  proved require @phase == :inquiry

  if @draft.quota_on(group) is none { return false }
  @draft.strike(group)
  true
}

// The committee won't read a blank page, or the draft that it has just rejected.
pub fn Game.can_submit(self) -> Bool {
  is_repeat = @rejections.last() is some(rejection) and rejection.draft.has_same_quotas(@draft)
  not (@draft.quotas.is_empty() or is_repeat)
}

fn Game.submit(edit self) -> Bool {
  proved require @phase == :inquiry

  if not @can_submit() { return false }
  if objection_to(@draft, @puzzle.secret, @puzzle.candidates) is some(objection) {
    @entries.push(:rejection(@rejections.size))
    @rejections.push(Rejection { draft: @draft, objection })
  } else {
    @open_gala(has_given_up: false)
  }

  true
}

// Whether the committee would accept the draft.
pub fn Game.would_pass(self) -> Bool {
  claim result == is_acceptable(self)

  not @draft.quotas.is_empty() and objection_to(@draft, @puzzle.secret, @puzzle.candidates) is none
}

fn Game.ask(edit self) -> Bool {
  proved require @phase == :inquiry

  if @would_pass() { return @submit() }
  proof heeding_ends_with_the_charter(self)
  clue = next_clue(@puzzle.secret, @draft, @minutes, @clues) else return false
  @entries.push(:clue(@clues.size))
  @clues.push(clue)
  true
}

fn Game.give_up(edit self) -> Bool {
  proved require @phase == :inquiry

  @open_gala(has_given_up: true)
  true
}

fn Game.open_gala(edit self, has_given_up: Bool) {
  proved require @phase == :inquiry and (has_given_up or is_draft_right(self))

  @club = Club(@puzzle.secret)
  @phase = :gala
  @latest = :gala_opening
  @has_given_up = has_given_up
}

// Whether the present draft agrees with the charter about the people in an objection.
pub fn Game.answers(self, objection: Objection) -> Bool {
  claim if any rejection in @rejections { rejection.objection == objection } {
    result
      == (is_possible(objection.people, @draft, @puzzle.candidates)
        == is_possible(objection.people, @puzzle.secret, @puzzle.candidates))
  }

  // A right draft is never marked, and the one that drew the objection always is.
  claim every rejection in @rejections {
    if rejection.objection == objection and is_draft_right(self) { result }
  }

  claim every rejection in @rejections {
    if rejection.objection == objection and rejection.draft == @draft { not result }
  }

  @draft.permits(objection.people) == @puzzle.secret.permits(objection.people)
}

pub fn Game.can_close_doors(self) -> Bool {
  not @club.members.is_empty() and @latest != :early_closing
}

fn Game.close_doors(edit self) -> Bool {
  proved require @phase == :gala

  // A club that can't be beaten is never turned down.
  claim if result and @phase != :finished {
    any rival: List<Character> {
      is_possible(rival, @puzzle.secret, @puzzle.guests) and rival.size > @club.members.size
    }
  }

  if not @can_close_doors() { return false }
  if @club.members.size < @largest_size() {
    @early_closings += 1
    @latest = :early_closing
  } else {
    @phase = :finished
    @latest = :closing
  }

  true
}

pub fn Game.largest_size(self) -> Int {
  claim any people: List<Character> {
    is_possible(people, @puzzle.secret, @puzzle.guests)
      and is_largest(people, @puzzle)
      and people.size == result
  }

  largest_club(@puzzle.secret, @puzzle.guests).size
}

// The most of a group who have been members at once, which no limit on it can be below.
pub fn Game.most_seen(self, group: Group) -> Int {
  claim is_record(result, group, @puzzle.founders, @minutes, @settings)
  claim every quota in @puzzle.secret.quotas {
    if quota.group == group and quota.holds_for(@puzzle.founders) { result <= quota.limit }
  }

  var most = group.head_count(@puzzle.founders)
  for at, minute in @minutes {
    invariant is_record(most, group, @puzzle.founders, @minutes[..at], [])

    most = max(most, group.head_count(minute.after()))
  }

  for at, setting in @settings {
    invariant is_record(most, group, @puzzle.founders, @minutes, @settings[..at])

    most = max(most, group.head_count(setting.people))
  }

  most
}

// A new quota starts at the limit that the secretary has told, or else at the lowest that the
// evidence allows.
pub fn Game.starting_limit(self, group: Group) -> Limit {
  claim every quota in @puzzle.secret.quotas {
    if quota.group == group and @clues.has(:tells(quota)) { result == quota.limit }
  }

  // It never gives away a limit that she hasn't told.
  claim (any quota: Quota { quota.group == group and @clues.has(:tells(quota)) })
    or result == max(1, @most_seen(group))

  for clue in @clues {
    if clue is :tells(quota) and quota.group == group { return quota.limit }
  }

  max(1, @most_seen(group))
}
