// One game, as the moves that the player makes change it.
import ./character { Character }
import ./charter { Charter, Quota }
import ./club { Club }
import ./group { Group }
import ./minute { Minute }
import ./puzzle { Puzzle, room_size }

pub type Move = nominate(name: Text) | clear_room | write(Quota) | strike(Group)

// `latest` is the nomination that left the room as it is now, if one did.
pub type Game {
  pub readonly puzzle: Puzzle,
  pub readonly club: Club,
  pub readonly draft: Charter = Charter(),
  pub readonly minutes: List<Minute> = [],
  pub readonly latest: Minute? = none,
}
  // It's always the secret charter that the club keeps.
  claim identical(@club.charter, @puzzle.secret)

pub fn Game.new(puzzle: Puzzle) -> Game {
  Game { puzzle, club: Club.founded_by(puzzle.secret, puzzle.founders) }
}

pub fn replay(puzzle: Puzzle, moves: [Move]) -> Game {
  var game = Game(puzzle)
  for move in moves { _ = game.play(move) }
  game
}

// Returns false, and changes nothing, if the move can't be made.
pub fn Game.play(edit self, move: Move) -> Bool {
  claim result or identical(self, old self)

  match move {
    :nominate(name) => @nominate(name)
    :clear_room => @clear_room()
    :write(quota) => @write(quota)
    :strike(group) => @strike(group)
  }
}

// Those who may be nominated, including any who are members already.
pub fn Game.crowd(self) -> List<Character> { @puzzle.candidates }

fn Game.nominate(edit self, name: Str) -> Bool {
  nominee = @crowd().first_where(who => who.name == name) else return false
  if @club.members.has(nominee) { return false }

  before = @club.members
  leaver = @club.nominate(nominee)
  minute = Minute { before, nominee, leaver }
  @minutes.push(minute)
  @latest = minute
  true
}

fn Game.clear_room(edit self) -> Bool {
  if @club.members.is_empty() { return false }
  @club = Club(@puzzle.secret)
  @latest = none
  true
}

fn Game.write(edit self, quota: Quota) -> Bool { quota.limit <= room_size and @draft.write(quota) }

fn Game.strike(edit self, group: Group) -> Bool {
  if @draft.quota_on(group) is none { return false }
  @draft.strike(group)
  true
}

// The most of a group who have been members at once, which no limit on it can be below.
pub fn Game.most_seen(self, group: Group) -> Int {
  var most = group.head_count(@puzzle.founders)
  for minute in @minutes { most = max(most, group.head_count(minute.after())) }
  most
}
