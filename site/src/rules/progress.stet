// Every game that the player has begun. Only the moves are saved, and the rest is replayed from
// them, so nothing in the browser's storage can break a quota or give away a charter.
import json { Json }
import ./game { Move, replay }
import ./level { CharterNumber, Level, Ticket }
import ./puzzle { deal }
import ./seals { Seal, seals_kept }

pub data Record { ticket: Ticket, moves: List<Move> }
Record is Json

// The game that was played last is at the end.
pub data Progress { records: List<Record> = [] }
Progress is Json

data UnreadSave { records: List<json.RawJson> }
UnreadSave is Json

// A game that's damaged, or is from a later version, is left out, and doesn't cost the player the
// rest.
pub fn read_save(text: Str) -> Progress? {
  if json.try_decode<Progress>(text) is some(whole) { return whole }
  unread = try json.try_decode<UnreadSave>(text)
  Progress { records: unread.records.filter_map(record => json.try_decode<Record>(record.text())) }
}

// The text that `read_save` leaves out. `whole` is a save that can't be split into games.
pub type Loss = games(List<Text>) | whole(Text)

pub fn loss_in(text: Str) -> Loss? {
  // With a damaged name for its list of games, a save would pass for a blank one.
  if json.try_decode<Progress>(text) is some(whole) {
    if not whole.records.is_empty() or text == `{}` { return none }
  }

  unread = json.try_decode<UnreadSave>(text) else return :whole(text)
  games = unread.records
    .map(record => record.json())
    .filter(record => json.try_decode<Record>(record) is none)

  if games.is_empty() { none } else { :games(games) }
}

pub fn Progress.moves_in(self, ticket: Ticket) -> List<Move> {
  claim if @records.all(record => record.ticket != ticket) {
    result.is_empty()
  } else {
    any record in @records { record.ticket == ticket and record.moves == result }
  }

  @records.first_where(record => record.ticket == ticket)?.moves else []
}

pub fn Progress.add(edit self, ticket: Ticket, later: [Move]) {
  claim @moves_in(ticket) == old @moves_in(ticket) + later and @last_played() == ticket

  // No other game is lost or changed, and they stay in the order in which they were played.
  claim every other: Ticket { other == ticket or @moves_in(other) == old @moves_in(other) }
  claim @records[..@records.size - 1] == (old @records).filter(record => record.ticket != ticket)

  moves = @moves_in(ticket) + later
  @records.retain(record => record.ticket != ticket)
  @records.push(Record { ticket, moves })
}

pub fn Progress.last_played(self) -> Ticket {
  @records.last()?.ticket else Ticket { level: :tuning_fork, number: 1 }
}

// How the player stands at one club. `unfinished` begins with the game that was played last, and
// `best` has the seals of the best game that was finished without giving up, if there is one.
pub data Standing { unfinished: List<Ticket> = [], best: List<Seal>? = none }

spec fn Record.is_waiting_at(self, level: Level) -> Bool {
  @ticket.level == level and replay(deal(@ticket), @moves).phase != :finished
}

spec fn Record.is_solved_at(self, level: Level) -> Bool {
  game = replay(deal(@ticket), @moves)
  @ticket.level == level and game.phase == :finished and not game.has_given_up
}

spec fn Record.seals(self) -> [Seal] { seals_kept(replay(deal(@ticket), @moves), @ticket.level) }

// Some solved game at the club won these seals, and none won more.
spec fn is_best(best: List<Seal>?, records: [Record], level: Level) -> Bool {
  seals = best else return every record in records { not record.is_solved_at(level) }
  (any record in records { record.is_solved_at(level) and record.seals() == seals })
    and every record in records {
      if record.is_solved_at(level) { record.seals().size <= seals.size }
    }
}

pub fn Progress.standing(self, level: Level) -> Standing {
  // No game that's been begun is out of reach until it's finished, and no other is offered.
  claim every ticket: Ticket {
    result.unfinished.has(ticket)
      == any record in @records { record.ticket == ticket and record.is_waiting_at(level) }
  }

  claim is_best(result.best, @records, level)

  var standing = Standing {}
  for record in @records {
    if record.ticket.level != level { continue }
    game = replay(deal(record.ticket), record.moves)
    seals = seals_kept(game, level)
    if game.phase != :finished {
      standing.unfinished.insert(0, record.ticket)
    } else if not game.has_given_up and seals.size >= (standing.best?.size else 0) {
      standing.best = seals
    }
  }

  standing
}

// The club's first charter that hasn't been begun, and isn't on the screen.
pub fn Progress.fresh_ticket(self, level: Level, showing: Ticket) -> Ticket? {
  claim if result is some(ticket) {
    ticket.level == level and ticket != showing and @moves_in(ticket).is_empty()
  }

  // No charter is passed over, so there's one to begin until all 999 have been.
  claim every other: Ticket {
    if other.level == level and other != showing and @moves_in(other).is_empty() {
      result is some(ticket) and ticket.number <= other.number
    }
  }

  var number = 1
  loop {
    ticket = Ticket { level, number: try CharterNumber.of(number) }
    if ticket != showing and @moves_in(ticket).is_empty() { return ticket }
    number += 1
  }
}
