// Every game that the player has begun. Only the moves are saved, and the rest is replayed from
// them, so nothing in the browser's storage can break a quota or give away a charter.
import json { Json }
import ./game { Move }
import ./level { Ticket }

pub data Record { ticket: Ticket, moves: List<Move> }

// The game that was played last is at the end.
pub data Progress { records: List<Record> = [] }
Progress is Json

pub fn Progress.moves_in(self, ticket: Ticket) -> List<Move> {
  @records.first_where(record => record.ticket == ticket)?.moves else []
}

pub fn Progress.add(edit self, ticket: Ticket, move: Move) {
  moves = @moves_in(ticket) + [move]
  @records.retain(record => record.ticket != ticket)
  @records.push(Record { ticket, moves })
}

pub fn Progress.last_played(self) -> Ticket {
  @records.last()?.ticket else Ticket { level: :tuning_fork, number: 1 }
}
