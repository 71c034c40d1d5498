// The moves of a player who knows the charter, for tests that start late in a game.
import ./charter { Quota }
import ./game { Move }
import ./largest { largest_club }
import ./level { Ticket }
import ./puzzle { deal }

pub fn moves_to_write(quotas: [Quota]) -> List<Move> { quotas.map(quota => Move.write(quota)) }

// `ending` is the move that ends the inquiry, once the charter has been written out.
pub fn moves_to_the_gala(ticket: Ticket, ending: Move = :submit) -> List<Move> {
  moves_to_write(deal(ticket).secret.quotas) + [ending]
}

// These leave the doors open.
pub fn moves_to_fill_the_gala(ticket: Ticket) -> List<Move> {
  puzzle = deal(ticket)
  largest_club(puzzle.secret, puzzle.guests).map(who => Move.nominate(who.name))
}
