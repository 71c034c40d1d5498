// The moves that one tab has made and not yet saved. They're kept apart from the save, which other
// tabs may change meanwhile.
import ./game { Move }
import ./level { Ticket }
import ./progress { Progress }

// `saved_count` is how many of the moves were in the save when the last one was made.
type UnsavedGame { ticket: Ticket, moves: List<Move>, saved_count: Size }
  claim @saved_count < @moves.size

// A game that's been erased has to be saved whole, and one in which another tab has saved moves
// stands as it is.
fn UnsavedGame.missing_from(self, save: Progress) -> List<Move> {
  saved = save.moves_in(@ticket)
  if saved.is_empty() or saved == @moves[..@saved_count] { @moves[saved.size..] } else { [] }
}

// The game that was played last is at the end.
pub type Backlog { games: List<UnsavedGame> }
  claim @games.all_distinct(game => game.ticket)

pub fn Backlog.new() -> Backlog {
  claim result.games.is_empty()

  Backlog { games: [] }
}

fn Backlog.missing_from(self, save: Progress, ticket: Ticket) -> List<Move> {
  game = @games.first_where(game => game.ticket == ticket) else return []
  game.missing_from(save)
}

spec fn Backlog.moves_shown(self, save: Progress, ticket: Ticket) -> [Move] {
  save.moves_in(ticket) + @missing_from(save, ticket)
}

// The games as this tab shows them, which is also what it saves.
pub fn Backlog.on_top_of(self, save: Progress) -> Progress {
  claim every ticket: Ticket { result.moves_in(ticket) == @moves_shown(save, ticket) }

  // No move that's in the save is ever undone.
  claim every ticket: Ticket { result.moves_in(ticket).starts_with(save.moves_in(ticket)) }

  var progress = copy save
  for game in @games {
    missing = game.missing_from(save)
    if not missing.is_empty() { progress.add(game.ticket, missing) }
  }

  progress
}

pub fn Backlog.add(edit self, save: Progress, ticket: Ticket, move: Move) {
  // The move follows those that the tab was showing, and is kept with them whatever happens to the
  // save, unless another tab saves moves in this same game.
  claim every later: Progress {
    if later.moves_in(ticket) == save.moves_in(ticket) or later.moves_in(ticket).is_empty() {
      @moves_shown(later, ticket) == old @moves_shown(save, ticket) + [move]
    } else {
      @moves_shown(later, ticket) == later.moves_in(ticket)
    }
  }

  claim every later: Progress {
    every other: Ticket {
      other == ticket or @moves_shown(later, other) == old @moves_shown(later, other)
    }
  }

  saved = save.moves_in(ticket)
  moves = saved + @missing_from(save, ticket) + [move]
  @games.retain(game => game.ticket != ticket)
  @games.push(UnsavedGame { ticket, moves, saved_count: saved.size })
}

// Moves that have given way to another tab's don't come back, even if the save is then erased.
pub fn Backlog.drop_overtaken(edit self, save: Progress) {
  claim every ticket: Ticket {
    @missing_from(save, ticket) == old @missing_from(save, ticket)
  }

  @games.retain(game => not game.missing_from(save).is_empty())
}
