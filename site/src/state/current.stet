// The game at the page's address, as its moves have left it.
import ../rules/game { replay }
import ../rules/puzzle { deal }
import ../rules/seals { seals_kept }
import ./address
import ./saves

live puzzle = deal(address.ticket)
pub live history = saves.progress.moves_in(address.ticket)
pub live game = replay(@puzzle, @history)
pub live phase = @game.phase
pub live seals = seals_kept(@game, address.ticket.level)
