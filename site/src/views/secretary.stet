// The secretary's clues, and what they cost.
import icons { Icon }
import ../rules/clue { Clue }
import ../rules/seals { inquiry_cost }
import ../state

pub view ClueNote(clue: Clue) {
  <button class="plain clue" on.click={state.shine_on(clue.group())}>
    <Icon name={icons.lightbulb}/>{clue.wording()}
  </button>
}

// Gives "3 nominations, par 18", or "3 nominations and 2 clues make 13, par 18".
pub fn reckoning() -> Text {
  game = state.game
  var sum = game.minutes.size.with_noun("nomination", "nominations")
  if not game.clues.is_empty() {
    sum.add(" and {game.clues.size.with_noun("clue", "clues")} make {inquiry_cost(game)}")
  }

  "{sum}, par {state.ticket.level.par}"
}
