// Asks the secretary, and shows her clues and what they cost.
import icons { Icon }
import ../rules/clue { Clue }
import ../rules/seals { clue_price, inquiry_cost }
import ../state/address
import ../state/current
import ../state/moves
import ../state/scene
import ./committee { show_ruling }

// `children` go beside her button.
pub view Secretary(children: view()) {
  // How often she has had nothing to add since the game last changed.
  var shrugs = 0

  task forget_shrugs {
    restart on address.ticket, current.history

    @shrugs = 0
  }

  fn ask() {
    if not moves.ask() { @shrugs += 1 }
    if current.phase == :gala { Window.focus("gala") } else { show_ruling() }
  }

  // The second press of a double click would otherwise pay for a second clue.
  <div class="offers">
    <button class="ask" aria-describedby="price" on.click={if event.click_count < 2 { ask() }}>
      <Icon name={icons.lightbulb}/>"Ask the secretary"
    </button>
    children()
  </div>
  <p id="price" class="price">
    "Any clue loses Insight, and each counts as {clue_price} nominations against par."
  </p>

  // With the key, a screen reader hears it each time.
  <div class="shrug" role="status">
    if @shrugs > 0 { <p key={@shrugs}>"I have nothing to add."</p> }
  </div>
}

pub view ClueNote(clue: Clue) {
  <button class="plain clue" on.click={scene.shine_on(clue.group())}>
    <Icon name={icons.lightbulb}/>{clue.wording()}
  </button>
}

// Gives "3 nominations, par 18", or "3 nominations and 2 clues make 13, par 18".
pub fn reckoning() -> Text {
  game = current.game
  var sum = game.minutes.size.with_noun("nomination", "nominations")
  if not game.clues.is_empty() {
    clues = game.clues.size.with_noun("clue", "clues")
    sum.add(" and {clues} make {inquiry_cost(game).with_commas()}")
  }

  "{sum}, par {address.ticket.level.par}"
}
