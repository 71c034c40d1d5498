// The button that asks the secretary, and what a clue costs.
import icons { Icon }
import ../rules/seals { clue_price }
import ../state/address
import ../state/current
import ../state/moves
import ./ruling { show_ruling }

// `children` go beside her button.
pub view Secretary(children: view()) {
  // How often she has had nothing to add since the game last changed.
  var shrugs = 0

  task forget_shrugs {
    restart on address.ticket, current.history

    @shrugs = 0
  }

  fn ask() {
    if not moves.ask() { @shrugs += 1 }
    if current.phase == :gala { Window.focus("gala") } else { show_ruling() }
  }

  // The second press of a double click would otherwise pay for a second clue.
  <div class="offers">
    <button class="ask" aria-describedby="price" on.click={if event.click_count < 2 { ask() }}>
      <Icon name={icons.lightbulb}/>"Ask the secretary"
    </button>
    children()
  </div>
  <p id="price" class="price">
    "Any clue loses Insight, and each counts as {clue_price} nominations against par."
  </p>

  // With the key, a screen reader hears it each time.
  <div class="shrug" role="status">
    if @shrugs > 0 { <p key={@shrugs}>"I have nothing to add."</p> }
  </div>
}
