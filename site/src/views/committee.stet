// The ways to end an inquiry or get help with it: the committee, the secretary and giving up.
import icons { Icon }
import widgets/dialog
import ../state/address
import ../state/current
import ../state/moves
import ./ruling { Ruling, show_ruling }
import ./secretary { Secretary }

pub view Committee() {
  <section class="paper light next-step" aria-label="The committee and the secretary">
    <button class="primary" disabled={not current.game.can_submit()} on.click={put_to_committee()}>
      <Icon name={icons.gavel}/>"Put it to the committee"
    </button>
    <Secretary><GiveUp key={address.ticket}/></Secretary>
    <Ruling/>
  </section>
}

fn put_to_committee() {
  moves.submit()
  Window.focus(if current.phase == :gala { "gala" } else { "ruling" })
  if current.phase == :inquiry { show_ruling() }
}

// A task stops when its view goes, so the question can't be answered about another game.
view GiveUp() {
  var is_asking = false

  task confirm {
    run while @is_asking

    detail = "The charter will be revealed, and all three seals lost. You can still hold the gala."
    if await dialog.confirm(
      "Give up?",
      detail,
      accept: "Reveal the charter",
      is_destructive: true,
    ) {
      moves.give_up()
      Window.focus("gala")
      Window.scroll_to("gala")
    }

    @is_asking = false
  }

  <button class="ghost small" on.click={@is_asking = true}>"Give up"</button>
}
