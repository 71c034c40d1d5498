// Puts the draft to the committee or the secretary, and shows the newest objection or clue.
import icons { Icon }
import widgets/dialog
import ../art/figure { Figure }
import ../rules/objection { Objection }
import ../state/address
import ../state/current
import ../state/moves
import ./secretary { ClueNote, Secretary }

pub view Committee() {
  <section class="paper light next-step" aria-label="The committee and the secretary">
    <button class="primary" disabled={not current.game.can_submit()} on.click={put_to_committee()}>
      <Icon name={icons.gavel}/>"Put it to the committee"
    </button>
    <Secretary><GiveUp key={address.ticket}/></Secretary>
    <div id="ruling" role="alert" class="ruling" tabindex="-1">
      match current.game.entries.last_where(entry => entry is :rejection(_) | :clue(_)) {
        some(:rejection(at)) => <div class="objection">
          <Ruling objection={current.game.rejections[at].objection} number={at + 1}/>
        </div>
        some(:clue(at)) => <ClueNote clue={current.game.clues[at]}/>
        else => {}
      }
    </div>
  </section>
}

fn put_to_committee() {
  moves.submit()
  Window.focus(if current.phase == :gala { "gala" } else { "ruling" })
  if current.phase == :inquiry { show_ruling() }
}

// Where the draft scrolls by itself, its quotas are at the top.
pub fn show_ruling() {
  Window.scroll("drafting", 0, 0)
  Window.scroll_into_view("ruling")
}

// A task stops when its view goes, so the question can't be answered about another game.
view GiveUp() {
  var is_asking = false

  task confirm {
    run while @is_asking

    detail = "The charter will be revealed, and all three seals lost. You can still hold the gala."
    if await dialog.confirm(
      "Give up?",
      detail,
      accept: "Reveal the charter",
      is_destructive: true,
    ) {
      moves.give_up()
      Window.focus("gala")
      Window.scroll_to("gala")
    }

    @is_asking = false
  }

  <button class="ghost small" on.click={@is_asking = true}>"Give up"</button>
}

pub view Ruling(objection: Objection, number: Int) {
  live count = objection.people.size

  <p>
    <strong>"Draft {number} was rejected. "</strong>
    if objection.is_draft_too_lax {
      "It let these {@count} be members together, and the charter doesn’t."
    } else {
      "The charter lets these {@count} be members together, and that draft didn’t."
    }
  </p>
  <ul>
    for who in objection.people {
      <li data-tip={who.description()}><Figure who={who} framing={:bust}/>{who.name}</li>
    }
  </ul>
}
