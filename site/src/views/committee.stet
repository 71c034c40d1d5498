// Puts the draft to the committee, and shows its objection.
import icons { Icon }
import ../art/figure { Figure }
import ../rules/objection { Objection }
import ../state

pub view Committee() {
  <button class="primary" disabled={not state.game.can_submit()} on.click={put_to_committee()}>
    <Icon name={icons.gavel}/>"Put it to the committee"
  </button>
  <div id="ruling" role="alert" class="ruling" tabindex="-1">
    if state.game.rejections.last() is some(rejection) {
      <Ruling objection={rejection.objection} number={state.game.rejections.size}/>
    }
  </div>
}

fn put_to_committee() {
  state.play(:submit)
  Window.focus(if state.phase == :gala { "gala" } else { "ruling" })
}

pub view Ruling(objection: Objection, number: Int) {
  live count = objection.people.size

  <p>
    <strong>"Draft {number} was rejected. "</strong>
    if objection.is_draft_too_lax {
      "It let these {@count} be members together, and the charter doesn’t."
    } else {
      "The charter lets these {@count} be members together, and that draft didn’t."
    }
  </p>
  <ul>
    for who in objection.people {
      <li data-tip={who.description()}><Figure who={who} framing={:bust}/>{who.name}</li>
    }
  </ul>
}
