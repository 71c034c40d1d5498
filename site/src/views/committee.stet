// Puts the draft to the committee or the secretary, and shows the newest objection or clue.
import icons { Icon }
import ../art/figure { Figure }
import ../rules/objection { Objection }
import ../state
import ./secretary { ClueNote, Secretary }

pub view Committee() {
  <button class="primary" disabled={not state.game.can_submit()} on.click={put_to_committee()}>
    <Icon name={icons.gavel}/>"Put it to the committee"
  </button>
  <Secretary/>
  <div id="ruling" role="alert" class="ruling" tabindex="-1">
    match state.game.entries.last_where(entry => entry is not :nomination(_)) {
      some(:rejection(at)) => <div class="objection">
        <Ruling objection={state.game.rejections[at].objection} number={at + 1}/>
      </div>
      some(:clue(at)) => <ClueNote clue={state.game.clues[at]}/>
      else => {}
    }
  </div>
}

fn put_to_committee() {
  state.play(:submit)
  Window.focus(if state.phase == :gala { "gala" } else { "ruling" })
}

pub view Ruling(objection: Objection, number: Int) {
  live count = objection.people.size

  <p>
    <strong>"Draft {number} was rejected. "</strong>
    if objection.is_draft_too_lax {
      "It let these {@count} be members together, and the charter doesn’t."
    } else {
      "The charter lets these {@count} be members together, and that draft didn’t."
    }
  </p>
  <ul>
    for who in objection.people {
      <li data-tip={who.description()}><Figure who={who} framing={:bust}/>{who.name}</li>
    }
  </ul>
}
