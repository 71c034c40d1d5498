// The record of the inquiry, newest first. Choosing a nomination shows the room as it was.
import icons { Icon }
import ../art/figure { Figure }
import ../rules/character { Character }
import ../rules/minute { Minute, Mismatch }
import ../rules/objection { Objection }
import ../rules/seals { reckoning }
import ../state/address
import ../state/current
import ../state/moves
import ../state/scene
import ./clue_note { ClueNote }
import ./objection_note { ObjectionNote }

pub view Minutes() {
  live minutes = current.game.minutes

  <section class="minutes" aria-labelledby="minutes">
    <header class="heading">
      <h2 id="minutes">"Minutes"</h2>
      <p>{reckoning(current.game, address.ticket.level)}</p>
    </header>
    if current.game.entries.is_empty() {
      <p class="note">
        "The secretary will record each nomination here. Pick one later to see the room as it was."
      </p>
    }
    <ol>
      for entry in reverse current.game.entries key entry {
        <li>
          match entry {
            :nomination(at) => <Nomination at={at} minute={@minutes[at]}/>
            :rejection(at) => <Rejected at={at} objection={current.game.rejections[at].objection}/>
            :clue(at) => <ClueNote clue={current.game.clues[at]}/>
            :setting(at) => <p class="setting">{current.game.settings[at].source.wording()}</p>
          }
        </li>
      }
    </ol>
  </section>
}

view Nomination(at: Int, minute: Minute) {
  live is_shown = scene.past?.at == at

  <button
    class="plain entry"
    aria-pressed={@is_shown}
    on.click={if @is_shown { scene.return_to_present() } else { scene.look_back(at) }}
  >
    <span class="number">"{at + 1} "</span>
    <Party who={minute.nominee} is_leaving={false}/>
    if minute.leaver is some(leaver) {
      <Party who={leaver} is_leaving/>
    } else {
      <span class="quiet">"nobody out"</span>
    }
    if minute.mismatch(current.game.draft) is some(mismatch) {
      <span class="fails"><Icon name={icons.x}/></span>
      <span class="mismatch">{explain(mismatch)}</span>
    } else {
      <span class="fits"><Icon name={icons.check}/></span>
    }
  </button>
  if minute.before.is_empty() { <p class="cleared">"The room was cleared"</p> }
}

view Rejected(at: Int, objection: Objection) {
  <div class="objection">
    <div id="objection-{at}"><ObjectionNote objection={objection} number={at + 1}/></div>
    if current.game.answers(objection) {
      <span class="fits"><Icon name={icons.check}/></span>
    } else {
      <span class="fails"><Icon name={icons.x}/></span>
      <span class="mismatch">
        "Your draft {if objection.is_draft_too_lax { "would" } else { "wouldn’t" }} let them."
      </span>
    }

    // A draft that's too lax is shown people who would break a quota, so they can't come in.
    if not objection.is_draft_too_lax {
      <button
        class="small"
        aria-describedby="objection-{at}"
        on.click={moves.set_room(:rejection(at))}
      >
        "Bring them in"
      </button>
    }
  </div>
}

fn explain(mismatch: Mismatch) -> Text {
  match mismatch {
    :forbids(quota) => " The room had more than your {quota.group.counted(quota.limit)}."
    :would_expel(who) => " Your draft would expel {who.name}."
    :would_keep_everyone => " Your draft would expel nobody."
  }
}

view Party(who: Character, is_leaving: Bool) {
  <span class="party" class.leaving={is_leaving}>
    <Figure who={who} framing={:bust} is_glum={is_leaving}/>
    <span>
      "{who.name} "
      <small>
        if is_leaving { "out" } else { "in " }
      </small>
    </span>
  </span>
}
