// The record of every nomination, newest first. Choosing one shows the room as it was.
import icons { Icon }
import ../art/figure { Figure }
import ../rules/character { Character }
import ../rules/minute { Minute, Mismatch }
import ../state

pub view Minutes() {
  live minutes = state.game.minutes

  <section class="minutes" aria-labelledby="minutes">
    <header class="heading">
      <h2 id="minutes">"Minutes"</h2>
      <p>"{@minutes.size.with_noun("nomination", "nominations")}, par {state.ticket.level.par}"</p>
    </header>
    if @minutes.is_empty() {
      <p class="note">
        "The secretary will record each nomination here. Pick one later to see the room as it was."
      </p>
    }
    <ol>
      for at in reverse 0..@minutes.size {
        <li>
          <Entry at={at} minute={@minutes[at]}/>
          if @minutes[at].before.is_empty() { <p class="cleared">"The room was cleared"</p> }
        </li>
      }
    </ol>
  </section>
}

view Entry(at: Int, minute: Minute) {
  live is_shown = state.revisited == at

  <button
    class="plain entry"
    aria-pressed={@is_shown}
    on.click={state.revisit(if @is_shown { none } else { at })}
  >
    <span class="number">"{at + 1} "</span>
    <Party who={minute.nominee} is_leaving={false}/>
    if minute.leaver is some(leaver) {
      <Party who={leaver} is_leaving/>
    } else {
      <span class="quiet">"nobody out"</span>
    }
    if minute.mismatch(state.game.draft) is some(mismatch) {
      <span class="fails"><Icon name={icons.x}/></span>
      <span class="mismatch">{explain(mismatch)}</span>
    } else {
      <span class="fits"><Icon name={icons.check}/></span>
    }
  </button>
}

fn explain(mismatch: Mismatch) -> Text {
  match mismatch {
    :forbids(quota) => " The room had more than your {quota.group.counted(quota.limit)}."
    :would_expel(who) => " Your draft would expel {who.name}."
    :would_keep_everyone => " Your draft would expel nobody."
  }
}

view Party(who: Character, is_leaving: Bool) {
  <span class="party" class.leaving={is_leaving}>
    <Figure who={who} framing={:bust} is_glum={is_leaving}/>
    <span>
      "{who.name} "
      <small>
        if is_leaving { "out" } else { "in " }
      </small>
    </span>
  </span>
}
