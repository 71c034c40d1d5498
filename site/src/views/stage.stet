// The room, and a caption that says what has just happened in it.
import icons { Icon }
import ../rules/minute { Minute }
import ../state
import ./room { Room }

pub view Stage() {
  live members = state.game.club.members

  <section class="stage" aria-label="The clubroom">
    <Room members={@members} event={state.game.latest}/>
    <div class="caption">
      <p role="status">
        if state.game.latest is some(minute) {
          <Outcome minute={minute}/>
        } else if @members.is_empty() {
          <strong>"The room is empty. "</strong> "Nominate whoever you like."
        } else {
          <strong>"This club will admit anybody, though somebody else may have to leave. "</strong>
          "Pick a candidate, and watch the door."
        }
      </p>
      <span class="tally">
        <span class="head-count">{@members.size.with_noun("member", "members")}</span>
        <span class="wide-only">", longest-serving by the door"</span>
      </span>
      <button class="small" disabled={@members.is_empty()} on.click={state.play(:clear_room)}>
        <Icon name={icons.door_open}/>"Clear the room"
      </button>
    </div>
  </section>
}

view Outcome(minute: Minute) {
  if minute.leaver is some(leaver) {
    <strong>"{minute.nominee.name} is in, and {leaver.name} is shown the door."</strong>
  } else {
    <strong>"{minute.nominee.name} is in, and nobody has to leave."</strong>
  }
}
