// The room, and a caption that says what has just happened in it.
import icons { Icon }
import ../rules/group { Group, shared_by }
import ../rules/level { Level }
import ../rules/minute { Minute }
import ../state/address
import ../state/current
import ../state/moves
import ../state/scene
import ./room { Room }

table wallpaper(level: Level) -> Literal {
  :tuning_fork  => "#3f6f5c"
  :menagerie    => "#3b6a7a"
  :hatstand     => "#69404f"
  :inner_circle => "#666b45"
  :star_chamber => "#4f5587"
}

pub view Stage() {
  <section
    class="stage"
    class.past={scene.past is not none}
    style.--wallpaper={wallpaper(address.ticket.level)}
    aria-label="The clubroom"
  >
    <Room
      members={scene.members}
      nomination={scene.event.minute()}
      spotlight={scene.spotlight}
      phase={current.phase}
    />
    <div class="caption">
      <p role="status"><Caption/></p>
      <span class="tally">
        <span class="head-count">{scene.members.size.with_noun("member", "members")}</span>
        <span class="wide-only">", longest-serving by the door"</span>
      </span>
      <RoomControls/>
    </div>
  </section>
}

view Caption() {
  if scene.past is some(past) { <span class="when">"Nomination {past.at + 1}: "</span> }
  match scene.event {
    :founding => {
      <strong>"This club will admit anybody, though somebody else may have to leave. "</strong>
      "Pick a candidate, and watch the door."
    }
    :nomination(minute) => <Outcome minute={minute}/>
    :clearing => {
      <strong>"The room is empty. "</strong> "Nominate whoever you like."
    }
    :setting(source) => <strong>{source.wording()}</strong>
    :gala_opening => {
      <strong>
        if current.game.has_given_up {
          "You gave up, and the charter is revealed. "
        } else {
          "You’ve found the charter! "
        }
      </strong>
      "Now a new crowd has come for the gala. How large a club can you make?"
    }
    :early_closing => {
      <strong>"Not yet! "</strong>
      "The porter has room for {current.game.largest_size() - scene.members.size} more."
    }
    :closing => {
      <strong>
        "The doors close on {scene.members.size} members, the largest club possible. "
      </strong>
      "Bravo!"
    }
  }
}

view RoomControls() {
  if scene.past is some(past) {
    <div class="ways-on">
      <button class="small" on.click={moves.set_room(:nomination(past.at))}>
        "Carry on from here"
      </button>
      <button class="small primary" on.click={scene.return_to_present()}>
        "Back to the present"
      </button>
    </div>
  } else if current.phase == :inquiry {
    <button class="small" disabled={scene.members.is_empty()} on.click={moves.clear_room()}>
      <Icon name={icons.door_open}/>"Clear the room"
    </button>
  } else if scene.spotlight != Group {} {
    <button class="small" on.click={scene.shine_on(Group {})}>"Show all"</button>
  }
}

view Outcome(minute: Minute) {
  if minute.leaver is some(leaver) {
    <strong>"{minute.nominee.name} is in, and {leaver.name} is shown the door. "</strong>
    <Likeness group={address.ticket.level.relevant_part(shared_by(minute.nominee, leaver))}/>
  } else {
    <strong>"{minute.nominee.name} is in, and nobody has to leave."</strong>
  }
}

// What the nominee and the leaver have in common, which suggests the quota that overflowed.
view Likeness(group: Group) {
  if group == Group {} {
    "They have nothing in common but the club."
  } else {
    "Both are " <button class="link" on.click={scene.shine_on(group)}>{group.label()}</button> "."
  }
}
