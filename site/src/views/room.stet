// The clubroom. Members stand in order of seniority, with the longest-serving next to the door.
import ../art/figure { Figure }
import ../art/scenery { Door, Wall }
import ../rules/character { Character }
import ../rules/game { Phase }
import ../rules/group { Group }
import ../rules/minute { Minute }

// `nomination` is the one that led to these members, if there is one to show.
pub view Room(members: List<Character>, nomination: Minute?, spotlight: Group, phase: Phase) {
  // The leaver keeps its place in the list, so that it's the same element that walks to the door.
  live everyone = nomination?.everyone() else members

  <div class="room {phase.name}" class.door-open={nomination?.leaver is not none}>
    <div class="wall"><Wall has_bunting={phase != :inquiry}/></div>
    if phase == :finished { <Confetti/> }
    <div class="door"><Door/></div>
    <ol aria-label="The room, from the longest-serving member to the newest">
      for who in @everyone {
        <Occupant
          who={who}
          seat={members.find(who)}
          is_new={nomination?.nominee == who}
          is_dimmed={not spotlight.includes(who)}
        />
      }
    </ol>
  </div>
}

// Someone who has no seat is on the way out.
view Occupant(who: Character, seat: Int?, is_new: Bool, is_dimmed: Bool) {
  <li
    class={if seat is none { "leaver" } else { "member" }}
    class.new={is_new}
    class.dimmed={is_dimmed}
    style.--seat={seat else 0}
    data-tip="{who.name}, {who.description()}"
  >
    <Figure who={who} framing={:whole} is_glum={seat is none}/>
    <span class="name">{who.name}</span>
    <span class="sr-only">
      ", {who.description()}" if seat is none { ", expelled" }
    </span>
  </li>
}

view Confetti() {
  <div class="confetti">
    for i in 0..60 {
      <i style.--piece={i} style.left="{i * 37 % 100}%" style.top="{i * i * 7 % 90}%"></i>
    }
  </div>
}
