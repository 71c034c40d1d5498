// Everyone who can be nominated. Members keep their cards, so that nothing moves under the pointer.
import ../art/figure { Figure }
import ../rules/character { Character }
import ../state/current
import ../state/moves
import ../state/scene

pub view Candidates() {
  live phase = current.phase

  <section class="candidates" class.past={scene.past is not none} aria-labelledby="candidates">
    <header class="heading">
      <h2 id="candidates">
        if @phase == :inquiry { "Candidates" } else { "Gala guests" }
      </h2>
      if scene.past is not none {
        <p>"Carry on or go back to nominate."</p>
      } else if @phase != :finished {
        <p>"{current.game.crowd().size} in all. Pick one to nominate."</p>
      }
    </header>
    <div class="cards">
      for who in current.game.crowd() {
        <Card who={who} is_member={scene.members.has(who)}/>
      }
    </div>
    <p class="house-rule">
      <strong>"The house rule. "</strong>
      "When a quota overflows, the longest-serving member of the smallest overfull group must go."
    </p>
  </section>
}

// A card is never `disabled`, since that would take the focus from someone at the keyboard.
view Card(who: Character, is_member: Bool) {
  <button
    class="plain candidate"
    class.admitted={is_member}
    class.dimmed={not scene.spotlight.includes(who)}
    aria-label="Nominate {who.name}, {who.description()}"
    aria-disabled={is_member or scene.past is not none or current.phase == :finished}
    data-name={who.name}
    on.click={moves.nominate(who.name)}
  >
    <Figure who={who} framing={:bust}/>
    <strong>{who.name}</strong>
    <small>
      if is_member { "member" } else { {who.trade.one} }
    </small>
  </button>
}
