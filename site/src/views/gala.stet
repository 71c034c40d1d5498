// The charter, once it's out, and the end of the game.
import icons { Icon }
import ../rules/level { Ticket }
import ../state/address
import ../state/current
import ../state/moves
import ../state/saves
import ./diagram { Diagram }

pub view Gala() {
  live game = current.game

  <section id="gala" class="paper light" aria-labelledby="charter stamp" tabindex="-1">
    <header class="heading">
      <h2 id="charter">"The charter"</h2>
      <span id="stamp" class="stamp">
        if @game.has_given_up { "Revealed" } else { "Ratified" }
      </span>
    </header>
    if not @game.has_given_up and not @game.puzzle.secret.has_same_quotas(@game.draft) {
      <p class="reworded">
        "Your draft was worded differently, but came to the same thing for those candidates."
      </p>
    }
    if @game.has_given_up and @game.would_pass() {
      <p class="near-miss">"Your draft would have passed."</p>
    }
    <Diagram charter={@game.puzzle.secret} people={@game.club.members}>
      view controls(_) {}
    </Diagram>
    if @game.has_given_up { <LastDraft/> }
  </section>
}

pub view Doors() {
  live game = current.game

  <section class="paper light next-step" aria-label="The doors">
    if @game.phase == :finished {
      <p class="verdict">
        <strong>
          "No club from these {@game.crowd().size} guests can have more than {@game.largest_size()} members. "
        </strong>
        "Everyone who’s left outside belongs to a group that’s full."
      </p>
      <Onward/>
    } else {
      <p>
        "Admit as many guests as the charter allows, with nobody shown the door. "
        "When there’s no room for anyone else, close the doors."
      </p>
      <button class="primary" disabled={not @game.can_close_doors()} on.click={moves.close_doors()}>
        <Icon name={icons.door_closed}/>"Close the doors"
      </button>
    }
  </section>
}

view LastDraft() {
  <div class="last-draft">
    <h3>"Your last draft"</h3>
    if current.game.draft.quotas.is_empty() { <p>"It was blank."</p> }
    <Diagram charter={current.game.draft} people={none}>
      view controls(_) {}
    </Diagram>
  </div>
}

view Onward() {
  <div class="row">
    if next_club() is some(ticket) {
      <a class="button primary" href={address.link_to(ticket)}>"On to {ticket.level.title}"</a>
    }
    if saves.progress.fresh_ticket(address.ticket.level, address.ticket) is some(ticket) {
      <a class="button" href={address.link_to(ticket)}>"Another charter here"</a>
    }
  </div>
}

// A game that's waiting at the next club comes before a new one there.
fn next_club() -> Ticket? {
  level = try address.ticket.level.next()
  waiting = saves.progress.standing(level).unfinished.first()
  if waiting is none { saves.progress.fresh_ticket(level, address.ticket) } else { waiting }
}
