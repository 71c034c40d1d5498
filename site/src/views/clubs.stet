// The list of clubs, with the player's best seals at each.
import icons { Icon }
import widgets/dialog
import ../art/figure { Figure }
import ../art/wax_seal { WaxSeal }
import ../rules/character { Character }
import ../rules/level { Level }
import ../rules/seals { Seal }
import ../state/address
import ../state/saves

table porter(level: Level) -> Character {
  :tuning_fork  => Character { name: "", trade: :brass, species: :frog, hat: :boater }
  :menagerie    => Character { name: "", trade: :climber, species: :fox, hat: :boater }
  :hatstand     => Character { name: "", trade: :poet, species: :owl, hat: :fez }
  :inner_circle => Character { name: "", trade: :fiddler, species: :fox, hat: :top_hat }
  :star_chamber => Character { name: "", trade: :chemist, species: :owl, hat: :top_hat }
}

pub view Clubs(on.close) {
  <dialog.Dialog aria-labelledby="clubs" on.close={on.close()}>
    <div class="dialog-top">
      <h2 id="clubs">"Choose a club"</h2>
      <button class="ghost icon" aria-label="Close" on.click={on.close()}>
        <Icon name={icons.x}/>
      </button>
    </div>
    <ul>
      for level in Level.all { <Listing level={level} on.choose={on.close()}/> }
    </ul>
  </dialog.Dialog>
}

view Listing(level: Level, on.choose) {
  live standing = saves.progress.standing(level)
  live best = @standing.best else []

  <li data-club={level.name} class.current={level == address.ticket.level}>
    <Figure who={porter(level)} framing={:bust}/>
    <div class="about">
      <h3>{level.title}</h3>
      <p>
        "{level.quota_count()} quotas, {level.crowd} candidates"
        if @standing.best is not none { " · solved" }
      </p>
    </div>
    <div class="best" role="img" aria-label={@best.size.with_noun("seal", "seals")}>
      for seal in Seal.all { <WaxSeal seal={seal} is_kept={@best.has(seal)}/> }
    </div>
    <div class="choices">
      for ticket in @standing.unfinished key ticket.number {
        <a class="button small primary" href={address.link_to(ticket)} on.click={on.choose()}>
          "Resume No. {ticket.number}"
        </a>
      }
      if saves.progress.fresh_ticket(level, address.ticket) is some(ticket) {
        <a class="button small" href={address.link_to(ticket)} on.click={on.choose()}>
          "Begin No. {ticket.number}"
        </a>
      }
    </div>
  </li>
}
