// How the game stands with each of the three seals.
import ../art/wax_seal { WaxSeal }
import ../rules/seals { Seal, reckoning }
import ../state/address
import ../state/current

pub view Awards() {
  live status = if current.phase == :finished { "won" } else { "still to be won" }

  <section class="awards" aria-labelledby="awards">
    <header class="heading">
      <h2 id="awards">"Seals"</h2>
      <p>"{current.seals.size} of {Seal.all.size} {@status}"</p>
    </header>
    if current.game.has_given_up { <p class="forfeit">"Giving up lost all three."</p> }
    <ul>
      for seal in Seal.all {
        <li>
          <WaxSeal seal={seal} is_kept={current.seals.has(seal)}/>
          <div>
            <h3>
              {seal.title} if not current.seals.has(seal) { ", lost" }
            </h3>
            <p>{standing(seal)}</p>
          </div>
        </li>
      }
    </ul>
  </section>
}

fn standing(seal: Seal) -> Text {
  game = current.game
  nominations = game.minutes.size.with_noun("nomination", "nominations")
  guests = game.gala_expulsions.with_noun("guest", "guests")
  closings = game.early_closings.with_noun("early closing", "early closings")
  drafts = game.rejections.size.with_noun("draft", "drafts")
  clues = game.clues.size.with_noun("clue", "clues")
  match seal {
    :thrift if not game.clues.is_empty() => "{reckoning(game, address.ticket.level)}."
    :thrift => "{nominations} in the inquiry, against a par of {address.ticket.level.par}."
    :insight if not game.clues.is_empty() => "{clues} given, and {drafts} rejected."
    :insight if game.rejections.is_empty() and not game.has_given_up =>
      "Your first draft was accepted."
    :insight => "{drafts} rejected."
    :tact => "{guests} expelled, and {closings}."
  }
}
