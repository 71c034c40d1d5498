// How to play, with a worked example.
import icons { Icon }
import widgets/dialog
import ../rules/character { Character }
import ../rules/group { Group }
import ../rules/minute { Minute }
import ../rules/seals { clue_price }
import ./room { Room }

// The example's charter allows five musicians, of whom two may play brass.
const example = Minute(
  before: [
    Character { name: "Vera", trade: :fiddler, species: :owl, hat: :boater },
    Character { name: "Otto", trade: :brass, species: :frog, hat: :top_hat },
    Character { name: "Kit", trade: :poet, species: :fox, hat: :fez },
    Character { name: "Mei", trade: :fiddler, species: :fox, hat: :top_hat },
    Character { name: "Gus", trade: :brass, species: :owl, hat: :fez },
    Character { name: "Ida", trade: :fiddler, species: :frog, hat: :fez },
  ],
  nominee: Character { name: "Bea", trade: :brass, species: :fox, hat: :boater },
  leaver: Character { name: "Otto", trade: :brass, species: :frog, hat: :top_hat },
)

pub view Help(on.close) {
  <dialog.Dialog aria-labelledby="help" on.close={on.close()}>
    <div class="dialog-top">
      <h2 id="help">"How to play"</h2>
      <button class="ghost icon" aria-label="Close" on.click={on.close()}>
        <Icon name={icons.x}/>
      </button>
    </div>
    <p>
      "Every nominee gets in. But a secret charter limits some groups, and if one overflows, "
      <strong>"the longest-serving member of the smallest overfull group must go."</strong>
    </p>
    <figure>
      <div class="example">
        <Room
          members={example.after()}
          nomination={copy example}
          spotlight={Group {}}
          phase={:inquiry}
        />
      </div>
      <figcaption>
        "Say the charter allows five musicians, of whom two may play brass. Bea overflows both "
        "groups. Brass is the smaller, so Otto goes, though Vera has served longer."
      </figcaption>
    </figure>
    <ol>
      <li>
        <strong>"Nominate. "</strong>
        "See who leaves, and what the two have in common. Nominate the leaver again to find "
        "more of that group, or clear the room to test an idea."
      </li>
      <li>
        <strong>"Draft the charter. "</strong>
        "Pick traits to describe a group, and give it a limit. Any two groups are apart, or one is "
        "inside the other. The minutes mark each nomination that your draft can’t explain."
      </li>
      <li>
        <strong>"Put it to the committee. "</strong>
        "Any wording that comes to the same thing passes. "
        "A wrong draft is sent back with an example. The minutes keep each objection, and mark it "
        "while your draft is still wrong about its people."
      </li>
      <li>
        <strong>"Hold the gala. "</strong>
        "From a new crowd, assemble the largest club that the charter permits."
      </li>
    </ol>
    <p>
      "You can set the room from the minutes, for free. Pick a nomination and choose "
      <strong>"Carry on from here"</strong>
      " to get its members back, in the same order. Or choose "
      <strong>"Bring them in"</strong>
      " on an objection, which is offered if the charter lets its people be members together."
    </p>
    <p>
      "There are three seals to win: "
      <strong>"Thrift"</strong>
      " for finding the charter within par, "
      <strong>"Insight"</strong> " for having no clue and no draft rejected, and "
      <strong>"Tact"</strong> " for a gala with nobody expelled and the doors not closed too soon."
    </p>
    <p>
      "If you’re stuck, " <strong>"ask the secretary. "</strong>
      "She names a group in the charter, tells its limit, or rules out one of yours. Any clue loses "
      "Insight, and each counts as {clue_price} nominations against par. Her clues stay in the minutes, "
      "and picking one spotlights its group. If your draft would pass, she takes it to the committee "
      "for nothing."
    </p>
    <p>
      "Or " <strong>"give up, "</strong>
      "to see the charter and go on to the gala. That loses all three seals, and the club doesn’t "
      "count as solved."
    </p>
  </dialog.Dialog>
}
