// The committee's objection to a draft, with the people who show that it's wrong.
import ../art/figure { Figure }
import ../rules/objection { Objection }

pub view ObjectionNote(objection: Objection, number: Int) {
  live count = objection.people.size

  <p>
    <strong>"Draft {number} was rejected. "</strong>
    if objection.is_draft_too_lax {
      "It let these {@count} be members together, and the charter doesn’t."
    } else {
      "The charter lets these {@count} be members together, and that draft didn’t."
    }
  </p>
  <ul>
    for who in objection.people {
      <li data-tip={who.description()}><Figure who={who} framing={:bust}/>{who.name}</li>
    }
  </ul>
}
