import ./character { Hat, Species, Trade }
import ./group { Group }
import ./samples {
  SmallLimit, brass, charter_of, crowd_of, five_musicians_two_brass, musicians, selections,
  tight_charter,
}

// Four brass players and four fiddlers, all of whom are foxes.
fn band() -> List<Character> {
  crowd_of(
    List.filled_by(8, i => (if i < 4 { Trade.brass } else { :fiddler }, Species.fox, Hat.fez))
  )
}

fn judge(outer: Group, outer_limit: Int, brass_limit: Int) -> Objection? {
  draft = charter_of([
    Quota { group: outer, limit: outer_limit },
    Quota { group: brass, limit: brass_limit },
  ])

  objection_to(draft, five_musicians_two_brass(), band())
}

test "other words for the same limits are accepted" {
  expect judge(musicians, 5, 2) is none
  expect judge(Group {}, 5, 2) is none
}

test "a limit that's off by one is met with three brass players, or with two" {
  expect judge(musicians, 5, 3) == Objection { people: band()[..3].list(), is_draft_too_lax: true }
  expect judge(musicians, 5, 1) == Objection { people: band()[..2].list(), is_draft_too_lax: false }
}

test "there's an objection just when some selection tells the charters apart" (
  first: List<(Group, SmallLimit)>,
  second: List<(Group, SmallLimit)>,
  traits: List<(Trade, Species, Hat)>,
) {
  (draft, secret) = (tight_charter(first), tight_charter(second))
  crowd = crowd_of(traits.first_items(8))
  agree = selections(crowd).all(people => draft.permits(people) == secret.permits(people))
  expect (objection_to(draft, secret, crowd) is none) == agree
}
