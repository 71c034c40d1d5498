import ./character { Hat, Species, Trade }
import ./group { Group }
import ./samples { SmallLimit, crowd_of, five_musicians_two_brass, someone, tight_charter }

// A poet, three fiddlers and two brass players, so that both quotas are full.
fn full_club() -> Club {
  var club = Club(five_musicians_two_brass())
  trades: List<Trade> = [:poet, :fiddler, :brass, :fiddler, :brass, :fiddler]
  for i, trade in trades {
    expect club.nominate(someone("{trade.name} {i}", trade)) is none
  }

  club
}

test "a sixth musician puts out the longest-serving musician" {
  var club = full_club()
  expect club.nominate(someone("new", :fiddler))?.name == "fiddler 1"
}

test "when two groups overflow, the smaller one loses a member" {
  var club = full_club()
  expect club.nominate(someone("new", :brass))?.name == "brass 2"
  expect club.members.map(who => who.name)
    == ["poet 0", "fiddler 1", "fiddler 3", "brass 4", "fiddler 5", "new"]
}

test "a member who comes back is the most junior" {
  var club = full_club()
  _ = club.nominate(someone("new", :brass))
  expect club.nominate(someone("brass 2", :brass))?.name == "brass 4"
  expect club.nominate(someone("brass 4", :brass))?.name == "new"
}

// This model knows nothing of groups. It puts out the first member whose leaving mends everything.
test "the leaver is the most senior member who could make room" (
  quotas: List<(Group, SmallLimit)>,
  traits: List<(Trade, Species, Hat)>,
) {
  charter = tight_charter(quotas)
  var club = Club(charter)
  for nominee in crowd_of(traits) {
    crowd = club.members + [nominee]
    leaver = if charter.permits(crowd) {
      none
    } else {
      crowd.first_where(who => charter.permits(crowd.filter(other => other != who)))
    }

    expect club.nominate(nominee) == leaver
    expect charter.permits(club.members)
  }
}
