import ./character { Hat, Species, Trade }
import ./group { Group }
import ./samples { SmallLimit, crowd_of, five_musicians_two_brass, selections, tight_charter }

fn most_from(trades: [Trade]) -> Int {
  crowd = crowd_of(trades.map(trade => (trade, Species.fox, Hat.fez)))
  largest_club(five_musicians_two_brass(), crowd).size
}

test "the largest club depends on who's available" {
  expect most_from([]) == 0
  expect most_from([:brass, :brass, :brass, :brass, :brass, :fiddler]) == 3
  expect most_from([:brass, :brass, :brass, :fiddler, :fiddler, :fiddler, :fiddler]) == 5
  expect most_from([:brass, :brass, :brass, :poet, :poet, :sailor]) == 5
}

test "trying every selection finds none that's larger" (
  quotas: List<(Group, SmallLimit)>,
  traits: List<(Trade, Species, Hat)>,
) {
  charter = tight_charter(quotas)
  crowd = crowd_of(traits.first_items(8))
  sizes = selections(crowd).filter(people => charter.permits(people)).map(people => people.size)
  expect sizes.max() == largest_club(charter, crowd).size
}
