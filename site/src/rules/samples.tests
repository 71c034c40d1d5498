// The brief's own example, and some characters to try it on.
import ./character { Character, Circle, Hat, Species, Trade }
import ./charter { Charter, Quota }
import ./group { Calling, Group }

pub const musicians = Group { calling: :circle(:musician) }
pub const brass = Group { calling: :trade(:brass) }
pub const foxes = Group { species: :fox }

pub fn every_group() -> List<Group> {
  callings = [Calling.anything]
    + Circle.all.map(circle => Calling.circle(circle))
    + Trade.all.map(trade => Calling.trade(trade))
  var groups = callings.map(calling => Group { calling })
  groups += groups.flat_map(group => Species.all.map(species => Group { ..group, species }))
  groups + groups.flat_map(group => Hat.all.map(hat => Group { ..group, hat }))
}

pub fn one_of_each() -> List<Character> {
  Trade.all.flat_map(trade => Species.all.flat_map(species => {
    Hat.all.map(hat => Character { name: "", trade, species, hat })
  }))
}

pub fn someone(name: Str, trade: Trade, species: Species = :fox, hat: Hat = :fez) -> Character {
  Character { name, trade, species, hat }
}

pub fn names_of(people: [Character]) -> Text { people.map(who => who.name).join(" ") }

// Leaves out any quota that doesn't nest with those before it.
pub fn charter_of(quotas: [Quota]) -> Charter {
  var charter = Charter()
  for quota in quotas { _ = charter.write(quota) }
  charter
}

pub fn five_musicians_two_brass() -> Charter {
  charter_of([Quota { group: musicians, limit: 5 }, Quota { group: brass, limit: 2 }])
}

// Generated quotas have small limits, so that a few characters can overflow them.
pub type SmallLimit = Int where 1 <= it <= 3

pub fn tight_charter(quotas: [(Group, SmallLimit)]) -> Charter {
  charter_of(quotas.map(((group, limit)) => Quota { group, limit }))
}

pub fn crowd_of(traits: [(Trade, Species, Hat)]) -> List<Character> {
  List.filled_by(traits.size, i => someone("No. {i}", traits[i].0, traits[i].1, traits[i].2))
}

// Every club that could be picked from the first eight candidates.
pub fn selections(candidates: [Character]) -> List<List<Character>> {
  var found: List<List<Character>> = [[]]
  for who in candidates.first_items(8) { found += found.map(people => people + [who]) }
  found
}
