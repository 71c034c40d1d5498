// The five clubs, from the easiest to the hardest.
import ./group { Group }

// The traits that a club's charter may mention.
pub type Concerns = callings | species_too | hats_too

// `crowd` is how many candidates there are, and `par` is the most nominations that earn a seal.
pub table Level | title: Str         | concerns: Concerns | crowd: Int | par: Int {
  tuning_fork   | "The Tuning Fork"  | :callings          | 14         | 18
  menagerie     | "The Menagerie"    | :species_too       | 18         | 26
  hatstand      | "The Hatstand"     | :hats_too          | 21         | 38
  inner_circle  | "The Inner Circle" | :hats_too          | 24         | 46
  star_chamber  | "The Star Chamber" | :hats_too          | 28         | 62
}

// The charter's outline, with a number for each quota. A 0 is a quota on the whole club, a 1 is on
// a group with one trait, and each higher number narrows the last group that had the number below.
pub fn Level.outline(self) -> List<Int> {
  match self {
    :tuning_fork => [1, 2]
    :menagerie => [1, 2, 1]
    :hatstand => [0, 1, 2, 1]
    :inner_circle => [1, 2, 3, 1, 2]
    :star_chamber => [0, 1, 2, 3, 1, 2, 2]
  }
}

pub fn Level.next(self) -> Level? { Level.all.get(Int(self) + 1) }

pub fn Level.quota_count(self) -> Int { @outline().size }

pub type CharterNumber = Int where 1 <= it <= 999, "Charters are numbered from 1 to 999."

// A ticket names one puzzle, which is the same for everyone who plays it.
pub data Ticket { level: Level, number: CharterNumber }

// Leaves out the traits that this club's charter can't mention.
pub fn Level.relevant_part(self, group: Group) -> Group {
  match @concerns {
    :callings => Group { calling: group.calling }
    :species_too => Group { ..group, hat: none }
    :hats_too => group
  }
}

test "a group's relevant part has no trait that the charter can't mention" {
  owl_poets = Group { calling: :trade(:poet), species: :owl }
  in_fezzes = Group { ..owl_poets, hat: :fez }
  expect Level.tuning_fork.relevant_part(in_fezzes).label() == "poets"
  expect Level.menagerie.relevant_part(in_fezzes) == owl_poets
  expect Level.hatstand.relevant_part(in_fezzes) == in_fezzes
}
