// The characters who want to join, and the traits that a charter can care about.

pub table Circle | one: Str   | many: Str {
  musician       | "musician" | "musicians"
  scholar        | "scholar"  | "scholars"
  explorer       | "explorer" | "explorers"
}

pub table Trade | circle: Circle | one: Str       | many: Str {
  brass         | :musician      | "brass player" | "brass players"
  fiddler       | :musician      | "fiddler"      | "fiddlers"
  chemist       | :scholar       | "chemist"      | "chemists"
  poet          | :scholar       | "poet"         | "poets"
  sailor        | :explorer      | "sailor"       | "sailors"
  climber       | :explorer      | "climber"      | "climbers"
}

pub table Species | one: Str | many: Str {
  fox             | "fox"    | "foxes"
  owl             | "owl"    | "owls"
  frog            | "frog"   | "frogs"
}

pub table Hat | one: Str  | many: Str {
  top_hat     | "top hat" | "top hats"
  fez         | "fez"     | "fezzes"
  boater      | "boater"  | "boaters"
}

// Two characters may have all the same traits, but no two in one crowd have the same name.
pub data Character { key name: Text, trade: Trade, species: Species, hat: Hat }

pub fn Character.description(self) -> Text { "{@species.one} {@trade.one} in a {@hat.one}" }
