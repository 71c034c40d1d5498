// A group is everyone who fits a description, such as "fox musicians in fezzes".
import ./character { Character, Circle, Hat, Species, Trade }

pub type Calling = anything | circle(Circle) | trade(Trade)

// A trait that's left out doesn't matter, so `Group {}` is the whole club.
pub data Group { calling: Calling = :anything, species: Species? = none, hat: Hat? = none }

pub fn Calling.includes(self, trade: Trade) -> Bool {
  match self {
    :anything => true
    :circle(circle) => trade.circle == circle
    :trade(wanted) => trade == wanted
  }
}

fn Calling.is_within(self, outer: Calling) -> Bool {
  match self {
    :trade(trade) => outer.includes(trade)
    else => outer == :anything or outer == self
  }
}

pub fn Group.includes(self, who: Character) -> Bool {
  @calling.includes(who.trade)
    and (@species is none or @species == who.species)
    and (@hat is none or @hat == who.hat)
}

pub fn Group.head_count(self, people: [Character]) -> Int { people.count(who => @includes(who)) }

// A group is within itself.
pub fn Group.is_within(self, outer: Group) -> Bool {
  @calling.is_within(outer.calling)
    and (outer.species is none or outer.species == @species)
    and (outer.hat is none or outer.hat == @hat)
}

pub fn Group.is_apart_from(self, other: Group) -> Bool {
  not (@calling.is_within(other.calling) or other.calling.is_within(@calling))
    or (@species is not none and other.species is not none and @species != other.species)
    or (@hat is not none and other.hat is not none and @hat != other.hat)
}

// Groups cross if they overlap and neither is within the other. No charter has two that do.
pub fn Group.crosses(self, other: Group) -> Bool {
  not (@is_within(other) or other.is_within(self) or @is_apart_from(other))
}

// Comparing two descriptions tells the truth about the characters who fit them.
pub proof fn descriptions_are_truthful(a: Group, b: Group, who: Character) {
  claim if a.is_within(b) and a.includes(who) { b.includes(who) }
  claim if a.is_apart_from(b) { not (a.includes(who) and b.includes(who)) }
}

pub fn Group.label(self) -> Text {
  people = match @calling {
    :anything => none
    :circle(circle) => some(circle.many)
    :trade(trade) => some(trade.many)
  }

  noun: Text = match (@species, people) {
    (some(species), some(many)) => "{species.one} {many}"
    (some(species), none) => species.many
    (none, some(many)) => many
    (none, none) => "members"
  }

  if @hat is some(hat) { "{noun} in {hat.many}" } else { noun }
}
