// A group is everyone who fits a description, such as "fox musicians in fezzes".
import ./character { Character, Circle, Hat, Species, Trade }

pub type Calling = anything | circle(Circle) | trade(Trade)

// A trait that's left out doesn't matter, so `Group {}` is the whole club.
pub data Group { calling: Calling = :anything, species: Species? = none, hat: Hat? = none }

pub fn Calling.includes(self, trade: Trade) -> Bool {
  match self {
    :anything => true
    :circle(circle) => trade.circle == circle
    :trade(wanted) => trade == wanted
  }
}

fn Calling.is_within(self, outer: Calling) -> Bool {
  match self {
    :trade(trade) => outer.includes(trade)
    else => outer == :anything or outer == self
  }
}

pub fn Group.includes(self, who: Character) -> Bool {
  @calling.includes(who.trade)
    and (@species is none or @species == who.species)
    and (@hat is none or @hat == who.hat)
}

pub fn Group.head_count(self, people: [Character]) -> Int { people.count(who => @includes(who)) }

// A group is within itself.
pub fn Group.is_within(self, outer: Group) -> Bool {
  @calling.is_within(outer.calling)
    and (outer.species is none or outer.species == @species)
    and (outer.hat is none or outer.hat == @hat)
}

pub fn Group.is_apart_from(self, other: Group) -> Bool {
  not (@calling.is_within(other.calling) or other.calling.is_within(@calling))
    or (@species is not none and other.species is not none and @species != other.species)
    or (@hat is not none and other.hat is not none and @hat != other.hat)
}

// Groups cross if they overlap and neither is within the other. No charter has two that do.
pub fn Group.crosses(self, other: Group) -> Bool {
  not (@is_within(other) or other.is_within(self) or @is_apart_from(other))
}

// Comparing two descriptions tells the truth about the characters who fit them.
pub proof fn descriptions_are_truthful(a: Group, b: Group, who: Character) {
  claim if a.is_within(b) and a.includes(who) { b.includes(who) }
  claim if a.is_apart_from(b) { not (a.includes(who) and b.includes(who)) }
}

// The smallest group that has both of them.
pub fn shared_by(a: Character, b: Character) -> Group {
  claim result.includes(a) and result.includes(b)
  claim every group: Group {
    if group.includes(a) and group.includes(b) { result.is_within(group) }
  }

  Group {
    calling: if a.trade == b.trade {
      :trade(a.trade)
    } else if a.trade.circle == b.trade.circle {
      :circle(a.trade.circle)
    } else {
      :anything
    },
    species: if a.species == b.species { a.species } else { none },
    hat: if a.hat == b.hat { a.hat } else { none },
  }
}

pub fn Group.label(self) -> Text { @noun(is_one: false) }

// What a quota on this group is said to be on.
pub fn Group.subject(self) -> Text {
  if self == Group {} { "the whole club" } else { @label() }
}

// Gives "1 owl in a fez" or "2 owls in fezzes".
pub fn Group.counted(self, count: Int) -> Text { "{count} {@noun(is_one: count == 1)}" }

fn Group.noun(self, is_one: Bool = false) -> Text {
  calling = match @calling {
    :anything => none
    :circle(circle) => some(if is_one { circle.one } else { circle.many })
    :trade(trade) => some(if is_one { trade.one } else { trade.many })
  }

  noun: Text = match (@species, calling) {
    (some(species), some(word)) => "{species.one} {word}"
    (some(species), none) => if is_one { species.one } else { species.many }
    (none, some(word)) => word
    (none, none) => if is_one { "member" } else { "members" }
  }

  hat = @hat else return noun
  if is_one { "{noun} in a {hat.one}" } else { "{noun} in {hat.many}" }
}
