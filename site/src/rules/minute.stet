// The record of one nomination, and whether a draft explains it.
import ./character { Character }
import ./charter { Charter, Quota }
import ./club { Club, is_overfull, must_go }

// `before` are the members whom the nominee found in the room, with the longest-serving first.
pub type Minute {
  pub readonly before: List<Character>,
  pub readonly nominee: Character,
  pub readonly leaver: Character?,
}
  claim @before.all_distinct(who => who) and not @before.has(@nominee)

pub fn Minute.new(before: List<Character>, nominee: Character, leaver: Character?) -> Minute {
  proved require before.all_distinct(who => who) and not before.has(nominee)

  Minute { before, nominee, leaver }
}

pub fn Minute.everyone(self) -> List<Character> { @before + [@nominee] }

// The members who were left, in order of seniority.
pub spec fn Minute.stayers(self) -> [Character] {
  (@before + [@nominee]).filter(who => @leaver != who)
}

pub fn Minute.after(self) -> List<Character> {
  claim result == @stayers()

  @everyone().filter(who => @leaver != who)
}

// A club vacates a seat and a minute drops a person, which is the same since nobody has two seats.
pub proof fn only_the_leaver_goes(minute: Minute, members: [Character]) {
  spec crowd = minute.before + [minute.nominee]

  require match minute.leaver {
    none => members == crowd
    some(leaver) => any at in 0..crowd.size { leaver == crowd[at] and members == crowd.without(at) }
  }

  claim members == minute.stayers()

  prove every at in 0..crowd.size {
    if minute.leaver == crowd[at] { crowd.without(at) == minute.stayers() }
  } by {
    prove crowd == crowd[..at] + [crowd[at]] + crowd[at + 1..]
    filter_all(crowd[..at], who => minute.leaver != who)
    filter_all(crowd[at + 1..], who => minute.leaver != who)
  }
}

// Whether the seniority rule puts out this member, or nobody if that's none.
pub spec fn is_outcome(charter: Charter, people: [Character], leaver: Character?) -> Bool {
  match leaver {
    none => every quota in charter.quotas { not is_overfull(quota, people) }
    some(who) => any at in 0..people.size { must_go(charter, people, at) and people[at] == who }
  }
}

// Whether this is what would happen in a club that kept the charter.
pub spec fn Minute.follows(self, charter: Charter) -> Bool {
  charter.permits(@before) and is_outcome(charter, @before + [@nominee], @leaver)
}

pub type Mismatch = forbids(Quota) | would_expel(Character) | would_keep_everyone

// Returns none if a club that kept this draft would have done just the same.
pub fn Minute.mismatch(self, draft: Charter) -> Mismatch? {
  claim (result is none) == @follows(draft)
  claim terminates
  claim never panics

  // The reason that it gives is true.
  claim match result {
    none => true
    some(:forbids(quota)) => draft.quotas.has(quota) and is_overfull(quota, @before)
    some(:would_expel(who)) => @leaver != who and is_outcome(draft, @before + [@nominee], who)
    some(:would_keep_everyone) =>
      @leaver is not none and is_outcome(draft, @before + [@nominee], none)
  }

  if draft.quotas.first_where(quota => not quota.holds_for(@before)) is some(broken) {
    return :forbids(broken)
  }

  var club = Club.founded_by(draft, @before)
  predicted = club.nominate(@nominee)
  if predicted == @leaver { return none }
  if predicted is some(who) { :would_expel(who) } else { :would_keep_everyone }
}
