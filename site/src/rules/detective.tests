// A player for the tests, who finds a charter by deduction. It knows only what the page shows: the
// candidates, how many quotas there are and on what traits, and how each nomination went.
//
// No group's limit can be below the most of it that have been seen together, so the detective
// suspects each group of having just that limit. A theory is a set of suspects that nest and that
// explain every expulsion. It nominates to settle its doubts, until all its theories agree.
import ./character { Character }
import ./charter { Quota }
import ./group { Group }
import ./level { Level }
import ./minute { Minute }
import ./samples { every_group }

// After this many nominations with no new record, it stops juggling and pursues a single doubt.
const patience = 6

// A set of candidates, with a bit for each, since every puzzle has to be played in a test's time.
type People = u32

data Suspect { group: Group, people: People, limit: Int }

// Positions in the detective's list of suspects.
type Suspects = List<Int>

pub type Detective {
  quota_count: Int,
  candidates: List<Character>,
  room: List<People> = [],  // One bit each, with the longest-serving first.
  members: People = 0,
  suspects: List<Suspect> = [],
  expulsions: List<Suspects> = [],  // Each has the suspects that could have caused it.
  idle_turns: Int = 0,
}

pub type Step = nominate(name: Text) | submit(List<Quota>)

pub fn Detective.new(
  level: Level,
  candidates: List<Character>,
  founders: [Character],
) -> Detective {
  var detective = Detective { quota_count: level.quota_count(), candidates }
  for group in every_group() {
    if level.relevant_part(group) != group { continue }
    people = detective.those(who => group.includes(who))
    if people.count_ones() > 1 { detective.suspects.push(Suspect { group, people, limit: 1 }) }
  }

  detective.see_room(founders)
  detective
}

fn Detective.those(self, is_wanted: fn(Character) -> Bool) -> People {
  var people: People = 0
  for at, who in @candidates {
    if is_wanted(who) { people |= u32(1) << at }
  }

  people
}

fn Detective.bit_of(self, who: Character) -> People {
  u32(1) << (@candidates.find(who) else panic("only a candidate can be a member"))
}

pub fn Detective.observe(edit self, minute: Minute) {
  if minute.leaver is some(leaver) {
    (nominee, expelled) = (@bit_of(minute.nominee), @bit_of(leaver))
    var causes = Suspects()
    for at, suspect in @suspects {
      if suspect.shuts_out(nominee, @members) and @senior_in(suspect) == expelled {
        causes.push(at)
      }
    }

    @expulsions.push(causes)
  }

  @idle_turns += 1
  @see_room(minute.after())
}

// A group that outgrows its suspected limit can't have caused any of the expulsions so far.
fn Detective.see_room(edit self, people: [Character]) {
  @room = people.map(who => @bit_of(who))
  @members = @those(who => people.has(who))
  for at in 0..@suspects.size {
    count = @suspects[at].count(@members)
    if count <= @suspects[at].limit { continue }
    @suspects[at].limit = count
    @idle_turns = 0
    for edit causes in @expulsions { causes.retain(cause => cause != at) }
  }
}

fn Suspect.count(self, among: People) -> Int { (@people & among).count_ones() }

fn Suspect.shuts_out(self, who: People, members: People) -> Bool {
  (@people & who) != 0 and @count(members) >= @limit
}

fn Detective.senior_in(self, suspect: Suspect) -> People {
  @room.first_where(member => (member & suspect.people) != 0) else 0
}

// Looks at the simplest theories first, and submits only when no theory leaves a doubt.
pub fn Detective.next_step(self) -> Step {
  var theories = List<Suspects>()
  for size in 0..=@quota_count {
    theories = @theories([], size)
    if @best_nominee(theories) is some(who) { return :nominate(who.name) }
  }

  theory = theories.first() else panic("the true charter is always a theory")
  :submit(theory.map(at => Quota { group: @suspects[at].group, limit: @suspects[at].limit }))
}

// Every way to explain the remaining expulsions by adding no more than `spare` suspects to `start`.
fn Detective.theories(self, start: Suspects, spare: Int) -> List<Suspects> {
  causes = @expulsions
      .filter(causes => not causes.any(cause => start.has(cause)))
      .min_by(causes => causes.size)
    else return [start]
  if spare == 0 { return [] }
  causes
    .filter(cause => @nests(cause, start))
    .flat_map(cause => @theories(start + [cause], spare - 1))
}

fn Detective.nests(self, at: Int, theory: Suspects) -> Bool {
  not theory.any(other => @suspects[other].group.crosses(@suspects[at].group))
}

// Returns whoever would do most to settle the doubts, or none if there aren't any. A suspect is in
// doubt if it could be in the charter, and yet some theory would let it overflow.
fn Detective.best_nominee(self, theories: [Suspects]) -> Character? {
  var scores = List.filled(@candidates.size, 0)
  for at, suspect in @suspects {
    if not theories.any(theory => @could_have(theory, at)) { continue }
    theory = theories.first_where(theory => @can_overflow(suspect, theory)) else continue
    for place in 0..scores.size { scores[place] += @worth(u32(1) << place, suspect, theory) }
    if @idle_turns >= patience { break }
  }

  best = try scores.max()
  if best == 0 { none } else { @candidates[try scores.find(best)] }
}

// A theory with too few quotas may be missing one that hasn't expelled anybody yet.
fn Detective.could_have(self, theory: Suspects, at: Int) -> Bool {
  theory.has(at) or (theory.size < @quota_count and @nests(at, theory))
}

// Large groups that are nearly full come first. Someone who'd only replace another of the group is
// worth less, but does move the queue along. The weights were found by trial.
fn Detective.worth(self, who: People, suspect: Suspect, theory: Suspects) -> Int {
  if (who & suspect.people & ~@members) == 0 { return 0 }
  if not @fits(who, @members & suspect.people, theory) { return 0 }

  empty_seats = suspect.limit - suspect.count(@members)
  worth = suspect.people.count_ones() * (1 << (42 - 3 * empty_seats))
  if (@leaver_for(who, theory) & suspect.people) == 0 { worth } else { worth / 2 }
}

fn Detective.fits(self, who: People, members: People, theory: Suspects) -> Bool {
  not theory.any(at => @suspects[at].shuts_out(who, members))
}

fn Detective.can_overflow(self, suspect: Suspect, theory: Suspects) -> Bool {
  if suspect.people.count_ones() <= suspect.limit { return false }
  var chosen: People = 0, rest = suspect.people
  while rest != 0 {
    who = u32(1) << rest.trailing_zeros()
    rest ^= who
    if @fits(who, chosen, theory) { chosen |= who }
  }

  chosen.count_ones() > suspect.limit
}

fn Detective.leaver_for(self, who: People, theory: Suspects) -> People {
  smallest = theory
      .filter(at => @suspects[at].shuts_out(who, @members))
      .min_by(at => @suspects[at].limit)
    else return 0
  @senior_in(@suspects[smallest])
}
