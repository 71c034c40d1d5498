// Deals a puzzle from its ticket. Chance proposes charters and crowds until they make a fair one.
// Saved games hold only a ticket and moves, so any change to what's dealt would spoil them.
import random { Rng }
import ./character { Character, Circle, Hat, Species, Trade }
import ./charter { Charter, Quota }
import ./group { Group }
import ./largest { largest_club }
import ./level { Concerns, Level, Ticket }
import ./objection { objection_to }

// The most members that the clubroom can show.
pub const room_size = 12

const founder_count = 3

const names: List<Text> = """
  Ada Agnes Albert Alfie Amara Anton Basil Bea Bertie Bruno Cecil Clara Cora Cyril Daphne Dev Dora
  Edith Edgar Elsie Enid Ezra Felix Flora Gus Gwen Hattie Hector Hilda Hugo Ida Imran Iris Ivor
  Jasper Juno Kenji Kit Lena Lionel Lottie Mabel Mei Milo Monty Nell Nico Olive Omar Otto Pearl
  Percy Priya Quill Rufus Ruby Silas Sybil Tess Theo Una Vera Wilf Winnie Yusuf Zelda
  """.words()
  .list()
  .map(name => "{name}")

// The founders are the candidates who are members at the start. The guests come to the gala.
pub data Puzzle {
  secret: Charter,
  candidates: List<Character>,
  founders: List<Character>,
  guests: List<Character>,
}

pub fn deal(ticket: Ticket) -> Puzzle {
  var rng = random.stream(ticket.number, Int(ticket.level))
  level = ticket.level
  cast = rng.sample(names, 2 * level.crowd)
  loop {
    secret = propose_charter(edit rng, level) else continue
    candidates = propose_crowd(edit rng, secret, cast[..level.crowd])
    guests = propose_crowd(edit rng, secret, cast[level.crowd..])
    if not (is_a_squeeze(secret, candidates) and is_a_squeeze(secret, guests)) { continue }
    if not (is_varied(candidates) and every_quota_matters(secret, candidates)) { continue }

    founders = rng.sample(largest_club(secret, candidates), founder_count)
    return Puzzle { secret, candidates, founders, guests }
  }
}

// The largest club has to fill much of the room, and still leave several people outside.
fn is_a_squeeze(charter: Charter, crowd: [Character]) -> Bool {
  room_size / 2 <= largest_club(charter, crowd).size <= min(room_size, crowd.size - 4)
}

// A crowd of one kind would be dull, and would give the charter away.
fn is_varied(crowd: [Character]) -> Bool {
  Circle.all.all(circle => crowd.count(who => who.trade.circle == circle) >= 3)
    and Species.all.all(species => crowd.count(who => who.species == species) >= 3)
    and Hat.all.all(hat => crowd.count(who => who.hat == hat) >= 3)
}

// A quota that the others make needless could never be found.
fn every_quota_matters(charter: Charter, candidates: [Character]) -> Bool {
  charter.quotas.all(quota => {
    var rest = charter
    rest.strike(quota.group)
    objection_to(rest, charter, candidates) is not none
  })
}

// Returns none if the groups that came up don't nest, or one came up twice.
fn propose_charter(edit rng: Rng, level: Level) -> Charter? {
  var charter = Charter()
  var path: List<Quota> = [Quota { group: Group {}, limit: rng.between(8, 10) }]
  for depth in level.outline() {
    if depth > 0 {
      path.truncate(depth)
      path.push(try propose_inner_quota(edit rng, path[depth - 1], level.concerns))
    }

    if not charter.write(path[depth]) { return none }
  }

  if charter.quotas.size == level.quota_count() { charter } else { none }
}

fn propose_inner_quota(edit rng: Rng, outer: Quota, concerns: Concerns) -> Quota? {
  if outer.limit == 1 { return none }
  group = try rng.choice(narrower_groups(outer.group, concerns))
  limit = if outer.group == Group {} { rng.between(3, 5) } else { rng.between(1, outer.limit - 1) }
  Quota { group, limit }
}

// Returns the groups that ask for one thing more than this one does.
fn narrower_groups(group: Group, concerns: Concerns) -> List<Group> {
  var found: List<Group> = match group.calling {
    :anything => Circle.all.map(circle => Group { ..group, calling: :circle(circle) })
    :circle(circle) => Trade.all
      .filter(trade => trade.circle == circle)
      .map(trade => Group { ..group, calling: :trade(trade) })
    :trade(_) => []
  }

  if group.species is none and concerns != :callings {
    found += Species.all.map(species => Group { ..group, species })
  }

  if group.hat is none and concerns == :hats_too {
    found += Hat.all.map(hat => Group { ..group, hat })
  }

  found
}

// Much of a crowd is drawn from the charter's groups, or its inner ones would seldom overflow.
fn propose_crowd(edit rng: Rng, charter: Charter, cast: [Text]) -> List<Character> {
  groups = charter.quotas.map(quota => quota.group) + [Group {}, Group {}]
  crowd = cast.map(name => {
    group = groups[rng.below(groups.size)]
    someone_in(edit rng, group, name)
  })

  crowd.sorted_by(who => (Int(who.trade), Int(who.species), Int(who.hat)))
}

fn someone_in(edit rng: Rng, group: Group, name: Str) -> Character {
  trades = Trade.all.filter(trade => group.calling.includes(trade))
  Character {
    name,
    trade: trades[rng.below(trades.size)],
    species: group.species else Species.all[rng.below(Species.all.size)],
    hat: group.hat else Hat.all[rng.below(Hat.all.size)],
  }
}
