// The puzzle that the page's address names.
import router
import ../rules/level { CharterNumber, Level, Ticket }
import ./saves

pub live ticket = ticket_in_address() else saves.resumed

pub live is_link_broken = ticket_in_address() is none
  and (router.query("club") is not none or router.query("charter") is not none)

fn ticket_in_address() -> Ticket? {
  level = try Level.from_name(try router.query("club"))
  number = try (try router.query("charter")).to_int()
  Ticket { level, number: try CharterNumber.of(number) }
}

pub fn link_to(puzzle: Ticket) -> Href { "?club={puzzle.level.name}&charter={puzzle.number}" }
