// The record of one nomination, and whether a draft explains it.
import ./character { Character }
import ./charter { Charter, Quota }
import ./club { Club }

// `before` are the members whom the nominee found in the room, with the longest-serving first.
pub data Minute { before: List<Character>, nominee: Character, leaver: Character? }

pub fn Minute.everyone(self) -> List<Character> { @before + [@nominee] }

pub fn Minute.after(self) -> List<Character> { @everyone().filter(who => @leaver != who) }

pub type Mismatch = forbids(Quota) | would_expel(Character) | would_keep_everyone

// Returns none if a club that kept this draft would have done just the same.
pub fn Minute.mismatch(self, draft: Charter) -> Mismatch? {
  if draft.quotas.first_where(quota => not quota.holds_for(@before)) is some(broken) {
    return :forbids(broken)
  }

  var club = Club.founded_by(draft, @before)
  predicted = club.nominate(@nominee)
  if predicted == @leaver { return none }
  if predicted is some(who) { :would_expel(who) } else { :would_keep_everyone }
}
