// The record of one nomination.
import ./character { Character }

// `before` are the members whom the nominee found in the room, with the longest-serving first.
pub data Minute { before: List<Character>, nominee: Character, leaver: Character? }

pub fn Minute.everyone(self) -> List<Character> { @before + [@nominee] }

pub fn Minute.after(self) -> List<Character> { @everyone().filter(who => @leaver != who) }
