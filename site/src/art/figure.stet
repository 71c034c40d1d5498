// Draws a character from its traits, on a canvas that's 100 wide and 160 tall. The coat shows the
// circle, and what's carried shows the trade.
import ../rules/character { Character, Circle }
import ./heads { HatArt, HeadArt }
import ./props { PropArt }

pub table Framing | view_box: Literal {
  whole           | "0 0 100 160"
  bust            | "2 6 96 126"
  face            | "14 10 72 76"
}

// The picture is decoration, so whoever draws it has to name the character in words.
pub view Figure(who: Character, framing: Framing, is_glum: Bool = false) {
  <svg class="figure" viewBox={framing.view_box} aria-hidden="true">
    if framing == :whole { <Legs/> }
    <CoatArt circle={who.trade.circle}/>
    <HeadArt species={who.species} is_glum={is_glum}/>
    <HatArt hat={who.hat}/>
    if framing != :face { <PropArt trade={who.trade}/> }
  </svg>
}

view Legs() {
  <ellipse cx="50" cy="155" rx="30" ry="4.5" fill="#000" opacity="0.3"/>
  <path d="M36 134h11v18H36zM53 134h11v18H53z" fill="#2b2733"/>
  <path d="M47 156H29q0-7 9-7h9zM53 156h18q0-7-9-7h-9z" fill="#120f16"/>
}

table coat_color(circle: Circle) -> Literal {
  :musician => "#b8324b"
  :scholar  => "#3567b5"
  :explorer => "#d9a531"
}

pub view CoatArt(circle: Circle) {
  <path d="M22 132C19 98 30 78 50 78s31 20 28 54q0 8-8 8H30q-8 0-8-8z" fill={coat_color(circle)}/>
  <path d="M35 82l15 30 15-30-4 15-11 19-11-19z" fill="#000" opacity="0.22"/>
  <path d="M39 80h22l-11 28z" fill="#fbf3df"/>
  <path d="M50 88l-8-4v9zM50 88l8-4v9z" fill="#241e2b"/>
  <path d="M50 121v.1M50 130v.1" stroke="#fbe9b0" stroke-width="3.5" stroke-linecap="round"/>
}
