// Heads and hats, in the coordinates of a figure. Every head's crown is near (50, 38).
import ../rules/character { Hat, Species }

const ink: Literal = "#241e2b"

pub view HeadArt(species: Species, is_glum: Bool = false) {
  match species {
    :fox => <Fox is_glum={is_glum}/>
    :owl => <Owl is_glum={is_glum}/>
    :frog => <Frog is_glum={is_glum}/>
  }
}

view Fox(is_glum: Bool) {
  <path d="M24 54L19 22l23 17zM76 54l5-32-23 17z" fill="#e2702c"/>
  <path d="M26 44l-3-15 11 9zM74 44l3-15-11 9z" fill="#5a2b1c"/>
  <path
    d="M50 35c16 0 26 10 27 20l7 10q-14 17-34 20-20-3-34-20l7-10c1-10 11-20 27-20z"
    fill="#ee8236"
  />
  <path d="M16 65q22-7 34 8 12-15 34-8-14 17-34 20-20-3-34-20z" fill="#fff6e6"/>
  <ellipse cx="50" cy="72" rx="4.5" ry="3.3" fill={ink}/>
  <Eye x={38} y={56} lid="#ee8236" is_glum={is_glum}/>
  <Eye x={62} y={56} lid="#ee8236" is_glum={is_glum}/>
  <Mouth shape={if is_glum { "M45 81q5-4 10 0" } else { "M44 78q6 4 12 0" }}/>
}

view Owl(is_glum: Bool) {
  <path d="M24 52l-3-22 18 9zM76 52l3-22-18 9z" fill="#6d5a72"/>
  <ellipse cx="50" cy="60" rx="29" ry="25" fill="#8c7890"/>
  <path
    d="M50 53c-9-13-25-6-25 7 0 12 14 19 25 20 11-1 25-8 25-20 0-13-16-20-25-7z"
    fill="#f2e7dc"
  />
  <circle cx="38" cy="59" r="8" fill="#f5c33b"/>
  <circle cx="62" cy="59" r="8" fill="#f5c33b"/>
  <Eye x={38} y={59} lid="#8c7890" is_glum={is_glum}/>
  <Eye x={62} y={59} lid="#8c7890" is_glum={is_glum}/>
  <path d="M50 63l5 4-5 9-5-9z" fill="#d9792a"/>
}

view Frog(is_glum: Bool) {
  <path d="M50 36c20 0 32 16 32 30 0 13-14 18-32 18s-32-5-32-18c0-14 12-30 32-30z" fill="#74b84f"/>
  <path d="M19 70q31 12 62 0-4 14-31 14T19 70z" fill="#d5e8a0"/>
  for x in [29, 71] {
    <circle cx={x} cy="50" r="12" fill="#74b84f"/>
    <circle cx={x} cy="50" r="8" fill="#fffdf2"/>
    <Eye x={x} y={50} lid="#5a9a3c" is_glum={is_glum}/>
  }
  <path d="M46 60v1M54 60v1" stroke={ink} stroke-width="1.8" stroke-linecap="round"/>
  <Mouth shape={if is_glum { "M32 75q18-11 36 0" } else { "M28 67q22 14 44 0" }}/>
}

view Eye(x: Int, y: Int, lid: Literal, is_glum: Bool) {
  <circle cx={x} cy={y} r="4" fill={ink}/>
  <circle cx={x + 1} cy={y - 1} r="1.2" fill="#fff"/>
  if is_glum {
    <path d="M{x - 8} {y}a8 8 0 0 1 16 0z" fill={lid}/>
    <path d="M{x - 6} {y}h12" stroke={ink} stroke-width="1.5" stroke-linecap="round"/>
  }
}

view Mouth(shape: Literal) {
  <path d={shape} fill="none" stroke={ink} stroke-width="1.8" stroke-linecap="round"/>
}

pub view HatArt(hat: Hat) {
  match hat {
    :top_hat => {
      <path d="M36 39l-2-28q16-5 32 0l-2 28z" fill="#2a2532" stroke="#6b6478" stroke-width="0.8"/>
      <path d="M35.4 30h29.2l-.5 7H35.9z" fill="#c9c3d6"/>
      <path
        d="M26 36q24 4 48 0 0 7-24 7t-24-7z"
        fill="#1b1721"
        stroke="#6b6478"
        stroke-width="0.8"
      />
    }
    :fez => {
      <path d="M35 40l4-23q11-3 22 0l4 23q-15 4-30 0z" fill="#d22f2f"/>
      <ellipse cx="50" cy="17" rx="11" ry="2.5" fill="#9c1f24"/>
      <path d="M50 17q14-1 15 11" fill="none" stroke="#f5c33b" stroke-width="1.5"/>
      <path d="M65 26l3 10h-6z" fill="#f5c33b"/>
    }
    :boater => {
      <ellipse cx="50" cy="38" rx="29" ry="5" fill="#dcc07a"/>
      <path d="M33 38V25q17-4 34 0v13q-17 3-34 0z" fill="#f3e0a6"/>
      <path d="M33 31q17 3 34 0v7q-17 3-34 0z" fill="#1f7d80"/>
    }
  }
}
