// The clubroom's wall and its door.

// The wall is cropped to fit, from its bottom left corner. Its paper is the current color.
pub view Wall(has_bunting: Bool) {
  <svg viewBox="0 0 1400 190" preserveAspectRatio="xMinYMax slice" aria-hidden="true">
    <radialGradient id="lamplight">
      <stop stop-color="#ffe6a3" stop-opacity="0.55"/>
      <stop offset="1" stop-color="#ffe6a3" stop-opacity="0"/>
    </radialGradient>
    <rect width="1400" height="190" fill="currentColor"/>
    for stripe in 0..50 {
      <rect x={stripe * 28} width="12" height="190" fill="#ffffff10"/>
    }
    <rect y="122" width="1400" height="68" fill="#68412a"/>
    for panel in 0..20 {
      <rect x={panel * 70 + 8} y="136" width="54" height="36" fill="#5a3622" stroke="#7d5135"/>
    }
    <path d="M0 122h1400" stroke="#8c5d3b" stroke-width="7"/>
    <path d="M0 186h1400" stroke="#3d2315" stroke-width="8"/>
    for x in [250, 540, 830, 1120] { <Lamp x={x}/> }
    for x in [395, 975] { <NightWindow x={x}/> }
    <Seascape x={685}/>
    <Clock x={1270}/>
    if has_bunting {
      for swag in 0..7 { <Bunting x={160 + swag * 180}/> }
    }
  </svg>
}

view Bunting(x: Int) {
  <g transform="translate({x} 2)">
    <path d="M0 0q90 36 180 0" fill="none" stroke="#f6edd6" stroke-width="1.5"/>
    for flag in 1..9 {
      <path
        d="M{flag * 20 - 8} {flag * (9 - flag) * 8 / 9}h16l-8 18z"
        fill="hsl({flag * 67} 75% 66%)"
      />
    }
  </g>
}

view Lamp(x: Int) {
  <g transform="translate({x} 30)">
    <circle r="80" fill="url(#lamplight)"/>
    <path d="M0 6v16q0 7-8 5" fill="none" stroke="#d6ab54" stroke-width="3"/>
    <path d="M-8-12H8l7 20h-30z" fill="#fff0c2"/>
  </g>
}

view NightWindow(x: Int) {
  <g transform="translate({x} 0)">
    <path d="M-42 116V48a42 38 0 0 1 84 0v68z" fill="#24365e" stroke="#e6d7b3" stroke-width="4"/>
    <path
      d="M-22 34v.1M18 28v.1M28 76v.1M-12 84v.1M-30 64v.1"
      stroke="#fff"
      stroke-width="2.5"
      stroke-linecap="round"
    />
    <path d="M0 10v106M-42 54h84" stroke="#e6d7b3" stroke-width="3"/>
    <path d="M-58 4h34q-2 50-24 74l4 42h-14zM58 4H24q2 50 24 74l-4 42h14z" fill="#22302f"/>
    <path d="M-64 5H64" stroke="#d6ab54" stroke-width="4" stroke-linecap="round"/>
  </g>
}

view Seascape(x: Int) {
  <g transform="translate({x} 14)">
    <rect x="-56" width="112" height="70" fill="#e3c595"/>
    <circle cx="28" cy="24" r="9" fill="#f9edcb"/>
    <path d="M-56 48q14-8 28 0t28 0 28 0 28 0v22H-56z" fill="#527f94"/>
    <path d="M-14 12v28h-18zM-11 18l12 22h-12zM-34 42H6l-7 8h-27z" fill="#6b4630"/>
    <rect x="-56" width="112" height="70" fill="none" stroke="#d6ab54" stroke-width="6"/>
  </g>
}

view Clock(x: Int) {
  <g transform="translate({x} 44)">
    <circle r="26" fill="#f6edd6" stroke="#d6ab54" stroke-width="5"/>
    <path d="M0-18V0l-11 6" fill="none" stroke="#241e2b" stroke-width="3" stroke-linecap="round"/>
  </g>
}

// The leaf is a group of its own, so that a style can swing it open.
pub view Door() {
  <svg viewBox="0 0 130 180" aria-hidden="true">
    <rect x="4" y="22" width="122" height="158" fill="#3d2315"/>
    <rect x="13" y="31" width="104" height="149" fill="#8fa6c9"/>
    <path
      d="M30 42l-4 12M62 38l-4 12M100 46l-4 12M108 90l-4 12M34 100l-4 12M104 140l-4 12"
      stroke="#e3edff"
      stroke-width="1.5"
    />
    <g class="leaf">
      <rect x="13" y="31" width="104" height="149" fill="#85532f"/>
      <path d="M25 43h34v56H25zM71 43h34v56H71zM25 113h34v54H25zM71 113h34v54H71z" fill="#6f4325"/>
      <circle cx="109" cy="106" r="4.5" fill="#f0c968"/>
    </g>
    <rect x="27" y="3" width="76" height="18" rx="3" fill="#d6ab54"/>
    <text x="65" y="16.5" text-anchor="middle" font-size="12" font-weight="700" fill="#2b1a0e">
      "WAY OUT"
    </text>
  </svg>
}
