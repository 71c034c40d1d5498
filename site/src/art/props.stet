// What each trade carries. Each is drawn about the origin, and then moved in front of the coat.
import ../rules/character { Trade }

pub view PropArt(trade: Trade) {
  <g transform="translate(58 111)" stroke="#241e2b" stroke-width="1.2" stroke-linejoin="round">
    match trade {
      :brass => <Trumpet/>
      :fiddler => <Fiddle/>
      :chemist => <Flask/>
      :poet => <BookAndQuill/>
      :sailor => <Lifebuoy/>
      :climber => <RopeAndAxe/>
    }
  </g>
}

view Trumpet() {
  <g transform="rotate(-20)" fill="#ffd650">
    <rect
      x="-19"
      y="0"
      width="28"
      height="12"
      rx="6"
      fill="none"
      stroke="#ffd650"
      stroke-width="3.5"
    />
    <path d="M-12-9h3V9h-3zM-6-9h3V9h-3zM0-9h3V9H0z"/>
    <path d="M-30-4l4 2H8q12 0 19-11v26Q20 2 8 2h-34l-4 2z"/>
    <ellipse cx="27" rx="3.5" ry="13" fill="#d99a1c"/>
  </g>
}

view Fiddle() {
  <g transform="rotate(40)">
    <path
      d="M0-14c11 0 12 8 8 11q-3 3 1 6c7 6 3 16-9 16S-16 9-9 3q4-3 1-6c-4-3-3-11 8-11z"
      fill="#e09a4e"
    />
    <path d="M-1.5-28h3L2.5 1h-5zM-2.5 9h5L0 17z" fill="#241e2b"/>
    <circle cy="-29" r="3" fill="#e09a4e"/>
    <path d="M-24 2l50 7" stroke="#fbf3df" stroke-width="1.8" stroke-linecap="round"/>
  </g>
}

view Flask() {
  <path d="M1-19h10v13l12 20q2 5-4 5H-7q-6 0-4-5L1-6z" fill="#eaf7fa"/>
  <path d="M-4 2h20l7 12q2 5-4 5H-7q-6 0-4-5z" fill="#4fe0a0"/>
  <path d="M-1-21h14v3H-1z" fill="#eaf7fa"/>
  <path
    d="M3 12v.1M10 8v.1M14-26v.1M19-31v.1"
    stroke="#d5ffe9"
    stroke-width="3.5"
    stroke-linecap="round"
  />
}

view BookAndQuill() {
  <path d="M-22-5h44v23h-44z" fill="#7a3b22"/>
  <path d="M0-4q-9-7-20-4v22q11-2 20 3 9-5 20-3V-8Q9-11 0-4v21" fill="#fffaea"/>
  <path d="M-16-2l12 2M-16 3l12 2M-16 8l9 1.5" stroke="#8d8470"/>
  <path d="M9 7q1-27 24-35-1 21-20 27z" fill="#f6b8d0"/>
}

view Lifebuoy() {
  <circle cx="4" r="14" fill="none" stroke-width="11.5"/>
  <circle cx="4" r="14" fill="none" stroke="#fffdf6" stroke-width="9"/>
  <circle
    cx="4"
    r="14"
    fill="none"
    stroke="#e23b33"
    stroke-width="9"
    stroke-dasharray="9 13"
    stroke-dashoffset="15.5"
  />
}

view RopeAndAxe() {
  <g fill="none" transform="rotate(-35)">
    <ellipse cx="-10" cy="-5" rx="9" ry="18" stroke="#1d5f63" stroke-width="7"/>
    <ellipse
      cx="-10"
      cy="-5"
      rx="9"
      ry="18"
      stroke="#7fd3cf"
      stroke-width="4"
      stroke-dasharray="3 2"
    />
  </g>
  <g transform="translate(14 2) rotate(20)">
    <path d="M-2-18h4v37h-4z" fill="#7a4a28"/>
    <path d="M-17-12q10-11 22-9l10 1v7l-10-2q-12-2-22 3z" fill="#e6ecf2"/>
  </g>
}
