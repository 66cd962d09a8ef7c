// The wolf's head, drawn round the origin.

pub const fur = "#8e96a6"
pub const dark_fur = "#626b80"
pub const pale_fur = "#f6efe2"
const ink = "#2b2833"

pub view Head(has_eyes_shut: Bool = false, has_tongue_out: Bool = false) {
  for side in [-1, 1] {
    <g transform="scale({side} 1)"><Ear/></g>
  }
  <path
    d="M0-40C-24-40-42-28-45-8L-58 7l11 2-7 11h12C-32 34-14 38 0 38S32 34 42 20h12L47 9l11-2L45-8C42-28 24-40 0-40z"
    fill={fur}
  />
  <path
    d="M-47 9C-34 0-21 10-11 4Q0-4 11 4C21 10 34 0 47 9l7 11H42C32 35 14 39 0 39S-32 35-42 20h-12z"
    fill={pale_fur}
  />
  <path d="M-16-38l8-3-1-7 8 5 5-7 3 9 9 3Q7-22 4 1h-8Q-7-22-16-38z" fill={dark_fur}/>
  for x in [-21, 21] {
    <g transform="translate({x} -7)"><Eye is_shut={has_eyes_shut}/></g>
  }
  if has_tongue_out { <path d="M-6 24l6-3 6 3v6a6 6 0 0 1-12 0z" fill="#ec8590"/> }
  <path d="M-8 8Q0 4 8 8q0 7-8 9-8-2-8-9z" fill={ink}/>
  <Line d="M0 16v4q-6 8-13 1M0 20q6 8 13 1"/>
}

// This one is in profile, and faces right.
pub view HowlingHead() {
  <g transform="translate(4 6) rotate(-8)"><Ear/></g>
  <path d="M28 2l28-4-6 18H28z" fill="#7c3644"/>
  <path
    d="M-40-4C-38-32-10-40 10-32c12 4 16 13 26 15l20 3q8 5 2 13L30 7l22 7q0 8-9 9C24 28 14 38-8 38l-17 5 1-10-16-1 6-10-14-5z"
    fill={fur}
  />
  <path
    d="M59-6l-1 5L30 7l22 7q0 8-9 9C24 28 14 38-8 38l-17 5 1-10C-16 6 14 0 32-6z"
    fill={pale_fur}
  />
  <ellipse cx="58" cy="-10" rx="7" ry="6" fill={ink}/>
  <g transform="translate(8 -12)"><Eye is_shut={true}/></g>
}

view Ear() {
  <path d="M-45-10Q-53-48-40-70Q-16-58-7-34z" fill={dark_fur}/>
  <path d="M-39-22Q-43-44-37-57Q-24-49-18-34z" fill="#ecc9bf"/>
}

view Eye(is_shut: Bool) {
  <ellipse cy="-13" rx="6" ry="3.2" fill={pale_fur}/>
  if is_shut {
    <Line d="M-7 0q7 7 14 0"/>
  } else {
    <g class="open-eye">
      <circle r="7.4" fill="#e9a93a" stroke={ink} stroke-width="1.5"/>
      <circle r="5" fill={ink}/>
      <circle cx="2.2" cy="-2.4" r="2.1" fill="white"/>
    </g>
  }
}

view Line(d: Str) {
  <path d={d} fill="none" stroke={ink} stroke-width="2.3" stroke-linecap="round"/>
}
