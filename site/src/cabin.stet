// The room that the pup lives in. It's 800 wide and 430 high, and its floor starts at 300.

pub view Room() {
  <rect width="800" height="300" fill="#dcb27e"/>
  for log in 0..8 {
    <rect y={log * 38} width="800" height="9" fill="#e5c08f"/>
    <rect y={log * 38 + 34} width="800" height="4" fill="#c2935f"/>
  }
  <rect y="300" width="800" height="130" fill="#a8734a"/>
  for board in -6..=6 {
    <path d="M{400 + board * 68} 300L{400 + board * 98} 430" stroke="#93613d" stroke-width="2"/>
  }
  <rect y="290" width="800" height="13" fill="#7c5035"/>
  <Rug/>
  <Shelf/>
}

view Rug() {
  <g transform="translate(405 382)">
    <ellipse rx="128" ry="34" fill="#b9523c"/>
    <ellipse
      rx="110"
      ry="27"
      fill="none"
      stroke="#f3d9a8"
      stroke-width="4"
      stroke-dasharray="11 7"
    />
    <ellipse rx="86" ry="19" fill="#d98a4e"/>
    <ellipse rx="52" ry="10" fill="#f3d9a8"/>
  </g>
}

view Shelf() {
  <g transform="translate(548 118)">
    <path
      d="M0-22q-22-8-19-28 17 7 19 28M0-22q20-6 19-24-17 4-19 24M0-22q-10-20 1-38 9 18-1 38"
      fill="#4c8a5d"
    />
    <path d="M-13-23h26l-4 23h-18z" fill="#b9523c"/>
    <rect x="-25" width="50" height="7" rx="2" fill="#7c5035"/>
  </g>
}

// Draws `children` behind the glass.
pub view PictureWindow(children: view()) {
  <clipPath id="glass"><rect x="170" y="34" width="330" height="200" rx="16"/></clipPath>
  <g clip-path="url(#glass)">children()</g>
  <rect
    x="170"
    y="34"
    width="330"
    height="200"
    rx="16"
    fill="none"
    stroke="#6b432c"
    stroke-width="11"
  />
  <rect x="154" y="231" width="362" height="13" rx="4" fill="#7c5035"/>
}

pub view Door() {
  <path d="M588 303V128a86 86 0 0 1 172 0v175z" fill="#6b432c"/>
  <path d="M599 303V128a75 75 0 0 1 150 0v175z" fill="#35786f"/>
  <path d="M629 69v234M659 55v248M689 55v248M719 69v234" stroke="#2a635c" stroke-width="2.5"/>
  <path d="M749 150h-36M749 262h-36" stroke="#2d2b33" stroke-width="8" stroke-linecap="round"/>
  <g transform="translate(674 104)" fill="#f0c868">
    <path d="M0-3q8 0 13 12 1 9-13 5-14 4-13-5Q-8-3 0-3"/>
    for x in [-16, -6, 6, 16] { <ellipse cx={x} cy={x.abs() - 19} rx="4.5" ry="6"/> }
  </g>
  <circle cx="615" cy="192" r="7.5" fill="#f0c868"/>
  <path
    d="M598 316h152l22 46H596z"
    fill="#d8bb80"
    stroke="#b8975c"
    stroke-width="5"
    stroke-linejoin="round"
  />
}

pub view Stove() {
  <g transform="translate(78 318)">
    <rect x="-12" y="-318" width="24" height="210" fill="#47444f"/>
    <path
      d="M-15-250h30M-15-165h30M-32-20l-6 20M32-20l6 20"
      stroke="#33313b"
      stroke-width="8"
      stroke-linecap="round"
    />
    <rect x="-46" y="-112" width="92" height="96" rx="14" fill="#3b3843"/>
    <rect x="-52" y="-118" width="104" height="11" rx="5" fill="#2d2b33"/>
  </g>
}

// This is drawn over the night's shade, so that it shines.
pub view Fire(darkness: F64) {
  <radialGradient id="firelight">
    <stop stop-color="#ffb35c" stop-opacity="0.95"/>
    <stop offset="1" stop-color="#ffb35c" stop-opacity="0"/>
  </radialGradient>
  <g transform="translate(78 284)" pointer-events="none">
    <circle class="glow" r="360" fill="url(#firelight)" opacity={0.2 + 0.8 * darkness}/>
    <rect
      x="-31"
      y="-60"
      width="62"
      height="62"
      rx="10"
      fill="#5a2418"
      stroke="#2d2b33"
      stroke-width="4"
    />
    <g class="flame">
      <path
        d="M-18 0q-12-18 2-34 2 9 7 10-2-16 10-28 2 16 12 24 4-3 5-9 12 20 0 37z"
        fill="#f5822f"
      />
      <path d="M-9 0q-6-14 9-28 15 15 9 28z" fill="#ffd166"/>
    </g>
  </g>
}

pub view Bed() {
  <g transform="translate(160 376)">
    <ellipse cy="8" rx="102" ry="32" fill="#44507f"/>
    <ellipse rx="102" ry="31" fill="#5d6ca6"/>
    <ellipse cy="1" rx="84" ry="21" fill="#efe2c8"/>
  </g>
}

// Its base is at the origin.
pub view Bowl(is_full: Bool) {
  if is_full {
    for i in 0..7 {
      <circle class="food" cx={i * 7 - 21} cy={-23 - i % 2 * 4} r="6" fill="#7a4326"/>
    }
  }
  <path
    d="M-27-22h54l7 22h-68z"
    fill="#d9622b"
    stroke="#d9622b"
    stroke-width="4"
    stroke-linejoin="round"
  />
  <path d="M-8-10H8M-10-12v4M10-12v4" stroke="#fff3e0" stroke-width="5" stroke-linecap="round"/>
}

pub view Leash() {
  <g fill="none" stroke="#35875a" stroke-width="4.5" stroke-linecap="round">
    <path d="M0-62C-22-30-16-12-3-12S18-30 0-62C22-36 14-22 9-6"/>
    <circle cx="8" r="5" stroke="#f0c868" stroke-width="3"/>
  </g>
}

pub view ToyLamb() {
  <path d="M-9-10V-1M8-10V-1" stroke="#514a63" stroke-width="5" stroke-linecap="round"/>
  for i, (x, y) in [(-13, -19), (-5, -26), (7, -25), (-4, -14), (9, -16)] key i {
    <circle cx={x} cy={y} r="9" fill="#e6e0ff"/>
  }
  <ellipse cx="19" cy="-24" rx="9" ry="7" fill="#514a63"/>
  <circle cx="21" cy="-26" r="1.5" fill="white"/>
}

pub view Ball() {
  <circle cy="-12" r="12" fill="#f0c868"/>
  <path d="M-11-16q11 9 22 0" fill="none" stroke="#35786f" stroke-width="3.5"/>
}
