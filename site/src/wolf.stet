// The wolf in each of its poses. It stands on the origin, and wolf.css makes it move.
import ./pup { Activity }
import ./wolf_head { Head, HowlingHead, dark_fur, fur, pale_fur }

pub view Wolf(activity: Activity, is_petted: Bool) {
  <g class="wolf {activity.name}">
    <ellipse rx="66" ry="9" fill="#2b1a10" opacity="0.2"/>
    match activity {
      :waiting | :playing => <Sitting>
        <Head has_eyes_shut={is_petted} has_tongue_out={is_petted or activity == :waiting}/>
      </Sitting>
      :howling => <Howling/>
      :walking => <Standing head_at="translate(44 -88)"><Head has_tongue_out={true}/></Standing>
      :eating => <Standing head_at="translate(56 -50) rotate(10)">
        <Head has_eyes_shut={true}/>
      </Standing>
      :napping | :sleeping => <CurledUp has_blanket={activity == :sleeping}/>
    }
    if is_petted { <Hearts/> }
  </g>
}

// In each pose that takes `children`, they're the head.
view Sitting(children: view()) {
  <g transform="translate(-34 -14)"><Tail/></g>
  for side in [-1, 1] {
    <ellipse cx={side * 31} cy="-22" rx="19" ry="22" fill={dark_fur}/>
    <ellipse cx={side * 42} cy="-5" rx="14" ry="7" fill={pale_fur}/>
  }
  <path d="M-27-90C-38-60-36-30-28-3h56C36-30 38-60 27-90z" fill={fur}/>
  <path d="M-4-3l1-32h6l1 32z" fill={dark_fur}/>
  <path d="M-24-84q-2 20 6 32l4-6 6 17 3-5 5 13 5-13 3 5 6-17 4 6q8-12 6-32z" fill={pale_fur}/>
  for x in [-16, 16] { <ellipse cx={x} cy="-4" rx="14" ry="8" fill={pale_fur}/> }
  <g transform="translate(0 -106)"><g class="head">children()</g></g>
}

view Howling() {
  <Sitting><g transform="translate(0 -6) scale(-1 1) rotate(-48)"><HowlingHead/></g></Sitting>
  <g transform="translate(-62 -186) rotate(-10)">
    <text class="cry" text-anchor="middle">"Awoooo!"</text>
  </g>
}

view Standing(head_at: Str, children: view()) {
  <g transform="translate(-44 -58)"><Tail/></g>
  <Leg x={-24} color={dark_fur} is_leading={true}/>
  <Leg x={34} color={dark_fur} is_leading={false}/>
  <Leg x={-38} color={fur} is_leading={false}/>
  <Leg x={20} color={fur} is_leading={true}/>
  <rect x="-54" y="-80" width="104" height="54" rx="27" fill={fur}/>
  <path d="M-50-67q7-13 23-13h45l-6 18-9-6-8 10-9-9-9 9-8-10-8 7z" fill={dark_fur}/>
  <g transform={head_at}><g class="head">children()</g></g>
}

view Leg(x: Int, color: Literal, is_leading: Bool) {
  <g transform="translate({x} -42)">
    <g class="leg" class.leading={is_leading}>
      <rect x="-9" y="-6" width="18" height="44" rx="8" fill={color}/>
      <ellipse cx="2" cy="36" rx="12" ry="7" fill={pale_fur}/>
    </g>
  </g>
}

view CurledUp(has_blanket: Bool) {
  <g class="flank">
    <path d="M-62 0C-80-30-58-68-14-68S56-30 50 0z" fill={fur}/>
    <path
      d="M-62-42C-52-60-36-68-14-68q22 0 38 12L-2-44l-10-7-9 10-9-9-10 10-8-8z"
      fill={dark_fur}
    />
    if has_blanket { <Blanket/> }
  </g>
  <g transform="translate(-66 -14) rotate(148)"><Tail/></g>
  for x in [8, 66] { <ellipse cx={x} cy="-1" rx="15" ry="7" fill={pale_fur}/> }
  <g transform="translate(36 -34) rotate(8) scale(0.92)"><Head has_eyes_shut={true}/></g>
  for i in 0..3 {
    <text
      class="snore"
      x={92 + i * 17}
      y={-72 - i * 17}
      font-size={18 + i * 6}
      style.animation-delay="{i * 500}ms"
    >
      "z"
    </text>
  }
}

view Blanket() {
  <path class="blanket" d="M-72 3C-84-34-60-72-14-72q24 0 40 14L14 3z" fill="#6f63cf"/>
  for i, (x, y) in [(-52, -34), (-32, -54), (-26, -32), (-8, -58)] key i {
    <path d="M{x} {y - 6}q1 5 6 6-5 1-6 6-1-5-6-6 5-1 6-6" fill="#ffe9a8"/>
  }
}

view Tail() {
  <g class="tail">
    <path d="M6 6C-30 12-54-18-44-62C-20-52-2-34 6-12z" fill={dark_fur}/>
    <path d="M-44-30q-4-15 0-32 15 6 26 17l-10 1 1 9-9-3z" fill={pale_fur}/>
  </g>
}

view Hearts() {
  for i in 0..3 {
    <g transform="translate({i * 62 - 62} {-150 - i % 2 * 30})">
      <path class="heart" d="M0 10C-20-4-9-18 0-7C9-18 20-4 0 10z" fill="#ea5b72"/>
    </g>
  }
}
