// The view from the cabin's window, whose light follows the time of day.
import math { tau }
import ./days { Minute, day_length, gap, hour, minute_of }

const high_sun = 12 * hour + 30

// This goes from 0 in daylight to 1 at night, over the two hours of dusk.
pub fn darkness(minute: Minute) -> F64 {
  (F64(gap(minute, high_sun) - 5 * hour) / F64(2 * hour)).clamp(0.0, 1.0)
}

fn twilight(minute: Minute) -> F64 {
  max(0.0, 1.0 - F64((gap(minute, high_sun) - 340).abs()) / 100.0)
}

// Places something that circles the sky once a day, and is highest at `peak`.
fn orbit(minute: Minute, peak: Minute) -> Text {
  angle = tau * F64(minute - peak) / F64(day_length)
  "translate({(335.0 + 130.0 * angle.sin()).to_fixed(1)} {(140.0 - 72.0 * angle.cos()).to_fixed(1)})"
}

pub view Outdoors(minute: Minute) {
  <defs>
    <linearGradient id="day-sky" x2="0" y2="1">
      <stop stop-color="#86c5e6"/>
      <stop offset="1" stop-color="#e4f3ee"/>
    </linearGradient>
    <linearGradient id="dusk-sky" x2="0" y2="1">
      <stop stop-color="#7a6bb0"/>
      <stop offset="0.45" stop-color="#ee9088"/>
      <stop offset="0.8" stop-color="#ffcf87"/>
    </linearGradient>
  </defs>
  <rect x="160" y="25" width="350" height="170" fill="url(#day-sky)"/>
  <rect
    class="night-sky"
    x="160"
    y="25"
    width="350"
    height="170"
    fill="#171d47"
    opacity={darkness(minute)}
  />
  <rect x="160" y="25" width="350" height="170" fill="url(#dusk-sky)" opacity={twilight(minute)}/>
  <g opacity={darkness(minute)}>
    <Stars/>
    <g transform={orbit(minute, minute_of(high_sun + 12 * hour))}><Moon/></g>
  </g>
  <g transform={orbit(minute, high_sun)} fill="#ffe082">
    <circle r="28" opacity="0.3"/>
    <circle r="18"/>
  </g>
  <Land/>
  <path d={mountains} fill="#141a45" opacity={0.55 * darkness(minute)}/>
}

view Stars() {
  for i in 0..28 {
    <circle
      cx={170 + i * 127 % 330}
      cy={38 + i * i * 37 % 89}
      r={0.7 + F64(i % 3) * 0.4}
      fill="#fff6d8"
    />
  }
}

view Moon() {
  <circle r="30" fill="#fdf6dc" opacity="0.14"/>
  <circle r="20" fill="#fdf6dc"/>
  <g fill="#e4dab8">
    <circle cx="-6" cy="-6" r="4"/>
    <circle cx="7" cy="4" r="5"/>
    <circle cx="-5" cy="10" r="2.5"/>
  </g>
}

const mountains = "M160 165l45-20 25 8 55-48 42 40 38-24 62 42 40-6 43 10v80H160z"

view Land() {
  <path d={mountains} fill="#8297b8"/>
  <path d="M285 105l-19 17 11-2 7 8 8-8 12 3zM365 121l-14 9 9 1 5 5 6-5 9 0z" fill="#f1f5fa"/>
  <path d="M160 180q90-20 180 0t170-6v72H160z" fill="#5f9672"/>
  for i, x in [184, 252, 208, 300, 392, 418, 444] key i {
    <path
      transform="translate({x} 198) scale({0.7 + F64(i * 2 % 3) * 0.17})"
      d="M0-52l11 19h-5l10 17h-6l10 18h-40l10-18h-6l10-17h-5z"
      fill="#2f6455"
    />
  }
  <path d="M160 198q170-12 350-2v50H160z" fill="#9cc47c"/>
}
