// The round clock. It goes round once a day, with midnight at the top.
import math { tau }
import ./days { day_length, day_of, hour, minute_of }
import ./journal { Care, Visit }
import ./routine { Habit }
import ./timetable { Stretch, Timetable, wait_for }
import ./words

const nap_radius = 157
const label_radius = 181

table ring(care: Care) -> Int {
  :meal    => 134
  :walk    => 106
  :bedtime => 78
}

fn point(minute: Int, radius: Int) -> (Text, Text) {
  angle = tau * F64(minute) / F64(day_length)
  ((200.0 + F64(radius) * angle.sin()).to_fixed(1), (200.0 - F64(radius) * angle.cos()).to_fixed(1))
}

fn arc(stretch: Stretch, radius: Int) -> Text {
  (from, to) = (point(stretch.start, radius), point(stretch.start + stretch.length, radius))
  long_way = if stretch.length > day_length / 2 { 1 } else { 0 }
  "M{from.0} {from.1} A{radius} {radius} 0 {long_way} 1 {to.0} {to.1}"
}

fn turned_to(minute: Int) -> Text { "rotate({F64(minute) / 4.0} 200 200)" }

// The hand is faint if `plan` is for the other kind of day.
pub view Dial(plan: Timetable, now: Int, is_today: Bool) {
  <svg
    class="dial"
    viewBox="0 0 400 400"
    role="img"
    aria-label="A 24-hour clock of the times listed below"
  >
    <Face/>
    for i, nap in plan.naps key i { <Nap nap={nap}/> }
    for i, howl in plan.howls key i {
      (x, y) = point(howl.start + howl.length / 2, nap_radius)
      <text class="howl" x={x} y={y}>"♪"</text>
    }
    for i, hunch in plan.hunches key i {
      <path class="hunch {hunch.care.name}" d={arc(wait_for(hunch), ring(hunch.care))}/>
    }
    for i, habit in plan.habits key i { <HabitArc habit={habit}/> }
    for i, visit in plan.remembered key i {
      <Dot visit={visit} age={day_of(now) - day_of(visit.at)}/>
    }
    <path
      class="hand"
      class.faint={not is_today}
      d="M200 138V34"
      transform={turned_to(minute_of(now))}
    />
    <text class="time" x="200" y="194">{words.time_of(now)}</text>
    <text class="day" x="200" y="218">{words.day_name(now)}</text>
  </svg>
}

view Face() {
  <circle class="face" cx="200" cy="200" r="199"/>
  for care in Care.all { <Ring care={care}/> }
  for hours in 0..24 {
    if hours % 3 == 0 {
      (x, y) = point(hours * hour, label_radius)
      <text class="hour" x={x} y={y}>{words.hour_label(hours * hour)}</text>
    } else {
      <path class="tick" d="M200 15v8" transform={turned_to(hours * hour)}/>
    }
  }
}

// Its name is written just before dawn, where few habits will cover it.
view Ring(care: Care) {
  <circle class="ring {care.name}" cx="200" cy="200" r={ring(care)}/>
  <path id="ring-{care.name}" d={arc(Stretch { start: 90, length: 6 * hour }, ring(care))}/>
  <text class="ring-name {care.name}">
    <textPath href="#ring-{care.name}" startOffset="50%">{words.plural(care)}</textPath>
  </text>
}

view Nap(nap: Stretch) {
  <path class="nap" d={arc(nap, nap_radius)}/>
  if nap.length >= 2 * hour {
    (x, y) = point(nap.start + nap.length / 2, nap_radius)
    <circle class="face" cx={x} cy={y} r="10"/>
    <text class="snore" x={x} y={y}>"zz"</text>
  }
}

// A habit is drawn thicker as more days bear it out.
view HabitArc(habit: Habit) {
  <path
    class="habit {habit.care.name}"
    d={arc(wait_for(habit), ring(habit.care))}
    stroke-width={14 + min(habit.days.size, 10)}
  />
}

// Each day's dots are in a different lane of the ring, so that they don't hide one another.
view Dot(visit: Visit, age: Int) {
  (x, y) = point(minute_of(visit.at), ring(visit.care) + (day_of(visit.at) % 5 - 2) * 3)

  <circle class="dot" cx={x} cy={y} r={if age == 0 { 3.0 } else { 1.8 }}/>
}
