// The clock, and the same expectations in words.
import widgets/tabs
import ./clusters { days_to_learn }
import ./days { DayKind, day_of }
import ./den { CareIcon }
import ./dial { Dial }
import ./pup { Pup }
import ./routine { Habit }
import ./timetable { Timetable }
import ./words

// Someone who comes at odd times gives the pup many hunches, so only the best few are listed.
const hunches_listed = 4

table title(kind: DayKind) -> Str {
  :weekday => "Weekdays"
  :weekend => "Weekends"
}

pub view RoutinePanel(name: Str, pup: Pup) {
  // The clock follows the calendar, unless the person has asked for the other kind of day.
  var chosen: DayKind? = none

  live today = day_of(pup.now)
  live todays = pup.week.kind_of(@today)
  live shown = @chosen else @todays
  live plan = Timetable.of(pup, @shown)
  live week = pup.week

  // Once a change of week has made today the chosen kind, the clock follows the calendar again.
  task follow_week {
    restart on @week

    if @chosen == @todays { @chosen = none }
  }

  <section class="routine panel">
    <h2>"What {name} expects"</h2>
    <tabs.Tabs
      id="day-kind"
      aria-label="Kind of day"
      items={DayKind.all}
      selected={@shown}
      on.select={@chosen = if value == @todays { none } else { some(value) }}
    >
      view label(kind) { {title(kind)} }
    </tabs.Tabs>
    <p class="week">
      "The usual weekend is {words.names_of(pup.week.weekend_on(@today))}."
      if pup.week.mark_on(@today) is some(kind) {
        " " <b>"Today is marked as {words.kind_name(kind)}."</b>
      }
    </p>
    <tabs.Panel id="day-kind">
      <Dial plan={@plan} now={pup.now} is_today={@shown == @todays}/>
      <Legend/>
      <HabitList plan={@plan} kind={@shown}/>
    </tabs.Panel>
  </section>
}

view Legend() {
  <p class="legend" aria-hidden="true">
    <span><i class="solid"></i>"at the door"</span>
    <span><i class="striped"></i>"hunch"</span>
    <span>"• visit"</span>
    <span>"♪ howl"</span>
    <span><em>"zz"</em>" nap"</span>
  </p>
}

view HabitList(plan: Timetable, kind: DayKind) {
  if plan.habits.is_empty() and plan.hunches.is_empty() {
    <p class="nothing">
      "Nothing yet. Give the same care at about the same time on three "
      if kind == :weekday { "weekdays" } else { "weekend days" }
      ", and your pup will be waiting for the fourth."
    </p>
  }
  <ul class="habits">
    for i, habit in plan.habits key i {
      <HabitRow habit={habit} evidence="seen on {habit.days.size} days"/>
    }
  </ul>
  <ul class="hunches">
    best = plan.hunches.sorted_by(hunch => (-hunch.days.size, -hunch.days[0]))
    for i, hunch in best[..min(best.size, hunches_listed)] key i {
      <HabitRow habit={hunch} evidence="a hunch, {hunch.days.size} of {days_to_learn} days"/>
    }
  </ul>
}

view HabitRow(habit: Habit, evidence: Str) {
  <li>
    <CareIcon care={habit.care}/>
    <b>{words.occasion(habit.care, habit.minute)}</b>
    <div class="number">{words.clock_time(habit.minute)}</div>
    <small>{evidence}</small>
  </li>
}
