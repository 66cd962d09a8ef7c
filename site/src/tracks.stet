// A chart with a column for each day, in which clusters show as rows of dots.
import locale
import ./clusters { near }
import ./days { day_length, day_of, hour, into_day, minute_of }
import ./history { PastDay }
import ./journal { Care }
import ./pup { Pup }
import ./words
import ./week { Week }

const column_count = 30

fn percent_of_day(minutes: Int) -> F64 { F64(100 * minutes) / F64(day_length) }

// How far down the chart a time is drawn, as a percentage.
fn depth(time: Int) -> F64 { percent_of_day(into_day(minute_of(time))) }

fn across(columns: F64) -> Text { "{(100.0 * columns / F64(column_count)).to_fixed(2)}%" }

// A practice month's dates only count its days, so its chart names no month.
pub view Tracks(name: Str, pup: Pup, is_practice: Bool) {
  // These three change far less often than the pup does, and the chart only follows them.
  live visits = pup.visits
  live week = pup.week
  live today = day_of(pup.now)
  live past = history.latest_days(@visits, @week, @today, column_count)
  live first_day = @past.first()?.day else @today

  <section class="tracks panel">
    <header class="row">
      <h2>"Your tracks"</h2>
      for care in Care.all {
        <small class="key {care.name}">{words.plural(care)}</small>
      }
    </header>
    <p>
      "Each visit leaves a dot. The bands show when {name} expected you, and weekends are shaded."
    </p>
    <div class="chart">
      <svg role="img" aria-label="A chart of the visits on each of 30 days, by time of day">
        <Grid first_day={@first_day} week={@week}/>
        if not is_practice { <Months first_day={@first_day}/> }
        for column, day in @past { <Column past={day} column={F64(column)}/> }
      </svg>
    </div>
  </section>
}

view Grid(first_day: Int, week: Week) {
  for column in 0..column_count {
    day = first_day + column
    if week.kind_of(day) == :weekend {
      <rect class="weekend" x={across(F64(column))} width={across(1.0)} height="100%"/>
    }
    date = words.date_of(day * day_length)
    x = across(F64(column) + 0.5)
    <g class.minor={column % 3 != 0}>
      <text class="column-day" x={x} y="100%" dy="12">{words.two_letters(date)}</text>
      <text class="column-date" x={x} y="100%" dy="25">"{date.day}"</text>
    </g>
  }
  for hours in [6, 12, 18, 24] {
    y = "{depth(hours * hour)}%"
    <line x2="100%" y1={y} y2={y}/>
    <text class="row-time" x="-6" y={y}>{words.hour_label(minute_of(hours * hour))}</text>
  }
}

// Each name is under the middle of its columns, so that two can't collide.
view Months(first_day: Int) {
  for column in 0..column_count {
    date = words.date_of((first_day + column) * day_length)
    if column > 0 and date.day > 1 { continue }
    end = min(column_count, column + date.year_month().last_day().day - date.day + 1)
    if column > 0 {
      <line class="new-month" x1={across(F64(column))} x2={across(F64(column))} y2="100%"/>
    }
    <text class="month" x={across(F64(column + end) / 2.0)} y="100%" dy="40">
      {locale.date(date, :short_month)}
    </text>
  }
}

view Column(past: PastDay, column: F64) {
  for i, expected in past.expected key i {
    <rect
      class="band {expected.care.name}"
      x={across(column)}
      y="{depth(expected.due) - percent_of_day(near)}%"
      width={across(1.0)}
      height="{percent_of_day(2 * near)}%"
    />
  }
  for i, visit in past.visits key i {
    <circle
      class="print {visit.care.name}"
      cx={across(column + 0.5)}
      cy="{depth(visit.at)}%"
      r="3.5"
    >
      <title>
        "{words.occasion(visit.care, minute_of(visit.at))}, {words.day_name(visit.at)} at {words.time_of(visit.at)}"
      </title>
    </circle>
  }
}
