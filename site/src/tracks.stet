// A chart with a column for each day, in which clusters show as rows of dots.
import ./clusters { near }
import ./days { day_length, day_of, hour, into_day, minute_of }
import ./history { PastDay }
import ./journal { Care }
import ./pup { Pup }
import ./words
import ./week { Week }

const column_count = 30

fn percent_of_day(minutes: Int) -> F64 { F64(100 * minutes) / F64(day_length) }

// How far down the chart a time is drawn, as a percentage.
fn depth(time: Int) -> F64 { percent_of_day(into_day(minute_of(time))) }

fn across(columns: F64) -> Text { "{(100.0 * columns / F64(column_count)).to_fixed(2)}%" }

pub view Tracks(name: Str, pup: Pup) {
  // These three change far less often than the pup does, and the chart only follows them.
  live visits = pup.visits
  live week = pup.week
  live today = day_of(pup.now)
  live past = history.latest_days(@visits, @week, @today, column_count)
  live first_day = @past.first()?.day else @today

  <section class="tracks panel">
    <header class="row">
      <h2>"Your tracks"</h2>
      for care in Care.all {
        <small class="key {care.name}">{words.plural(care)}</small>
      }
    </header>
    <p>
      "Each visit leaves a dot. The bands show when {name} expected you, and weekends are shaded."
    </p>
    <div class="chart">
      <svg role="img" aria-label="A chart of the visits on each of 30 days, by time of day">
        <Grid first_day={@first_day} week={@week}/>
        for column, day in @past { <Column past={day} column={F64(column)}/> }
      </svg>
    </div>
  </section>
}

view Grid(first_day: Int, week: Week) {
  for column in 0..column_count {
    day = first_day + column
    if week.kind_of(day) == :weekend {
      <rect class="weekend" x={across(F64(column))} width={across(1.0)} height="100%"/>
    }
    <text
      class="column-date"
      class.minor={column % 3 != 0}
      x={across(F64(column) + 0.5)}
      y="100%"
      dy="14"
    >
      "{words.date_of(day * day_length).day}"
    </text>
  }
  for hours in [6, 12, 18, 24] {
    y = "{depth(hours * hour)}%"
    <line x2="100%" y1={y} y2={y}/>
    <text class="row-time" x="-6" y={y}>{words.hour_label(minute_of(hours * hour))}</text>
  }
}

view Column(past: PastDay, column: F64) {
  for i, expected in past.expected key i {
    <rect
      class="band {expected.care.name}"
      x={across(column)}
      y="{depth(expected.due) - percent_of_day(near)}%"
      width={across(1.0)}
      height="{percent_of_day(2 * near)}%"
    />
  }
  for i, visit in past.visits key i {
    <circle
      class="print {visit.care.name}"
      cx={across(column + 0.5)}
      cy="{depth(visit.at)}%"
      r="3.5"
    >
      <title>
        "{words.occasion(visit.care, minute_of(visit.at))}, {words.day_name(visit.at)} at {words.time_of(visit.at)}"
      </title>
    </circle>
  }
}
