// The dialog in which the person says which days are their weekend.
import time { Date }
import extra/data_table { Column, Query }
import widgets/dialog
import ./days { DayKind, DayOfWeek }
import ./home
import ./week { Reach, Refusal, Run, mark_limit }
import ./words

const marks_a_page = 10

table wording(reach: Reach) -> (Str, Str) {
  :from_today => ("From today on", "For a new job. Earlier days stay as they were.")
  :all_days   => ("For all days", "For a week that was always so. This replaces every earlier choice.")
}

table reason(refusal: Refusal) -> Text {
  :no_days   => "Tick at least one day for your weekend."
  :every_day => "Leave at least one day unticked, to be a weekday."
  :no_date   => "Give both a first and a last date."
  :backward  => "The last date can't be before the first."
  :too_far   => "Dates can't be more than {mark_limit} days from today."
}

// What came of the last press of a form's button.
type Outcome = done(Text) | refused(Refusal)

pub view MyWeek(on.close) {
  <dialog.Dialog class="my-week" aria-label="My week" on.close={on.close()}>
    <header class="row">
      <h2>"My week"</h2>
      <button class="end" type="button" on.click={on.close()}>"Close"</button>
    </header>
    <div class="columns">
      <UsualWeekend/>
      <div class="stack"><MarkForm/><Marks/></div>
    </div>
  </dialog.Dialog>
}

view UsualWeekend() {
  live in_force: List<DayOfWeek> = home.week.weekend_on(home.today)

  var ticked: List<DayOfWeek> = @in_force
  var reach = Reach.from_today
  var outcome: Outcome? = none

  // Another tab may change the weekend, or start over, while this is open.
  task follow {
    restart on @in_force

    if @ticked != @in_force { (@ticked, @outcome) = (@in_force, none) }
  }

  fn tick(day: DayOfWeek, is_ticked: Bool) {
    @ticked = DayOfWeek.all.filter(it => if it == day { is_ticked } else { @ticked.has(it) })
  }

  fn save() {
    home.set_weekend(@ticked, @reach) catch refusal {
      @outcome = :refused(refusal)
      return
    }

    @outcome =
      :done("Your weekend is {words.names_of(@ticked)}, {wording(@reach).0.lower_ascii()}.")
  }

  <form class="usual" on.submit={save()} on.input={@outcome = none}>
    <fieldset class="days">
      <legend><h3>"My usual weekend"</h3></legend>
      for day in DayOfWeek.all {
        <label>
          <input
            type="checkbox"
            autofocus={day == :monday}
            checked={@ticked.has(day)}
            on.change={tick(day, checked)}
          />
          {words.name_of(day)}
        </label>
      }
    </fieldset>
    <fieldset>
      <legend>"How far it reaches"</legend>
      for reach in Reach.all {
        (title, hint) = wording(reach)
        <Choice
          name="reach"
          title={title}
          hint={hint}
          is_chosen={reach == @reach}
          on.choose={@reach = reach}
        />
      }
    </fieldset>
    <Submit label="Save" outcome={@outcome}/>
  </form>
}

view MarkForm() {
  // A field that's tied to a Date takes the year 0027 for no date, and would give the wrong reason.
  var first = "{Date.from_day_number(home.today)}"
  var last = @first
  var kind = DayKind.weekend
  var outcome: Outcome? = none

  live chosen: Run? = match (Date.parse(@first), Date.parse(@last)) {
    (some(first), some(last)) =>
      some(Run { first: first.day_number(), last: last.day_number(), kind: @kind })
    else => none
  }

  live is_marked = @chosen is some(run)
    and home.marks.any(it => it.kind == run.kind and it.first <= run.first and run.last <= it.last)

  // Word of a new mark goes once the mark does.
  task retract {
    run while @outcome is some(:done(_)) and not @is_marked

    @outcome = none
  }

  fn mark() {
    run = @chosen else {
      @outcome = :refused(:no_date)
      return
    }

    home.mark(run) catch refusal {
      @outcome = :refused(refusal)
      return
    }

    @outcome = :done("Marked {words.dates_of(run)} as {words.kind_name(run.kind)}.")
  }

  <form class="marking" novalidate on.submit={mark()} on.input={@outcome = none}>
    <fieldset class="dates">
      <legend><h3>"Marked dates"</h3></legend>
      <label>"First date" <input type="date" max="9999-12-31" value={edit @first}/></label>
      <label>"Last date" <input type="date" max="9999-12-31" value={edit @last}/></label>
    </fieldset>
    <fieldset>
      <legend>"Count them as"</legend>
      for (kind, hint) in [
        (DayKind.weekend, "Such as a holiday."),
        (DayKind.weekday, "Such as a working Saturday."),
      ]
          key kind {
        <Choice
          name="kind"
          title={words.kind_name(kind)}
          hint={hint}
          is_chosen={kind == @kind}
          on.choose={@kind = kind}
        />
      }
    </fieldset>
    <Submit label="Mark" outcome={@outcome}/>
  </form>
}

view Marks() {
  var query = Query { page_size: marks_a_page }

  live columns: List<Column> = [
    data_table.column("dates", "Marked", sortable: false, has_data: false),
    data_table.actions_column("Remove", width: 96),
  ]

  live table =
    data_table.table(home.marks, run => "{run.first}", @columns, @query, on.query: @query = value)

  <div class="marks" tabindex="-1">
    <data_table.Table table={@table} label="Marks" empty="No dates are marked." cards={false}>
      view cell(run, field) {
        match field {
          "dates" => <p>"{words.dates_of(run)} "<small>{words.kind_name(run.kind)}</small></p>
          else => <button
            class="small"
            aria-label="Remove {words.dates_of(run)}"
            on.click={home.unmark(run)}
          >
            "Remove"
          </button>
        }
      }
    </data_table.Table>
    if home.marks.size > marks_a_page { <data_table.Footer table={@table}/> }
  </div>
}

view Choice(name: HtmlName, title: Str, hint: Str, is_chosen: Bool, on.choose) {
  <label>
    <input
      type="radio"
      name={name}
      aria-label={title}
      aria-description={hint}
      checked={is_chosen}
      on.change={on.choose()}
    />
    <span>{title}" "<small>{hint}</small></span>
  </label>
}

view Submit(label: Str, outcome: Outcome?) {
  <footer>
    <p role="status">
      match outcome {
        some(:done(text)) => "{text}"
        some(:refused(refusal)) => <span class="danger">{reason(refusal)}</span>
        none => ""
      }
    </p>
    <button class="primary">{label}</button>
  </footer>
}
