// The dialog in which the person says which days are their weekend.
import widgets/dialog
import ./days { DayOfWeek }
import ./home
import ./week { Reach, Refusal }
import ./words

table wording(reach: Reach) -> (Str, Str) {
  :from_today => ("From today on", "For a new job. Earlier days stay as they were.")
  :all_days   => ("For all days", "For a week that was always so. This replaces every earlier choice.")
}

table reason(refusal: Refusal) -> Str {
  :no_days   => "Tick at least one day for your weekend."
  :every_day => "Leave at least one day unticked, to be a weekday."
  :no_date   => "Give both a first and a last date."
  :backward  => "The last date can't be before the first."
  :too_far   => "Dates can't be more than 365 days from today."
}

// What came of the last press of a form's button.
type Outcome = done(Text) | refused(Refusal)

pub view MyWeek(on.close) {
  <dialog.Dialog class="my-week" aria-label="My week" on.close={on.close()}>
    <header class="row">
      <h2>"My week"</h2>
      <button class="end" type="button" on.click={on.close()}>"Close"</button>
    </header>
    <UsualWeekend/>
  </dialog.Dialog>
}

view UsualWeekend() {
  live in_force: List<DayOfWeek> = home.week.weekend_on(home.today)

  var ticked: List<DayOfWeek> = @in_force
  var reach = Reach.from_today
  var outcome: Outcome? = none

  // Another tab may change the weekend, or start over, while this is open.
  task follow {
    restart on @in_force

    if @ticked != @in_force { (@ticked, @outcome) = (@in_force, none) }
  }

  fn tick(day: DayOfWeek, is_ticked: Bool) {
    @ticked = DayOfWeek.all.filter(it => if it == day { is_ticked } else { @ticked.has(it) })
  }

  fn save() {
    home.set_weekend(@ticked, @reach) catch refusal {
      @outcome = :refused(refusal)
      return
    }

    @outcome =
      :done("Your weekend is {words.names_of(@ticked)}, {wording(@reach).0.lower_ascii()}.")
  }

  <form class="usual" on.submit={save()} on.input={@outcome = none}>
    <fieldset class="days">
      <legend>"My usual weekend"</legend>
      for day in DayOfWeek.all {
        <label>
          <input
            type="checkbox"
            autofocus={day == :monday}
            checked={@ticked.has(day)}
            on.change={tick(day, checked)}
          />
          {words.name_of(day)}
        </label>
      }
    </fieldset>
    <fieldset>
      <legend>"How far it reaches"</legend>
      for reach in Reach.all {
        (title, hint) = wording(reach)
        <label>
          <input
            type="radio"
            name="reach"
            aria-label={title}
            aria-describedby="hint-{reach.name}"
            checked={reach == @reach}
            on.change={@reach = reach}
          />
          <span>{title}<small id="hint-{reach.name}">{hint}</small></span>
        </label>
      }
    </fieldset>
    <Submit label="Save" outcome={@outcome}/>
  </form>
}

view Submit(label: Str, outcome: Outcome?) {
  <footer>
    <p role="status">
      match outcome {
        some(:done(text)) => "{text}"
        some(:refused(refusal)) => <span class="danger">{reason(refusal)}</span>
        none => ""
      }
    </p>
    <button class="primary">{label}</button>
  </footer>
}
