// The practice month that's under way. It's never saved, and never touches the real pup.
import widgets/dialog
import ./journal { Care }
import ./lifestyles { Lifestyle }
import ./month { Month }

pub const name = "Pip"

pub table Speed | title: Str | pause: Duration | steps: Int {
  amble         | "Amble"    | 160ms           | 1
  trot          | "Trot"     | 50ms            | 1
  sprint        | "Sprint"   | 50ms            | 4
}

pub var current = first_month()
pub var speed = Speed.trot
var is_paused = false

pub live is_playing = not @is_paused and not @current.is_over()
pub live pup = @current.pup()

fn new_month(lifestyle: Lifestyle) -> Month { Month(lifestyle, Random.below(1_000_000)) }

fn first_month() -> Month { new_month(:office) }

// The page's claims say when this may be called, and so it's given the month that will be lost.
fn replace_month(edit outgoing: Month, lifestyle: Lifestyle) { outgoing = new_month(lifestyle) }

action ask_to_begin(lifestyle: Lifestyle, starts_paused: Bool = false) {
  skip if running

  if @current.has_own_care {
    pause()
    is_agreed = await dialog.confirm(
      "Start a new practice month?",
      detail: "The care you gave {name} will be lost.",
      accept: "New month",
      is_destructive: true,
    )
    if not is_agreed { return }
  }

  replace_month(edit @current, lifestyle)
  @is_paused = starts_paused
}

pub fn begin(lifestyle: Lifestyle) {
  ask_to_begin(lifestyle, starts_paused: lifestyle == :by_hand)
}

pub fn play() {
  if @current.is_over() { ask_to_begin(@current.lifestyle) } else { @is_paused = false }
}

pub fn pause() { @is_paused = true }

pub fn set_speed(chosen: Speed) { @speed = chosen }

pub fn advance() {
  for _ in 0..@speed.steps { @current.step() }
}

// Someone who moves the clock by hand wants to look at where it lands, so this pauses.
pub fn wind_to(elapsed: Int) {
  pause()
  @current.wind(elapsed - @current.elapsed)
}

pub fn skip(minutes: Int) { wind_to(@current.elapsed + minutes) }

pub fn give(care: Care) {
  claim never uses Storage.set

  @current.give(care)
}

pub fn pet() {
  claim never uses Storage.set

  @current.pet()
}
