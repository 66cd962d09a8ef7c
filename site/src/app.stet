import widgets/dialog
import widgets/tabs
import widgets/toasts
import widgets/tooltips
import ./den { Den }
import ./diary { Diary }
import ./explainer { Explainer }
import ./home
import ./month { Month }
import ./news { News }
import ./practice
import ./practice_panel { PracticePanel }
import ./pup { Pup }
import ./pup_menu { PupMenu }
import ./routine_panel { RoutinePanel }
import ./saving
import ./story
import ./tracks { Tracks }
import ./wall_clock { Device, ThisDevice }

with Device = ThisDevice {}

// An open page never changes the saved pup by itself. Only these, which a person asks for, can.
claim never uses Storage.set except [
  home.give,
  home.pet,
  home.erase,
  home.rename,
  home.set_weekend,
  home.mark,
  home.unmark,
  home.start_over,
]

claim before home.start_over() { dialog.confirm returned true }

// A practice month in which the person gave care is replaced only after their yes.
claim before practice.replace_month(outgoing) {
  not outgoing.has_own_care or dialog.confirm returned true
}

claim never uses Month.new except [practice.first_month, practice.replace_month]

table Mode | title: Str {
  real     | "My pup"
  practice | "Practice month"
}

var mode = Mode.real

live title: Text = if home.current.awaited is none {
  "The Dinnertime Wolf"
} else {
  "{home.name} {story.headline(home.current.activity)}"
}

view Page() {
  <div class="page">
    <title>{@title}</title>
    <header class="masthead">
      <hgroup>
        <h1>"The Dinnertime Wolf"</h1>
        <p>"A pocket pup that learns your day"</p>
      </hgroup>
      <tabs.Tabs
        id="mode"
        aria-label="Which pup"
        items={Mode.all}
        selected={@mode}
        on.select={@mode = value}
      >
        view label(item) { {item.title} }
      </tabs.Tabs>
    </header>
    <main>
      <tabs.Panel id="mode">
        match @mode {
          :real => <RealPup/>
          :practice => <PracticePup/>
        }
      </tabs.Panel>
    </main>
    <toasts.ToastList/>
    <tooltips.Tooltips/>
    <dialog.ConfirmDialog/>
  </div>
}

view RealPup() {
  if saving.is_pup_lost {
    <p class="alert warning">
      "The pup saved in this browser couldn't be read, so this is a new one."
    </p>
  }
  if saving.is_week_lost {
    <p class="alert warning">
      "The week saved in this browser couldn't be read, so your weekend is Saturday and Sunday."
    </p>
  }
  <Board name={home.name} pup={home.current}>
    <Den name={home.name} pup={home.current} on.give={home.give(value)} on.pet={home.pet()}>
      view tools() { <PupMenu/> }
      <News name={home.name} pup={home.current} on.practice={@mode = :practice}/>
    </Den>
  </Board>
  <Diary visits={home.visits} week={home.week} on.remove={home.erase(value)}/>
}

view PracticePup() {
  <PracticePanel/>
  <Board name={practice.name} pup={practice.pup} is_practice={true}>
    <Den
      name={practice.name}
      pup={practice.pup}
      on.give={practice.give(value)}
      on.pet={practice.pet()}
    />
  </Board>

  // A paused month puts several visits in one minute, and the table leaves those in this order.
  <Diary visits={practice.pup.visits.reversed()} week={practice.pup.week} is_practice={true}/>
}

// Lays out the clock and the chart round `children`, which is the den.
view Board(name: Str, pup: Pup, is_practice: Bool = false, children: view()) {
  <div class="board">
    children()
    <div class="beside"><RoutinePanel name={name} pup={pup}/><Explainer/></div>
    <Tracks name={name} pup={pup} is_practice={is_practice}/>
  </div>
}
