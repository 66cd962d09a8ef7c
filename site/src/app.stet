import widgets/tabs
import widgets/toasts
import ./den { Den }
import ./diary { Diary }
import ./home
import ./journal { Care }
import ./news { News }
import ./practice
import ./practice_panel { PracticePanel }
import ./pup { Pup }
import ./routine_panel { RoutinePanel }
import ./tracks { Tracks }

table Mode | title: Str {
  real     | "My pup"
  practice | "Practice month"
}

var mode = Mode.real

view Page() {
  <div class="page">
    <header class="masthead">
      <hgroup>
        <h1>"The Dinnertime Wolf"</h1>
        <p>"A pocket pup that learns your day"</p>
      </hgroup>
      <tabs.Tabs
        id="mode"
        aria-label="Which pup"
        items={Mode.all}
        selected={@mode}
        on.select={@mode = value}
      >
        view label(item) { {item.title} }
      </tabs.Tabs>
    </header>
    <main>
      <tabs.Panel id="mode">
        match @mode {
          :real => <RealPup/>
          :practice => <PracticePup/>
        }
      </tabs.Panel>
    </main>
    <toasts.ToastList/>
  </div>
}

view RealPup() {
  <Board name={home.name} pup={home.current} on.give={home.give(value)}>
    <News name={home.name} pup={home.current} on.practice={@mode = :practice}/>
  </Board>
  <Diary/>
}

view PracticePup() {
  <PracticePanel/>
  <Board name={practice.name} pup={practice.pup} on.give={practice.give(value)}/>
}

view Board(name: Str, pup: Pup, on.give: Care, children: view()) {
  <div class="board">
    <Den name={name} pup={pup} on.give={on.give(value)}>children()</Den>
    <div class="beside"><RoutinePanel name={name} pup={pup}/></div>
    <Tracks name={name} pup={pup}/>
  </div>
}
