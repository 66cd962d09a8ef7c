import ./den { Den }
import ./home
import ./routine_panel { RoutinePanel }

view Page() {
  <div class="page">
    <header class="masthead">
      <hgroup>
        <h1>"The Dinnertime Wolf"</h1>
        <p>"A pocket pup that learns your day"</p>
      </hgroup>
    </header>
    <main class="board">
      <Den name={home.name} pup={home.current} on.give={home.give(value)}/>
      <RoutinePanel name={home.name} pup={home.current}/>
    </main>
  </div>
}
