import ./den { Den }
import ./home

view Page() {
  <div class="page">
    <header class="masthead">
      <hgroup>
        <h1>"The Dinnertime Wolf"</h1>
        <p>"A pocket pup that learns your day"</p>
      </hgroup>
    </header>
    <main><Den name={home.name} pup={home.current} on.give={home.give(value)}/></main>
  </div>
}
