// A note under the real pup, on what happened while the person was away or what it just learned.
import ./history
import ./pup { Pup }
import ./story

pub view News(name: Str, pup: Pup, on.practice) {
  live missed = history.missed(pup.visits, pup.week, pup.now)

  <div class="news row">
    <p role="status">
      if not @missed.is_empty() {
        <b>"While you were away: "</b>{story.absence(name, @missed, pup.now)}
      } else if story.lesson(pup) is some(lesson) {
        <b>"Last visit: "</b>{lesson}
      } else {
        <b>"New here? "</b>"A habit takes three real days to learn."
      }
    </p>
    if pup.routine.habits.is_empty() {
      <button class="primary small" on.click={on.practice()}>"Watch a month in minutes"</button>
    }
  </div>
}
