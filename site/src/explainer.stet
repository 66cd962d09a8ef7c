import ./clusters { days_to_learn, near }

pub view Explainer() {
  <section class="panel">
    <h2>"How a wolf learns"</h2>
    <p>
      <b>"Three days make a habit. "</b>
      "Come within {near} minutes of the same time on {days_to_learn} weekdays, or {days_to_learn} weekend days."
    </p>
    <p>
      <b>"Midnight is no barrier. "</b>
      "A wolf's day runs until four in the morning, so a late night is all one evening."
    </p>
    <p>
      <b>"Old habits fade slowly. "</b>
      "It remembers your last ten weekdays and six weekend days, for up to five weeks."
    </p>
    <p>
      <b>"You can close the page. "</b>
      "Its day goes on just the same, and it never comes to harm."
    </p>
  </section>
}
