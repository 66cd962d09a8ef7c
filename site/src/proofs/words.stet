// Why the care buttons agree on how many days ago one day's visits came.
part of words

pub proof fn one_day_has_one_age(earlier: Time, later: Time, now: Time) {
  require earlier <= later <= now - 48 * hour and day_of(earlier) == day_of(later)
  claim ago(earlier, now) == ago(later, now)
}
