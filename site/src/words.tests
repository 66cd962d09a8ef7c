import ./helpers { march }

test "from 48 hours on, an age is a count of the pup's days" (
  into_first: Minute,
  days_later: u8,
  into_last: Minute,
) {
  at = march(1, "04:00") + into_first
  now = march(1 + Int(days_later), "04:00") + into_last
  if now - at >= 48 * 60 { expect ago(at, now) == "{days_later} days ago" }
}

test "before 48 hours it's in minutes or hours, however many days have turned" {
  (minutes, text) = each(
    (0, "just now"),
    (59, "59 min ago"),
    (60, "1 hour ago"),
    (48 * 60 - 1, "47 hours ago"),
    (48 * 60, "2 days ago"),
  )
  expect ago(march(1, "03:59"), march(1, "03:59") + minutes) == text
}
