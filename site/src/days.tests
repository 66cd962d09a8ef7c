import ./helpers { clock, march }
import ./week { Week }

expect gap(clock("23:55"), clock("00:05")) == 10
expect gap(clock("06:00"), clock("18:00")) == 720

test "Saturday and Sunday are the weekend" {
  date = each(1..15)
  expect (Week().kind_of(day_of(march(date, "12:00"))) == :weekend) == [6, 7, 13, 14].has(date)
}

test "the small hours belong to the evening before" {
  expect Week().kind_of(day_of(march(6, "03:59"))) == :weekday
  expect Week().kind_of(day_of(march(6, "04:00"))) == :weekend
  expect time_on(day_of(march(5, "12:00")), clock("00:30")) == march(6, "00:30")
}
