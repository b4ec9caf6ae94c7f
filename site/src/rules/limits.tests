import ./days { last_day }
import ./helpers { day, schengen }

test "a rolling period ends on the day itself" {
  expect Period.rolling(180).start(day("2027-06-29")) == day("2027-01-01")
  expect Period.rolling(1).start(day("2027-06-29")) == day("2027-06-29")
}

test "a year starts again on its date, on every day of the calendar" {
  (month, day_of_month) = each((1, 1), (2, 28), (3, 1), (4, 6), (12, 31))
  period = Period.yearly(YearStart { month, day: day_of_month })
  var began = Date { year: 1969, month, day: day_of_month }.day_number()
  for today in 0..=last_day {
    date = date_of(today)
    if date.month == month and date.day == day_of_month { began = today }
    expect period.start(today) == began
  }
}

test "a limit covers its own countries, or all of them" {
  expect schengen.covers("DE") and not schengen.covers("GB")
  expect Limit { ..schengen, region: :anywhere }.covers("GB")
}
