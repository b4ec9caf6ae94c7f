import ./helpers { day, stay }

test "the calendar runs from 1970 to 2099" {
  expect "{date_of(0)} to {date_of(last_day)}" == "1970-01-01 to 2099-12-31"
  expect day_of(Date { year: 1969, month: 12, day: 31 }) is none
  expect day_of(Date { year: 2100, month: 1, day: 1 }) is none
}

test "a stay's length has both its ends, and any leap day" {
  expect stay("2027-03-01", "2027-03-01").length() == 1
  expect stay("2028-02-28", "2028-03-01").length() == 3
}

test "stays clash unless all that they share is a day of travel" {
  march = stay("2027-03-01", "2027-03-10")
  expect not march.clashes_with(stay("2027-03-10", "2027-03-20"))
  expect not march.clashes_with(stay("2027-03-01", "2027-03-01"))
  expect march.clashes_with(stay("2027-03-09", "2027-03-20"))
  expect march.clashes_with(stay("2027-03-05", "2027-03-05"))
}

test "a stay can't be moved off the calendar" {
  march = stay("2027-03-01", "2027-03-10")
  expect march.moved_to(day("2027-04-01")) == stay("2027-04-01", "2027-04-10")
  expect march.moved_to(-5) == stay("1970-01-01", "1970-01-10")
  expect march.moved_to(last_day) == stay("2099-12-22", "2099-12-31")
}
