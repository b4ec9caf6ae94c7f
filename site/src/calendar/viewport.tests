import ../rules/helpers { day, stay }

test "a view is split into months, with parts of one at each end" {
  expect Viewport(day("2028-01-20"), :quarter).months() == [
    stay("2028-01-20", "2028-01-31"),
    stay("2028-02-01", "2028-02-29"),
    stay("2028-03-01", "2028-03-31"),
    stay("2028-04-01", "2028-04-20"),
  ]
}

test "a view stops at the ends of the calendar" {
  expect Viewport.around(3, :year).first == 0
  expect Viewport.around(last_day, :year).panned(50).days().depart == last_day
}

test "a view shows a stay that only touches its edge" {
  view = Viewport(100, :quarter)
  expect view.shows(Stay { arrive: 90, depart: 100 })
    and view.shows(Stay { arrive: 191, depart: 200 })
  expect not view.shows(Stay { arrive: 90, depart: 99 })
  expect not view.shows(Stay { arrive: 192, depart: 200 })
  expect view.left(146) == 50.0
}

expect runs([3, 4, 6]) == [Stay { arrive: 3, depart: 4 }, Stay { arrive: 6, depart: 6 }]
