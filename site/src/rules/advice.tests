import ./helpers { confirmed, day, permit, schengen, stay, tentative, uk_tax }
import ./limits { Limit }

const winter = confirmed(1, "FR", "2027-01-01", "2027-03-31")

test "the longest stay says what ends it" {
  summer = confirmed(2, "IT", "2027-06-01", "2027-07-30")
  spring = tentative(3, "FR", "2027-03-01", "2027-03-02")
  expect longest_stay(Itinerary([schengen], [summer]), spring)
    == Longest { stay: stay("2027-03-01", "2027-03-30"), obstacle: :pushes(summer, schengen) }
  expect longest_stay(Itinerary([], []), spring)
    == Longest { stay: stay("2027-03-01", "2099-12-31"), obstacle: none }
  expect longest_stay(Itinerary([schengen], [winter]), spring)
    == Longest { stay: none, obstacle: :clash(winter) }
}

test "a longer return has to wait longer" {
  half = confirmed(1, "FR", "2027-01-01", "2027-02-14")
  itinerary = Itinerary([schengen], [half])
  today = day("2027-01-01")
  expect earliest_return(itinerary, half, 45, today) == :at(stay("2027-02-15", "2027-03-31"))
  expect earliest_return(itinerary, half, 46, today) == :at(stay("2027-05-16", "2027-06-30"))
  expect earliest_return(itinerary, half, 91, today) == :none_by(day("2028-08-14"))
}

test "a return is never in the past, or off the calendar" {
  expect earliest_return(Itinerary([schengen], [winter]), winter, 1, day("2028-01-01"))
    == :at(stay("2028-01-01", "2028-01-01"))
  last = confirmed(1, "FR", "2099-12-30", "2099-12-31")
  expect earliest_return(Itinerary([schengen], [last]), last, 1, 0) == :none_by(last_day)
}

test "where only midnights count, a return is for a night" {
  london = confirmed(1, "GB", "2027-05-01", "2027-06-15")
  itinerary = Itinerary([schengen, uk_tax], [london])
  expect shortest_visit(itinerary, winter) == 1 and shortest_visit(itinerary, london) == 2
  expect earliest_return(itinerary, london, 2, 0) == :at(stay("2028-04-06", "2028-04-07"))
}

test "a limit that ends a stay is named, even on the last day of the calendar" {
  ninety_left = tentative(1, "FR", "2099-10-03", "2099-10-03")
  expect longest_stay(Itinerary([schengen], []), ninety_left)
    == Longest { stay: stay("2099-10-03", "2099-12-31"), obstacle: none }
  ninety_one_left = tentative(1, "FR", "2099-10-02", "2099-10-02")
  expect longest_stay(Itinerary([uk_tax, schengen], []), ninety_one_left)
    == Longest { stay: stay("2099-10-02", "2099-12-30"), obstacle: :goes_over(schengen) }
}

test "a return is found even if it has to wait ten years, after a trip that's listed first" {
  decade = Limit { ..schengen, id: 3, allowance: 5, period: :rolling(3653) }
  (spring, later) =
    (confirmed(1, "FR", "2027-03-01", "2027-03-01"), confirmed(2, "IT", "2031-03-01", "2031-03-04"))
  itinerary = Itinerary([uk_tax, decade, schengen], [later, spring])
  expect earliest_return(itinerary, spring, 5, 0) == :at(stay("2041-02-28", "2041-03-04"))
  expect earliest_return(itinerary, spring, 6, 0) == :none_by(day("2042-03-05"))
}

test "a permit makes room after Leave by, and leaves the shortest visit as it was" {
  limit = Limit {
    ..uk_tax,
    leave_by: day("2027-06-30"),
    permits: [permit("GB", "2027-05-01", "2027-07-10"), permit("GB", "2027-09-01", "2027-09-30")],
  }

  london = confirmed(1, "GB", "2027-06-01", "2027-07-09")
  expect longest_stay(Itinerary([limit], []), london)
    == Longest { stay: stay("2027-06-01", "2027-07-10"), obstacle: :expires(limit) }
  itinerary = Itinerary([limit], [london])
  expect shortest_visit(itinerary, london) == 2
  expect earliest_return(itinerary, london, 2, 0) == :at(stay("2027-09-01", "2027-09-02"))
}
