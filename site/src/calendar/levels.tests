import ../rules/helpers { confirmed, day, stay, uk_tax }

expect steps([5, 5, 4, -1]) == "M0 -5H2V-4H3V1H4"
expect area([3]) == "M0 -3H1V0H0Z"

test "a visit's low point can come before the year starts again" {
  ledger = Ledger(uk_tax, [confirmed(1, "GB", "2027-03-27", "2027-04-09")])
  expect low_points(ledger, stay("2027-01-01", "2027-12-31"))
    == [LowPoint { day: day("2027-04-05"), left: 35 }]
}

test "of two low points that are close together, the lower is labeled" {
  ledger = Ledger(uk_tax, [
    confirmed(1, "GB", "2027-05-01", "2027-05-03"),
    confirmed(2, "GB", "2027-05-08", "2027-05-11"),
  ])
  expect low_points(ledger, stay("2027-01-01", "2027-12-31")).map(low => low.left) == [40]
  expect low_points(ledger, stay("2027-05-01", "2027-05-31")).map(low => low.left) == [43, 40]
}
