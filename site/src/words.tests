import ./rules/helpers { schengen, stay, uk_tax }
import ./rules/limits { YearStart }

expect dates(stay("2027-03-04", "2027-03-04")) == "4 Mar 2027"
expect dates(stay("2027-03-04", "2027-03-09")) == "4–9 Mar 2027"
expect dates(stay("2027-03-04", "2027-04-09")) == "4 Mar – 9 Apr 2027"
expect dates(stay("2027-03-04", "2028-03-09")) == "4 Mar 2027 – 9 Mar 2028"

expect rule(schengen) == "90 days in any 180"
expect rule(uk_tax) == "45 days a year from 6 Apr"

expect rule(Limit { ..uk_tax, period: :yearly(YearStart { month: 1, day: 1 }) })
  == "45 days a calendar year"

expect [balance(3), balance(0), balance(-2)] == ["3 left", "0 left", "2 over"]
