import ../rules/helpers { gulf, permit, schengen, uk_tax }

test "a limit that's opened and saved is unchanged" {
  limit = each(
    schengen,
    uk_tax,
    Limit { ..uk_tax, region: :anywhere, counts_arrival: false },
    Limit { ..schengen, allowance: 179 },
    Limit { ..uk_tax, allowance: 365 },
    Limit { ..gulf, allowance: 3652, leave_by: 0 },
    Limit {
      ..gulf,
      permits: [permit("QA", "2027-04-01", "2099-12-31"), permit("AE", "1970-01-01", "1970-01-01")],
    },
  )
  expect draft_of(limit).limit(limit.id) == limit
}

test "a country that a limit lists twice is in its form once" {
  expect draft_of(Limit { ..schengen, region: :countries(["FR", "DE", "FR"]) }).countries
    == ["FR", "DE"]
}

fn with_permit(typed: PermitDraft) -> Draft { Draft { ..draft_of(schengen), permits: [typed] } }

test "each mistake has its own advice" {
  (rolling, yearly) = (draft_of(schengen), draft_of(uk_tax))
  april = PermitDraft {
    row: 0,
    country: "Italy",
    first: Date.parse("2027-04-01"),
    last: Date.parse("2027-04-30"),
  }

  (draft, advice) = each(
    (Draft { ..rolling, name: " " }, "Give the limit a name."),
    (Draft { ..rolling, countries: [] }, "Choose at least one country."),
    (Draft { ..rolling, allowance: none }, "Enter how many days are allowed."),
    (Draft { ..rolling, allowance: -3 }, "Enter how many days are allowed."),
    (Draft { ..rolling, allowance: 3654, length: none }, "Enter how many days are allowed."),
    (Draft { ..rolling, allowance: 3653, length: none }, "Enter a period of 1 to 3,653 days."),
    (Draft { ..rolling, length: 3654 }, "Enter a period of 1 to 3,653 days."),
    (Draft { ..draft_of(gulf), allowance: 3653 }, "Allow from 0 to 3,652 days a visit."),
    (Draft { ..draft_of(gulf), allowance: 5000 }, "Allow from 0 to 3,652 days a visit."),
    (Draft { ..draft_of(gulf), allowance: -3 }, "Enter how many days are allowed."),
    (Draft { ..draft_of(gulf), allowance: none }, "Enter how many days are allowed."),
    (
      Draft { ..rolling, leave_by: Date.parse("2100-01-01") },
      "Leave by has to be from 1970 to 2099.",
    ),
    (
      with_permit(PermitDraft { ..april, country: "" }),
      "Choose each permit's country from the list.",
    ),
    (
      with_permit(PermitDraft { ..april, first: none }),
      "Enter the first day of the permit for Italy.",
    ),
    (
      with_permit(PermitDraft { ..april, last: none }),
      "Enter the last day of the permit for Italy.",
    ),
    (
      with_permit(PermitDraft { ..april, first: Date.parse("1969-12-31") }),
      "The first day of the permit for Italy has to be from 1970 to 2099.",
    ),
    (Draft { ..yearly, month: 2, day: 29 }, "Start the year on a date that every year has."),
    (Draft { ..yearly, month: 4, day: 31 }, "Start the year on a date that every year has."),
    (
      Draft { ..rolling, allowance: 180, length: 90 },
      "Allow fewer days than the period has, or no trip could ever go over.",
    ),
    (
      Draft { ..rolling, allowance: 180 },
      "Allow fewer days than the period has, or no trip could ever go over.",
    ),
    (
      Draft { ..yearly, allowance: 366 },
      "Allow fewer days than the period has, or no trip could ever go over.",
    ),
  )
  _ = draft.limit(1) catch mistake {
    expect mistake.advice == advice
    return
  }

  panic("the draft was accepted")
}
