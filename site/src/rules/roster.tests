import ./helpers { confirmed, gulf, permit, schengen, uk_tax }

const paris = confirmed(1, "FR", "2027-03-01", "2027-03-05")
const rome = confirmed(2, "IT", "2027-04-01", "2027-04-05")
const dora = Traveler { id: 1, name: "Dora", limits: [schengen, uk_tax], trips: [paris, rome] }

test "putting a trip twice replaces it" {
  var traveler = dora
  moved = paris.moved_to(paris.stay.arrive + 1)
  traveler.put_trip(moved)
  traveler.put_trip(moved)
  expect traveler.trips == [moved, rome]
  traveler.remove_trip(1)
  expect traveler.trips == [rome]
}

test "a roster reads back as it was saved" {
  roster = Roster { travelers: [dora] }
  expect read_roster(json.encode(roster)) == roster
}

test "saved text that makes no sense isn't read" {
  (good, bad) = each(
    (`"id":2,"country"`, `"id":1,"country"`),
    (`"depart":20882`, `"depart":20877`),
    (`"country":"FR"`, `"country":"fr"`),
    (`"id":2,"name"`, `"id":1,"name"`),
    (`"rolling":180`, `"rolling":0`),
    (`"allowance":90`, `"allowance":200`),
    (`"allowance":90`, `"allowance":180`),
    (`"allowance":45`, `"allowance":366`),
    (`["GB"]`, `[]`),
    (`"allowance":45`, `"allowance":45,"leave_by":47482`),
    (`"allowance":45`, `"allowance":45,"leave_by":-1`),
    (`"month":4,"day":6`, `"month":2,"day":29`),
  )
  saved = json.encode(Roster { travelers: [dora] })
  expect saved.contains(good)
  expect read_roster(saved.replace(good, bad)) is none
}

test "two travelers with one id aren't read" {
  expect read_roster(json.encode(Roster { travelers: [dora, dora] })) is none
}

test "a limit is read if it allows no days, or all but one" {
  limit = each(
    Limit { ..schengen, allowance: 0 },
    Limit { ..schengen, allowance: 179, region: :anywhere },
    Limit { ..uk_tax, allowance: 365 },
    Limit { ..gulf, allowance: 0 },
    Limit { ..gulf, allowance: 3652 },
  )
  roster = Roster { travelers: [Traveler { ..dora, limits: [limit] }] }
  expect read_roster(json.encode(roster)) == roster
}

test "a limit whose terms make no sense isn't read" {
  limit = each(
    Limit { ..gulf, allowance: 3653 },
    Limit { ..gulf, permits: [permit("IT", "2027-04-01", "2027-04-30")] },
  )
  expect read_roster(json.encode(Roster { travelers: [Traveler { ..dora, limits: [limit] }] }))
    is none
}

test "a permit is read only with a country and two dates in order, on the calendar" {
  (terms, is_read) = each(
    (`"country":"GB","first":0,"last":47481`, true),
    (`"country":"GB","first":9,"last":9`, true),
    (`"country":"GB","first":9,"last":8`, false),
    (`"country":"GB","first":-1,"last":8`, false),
    (`"country":"GB","first":9,"last":47482`, false),
    (`"country":"GB","first":9`, false),
    (`"first":9,"last":9`, false),
  )
  saved = json.encode(Roster { travelers: [Traveler { ..dora, limits: [uk_tax] }] })
  expect saved.contains(`"permits":[]`)
  expect (read_roster(saved.replace(`"permits":[]`, "\"permits\":[\{{terms}}]")) is not none)
    == is_read
}

test "what was saved before there were visas' terms is read as having none" {
  saved = `{"travelers":[{"id":1,"name":"Dora","limits":[{"id":1,"name":"Schengen","region":{"countries":["FR","DE","IT"]},"allowance":90,"period":{"rolling":180},"counts_arrival":true,"counts_departure":true}],"trips":[],"is_example":false}]}`
  expect read_roster(saved)
    == Roster { travelers: [Traveler { ..dora, limits: [schengen], trips: [] }] }
}
