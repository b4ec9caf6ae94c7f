import ./helpers { confirmed, schengen, uk_tax }

const paris = confirmed(1, "FR", "2027-03-01", "2027-03-05")
const rome = confirmed(2, "IT", "2027-04-01", "2027-04-05")
const ada = Traveler { id: 1, name: "Ada", limits: [schengen, uk_tax], trips: [paris, rome] }

test "putting a trip twice replaces it" {
  var traveler = ada
  moved = paris.moved_to(paris.stay.arrive + 1)
  traveler.put_trip(moved)
  traveler.put_trip(moved)
  expect traveler.trips == [moved, rome]
  traveler.remove_trip(1)
  expect traveler.trips == [rome]
}

test "a roster reads back as it was saved" {
  roster = Roster { travelers: [ada] }
  expect read_roster(json.encode(roster)) == roster
}

test "saved text that makes no sense isn't read" {
  (good, bad) = each(
    (`"id":2,"country"`, `"id":1,"country"`),
    (`"depart":20882`, `"depart":20877`),
    (`"country":"FR"`, `"country":"fr"`),
    (`"rolling":180`, `"rolling":0`),
    (`"month":4,"day":6`, `"month":2,"day":29`),
  )
  saved = json.encode(Roster { travelers: [ada] })
  expect saved.contains(good)
  expect read_roster(saved.replace(good, bad)) is none
}
