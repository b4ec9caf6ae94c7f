// The offers from end to end: a trip is dragged in a small world, each button is pressed, and what
// the browser then has saved is compared with the slow model.
import random
import test_tabs { BrowserTab, css }
import ../fixtures { open_trips, row, saved_trips }
import ../rules/days { Day, Stay }
import ../rules/helpers { confirmed }
import ../rules/limits { Limit }
import ../rules/model
import ../rules/trips { Goal }

with test_tabs

const held_id = 9

// This keeps the longest stay from running on to 2099.
const edge = confirmed(8, "JP", "2028-02-15", "2028-02-16")

// How many arrivals the model tries. The page's search goes on for years.
const arrivals_tried = 45

// What's saved by pressing the button in a section of the panel, if it has one. It's then undone.
fn trips_after(tab: BrowserTab, section: Str) -> List<Trip>? {
  if tab.count(css("{section} button")) == 0 { return none }
  tab.click(css("{section} button"))
  trips = saved_trips(tab)
  tab.click("Undo")
  trips
}

// The model's first stay of this trip's length, from a day on.
fn first_fit(limits: [Limit], trips: [Trip], trip: Trip, from: Day, goal: Goal) -> Stay? {
  nights = trip.stay.depart - trip.stay.arrive
  List
    .filled_by(arrivals_tried, i => Stay { arrive: from + i, depart: from + i + nights })
    .first_where(stay => model.can_quote(limits, trips, Trip { ..trip, stay }, goal))
}

// Whether the model would give this stay too, or else finds none and allows this later one.
fn is_first_fit(
  limits: [Limit],
  trips: [Trip],
  trip: Trip,
  from: Day,
  goal: Goal,
  offered: Stay?,
) -> Bool {
  if first_fit(limits, trips, trip, from, goal) is some(first) { return offered == first }
  stay = offered else return true
  stay.arrive >= from + arrivals_tried
    and stay.length() == trip.stay.length()
    and model.can_quote(limits, trips, Trip { ..trip, stay }, goal)
}

test "a drag shows the offers that it will leave, and each button saves the model's stay" {
  set_time_limit(120s)

  // A world takes seconds in a browser, so there are a few seeds in place of generated inputs.
  seed = each(0..18)
  var rng = random.new(seed)
  limits = List.filled_by(2, id => {
    if seed < 12 { model.draw_limit(edit rng, id) } else { model.draw_visa(edit rng, id) }
  })

  others = List.filled_by(3, id => model.draw_trip(edit rng, id)) + [edge]

  // It's saved a month early, where its bar is clear of the others, and is dragged into their
  // midst.
  wanted = model.draw_trip(edit rng, held_id)
  early = wanted.moved_to(model.first_day - 30)
  tab = open_trips(others + [early], under: limits)
  tab.click("Show {words.trip_name(early)}")
  (track, bar) = (tab.bounding_box(row(early.country)), tab.bounding_box(css("#trip-{held_id}")))
  start = bar.x - track.x + bar.width / 2.0
  days = F64(wanted.stay.arrive - early.stay.arrive)
  tab.point_at(row(early.country), start, track.height / 2.0)
  tab.pointer_down()
  tab.point_at(row(early.country), start + days * track.width / 366.0, track.height / 2.0)
  in_the_drag = tab.texts(css(".panel"))
  tab.pointer_up()
  expect tab.texts(css(".panel")) == in_the_drag
  held = saved_trips(tab)[others.size]
  expect held.stay.arrive >= model.first_day - 1

  arrive = held.stay.arrive
  longest = List
    .filled_by(edge.stay.depart - arrive, i => Trip {
      ..held,
      stay: Stay { arrive, depart: arrive + i },
    })
    .last_where(trip => model.fits(limits, others, trip))
  expect trips_after(tab, ".longest")
    == if longest is some(trip) and trip != held { some(others + [trip]) } else { none }

  moved = trips_after(tab, ".next-room")
  if model.fits(limits, others, held) {
    expect moved is none
  } else {
    stay = moved.map(trips => trips[others.size].stay)
    expect is_first_fit(limits, others, held, arrive, :next_room, stay)
    expect moved == stay.map(dates => others + [Trip { ..held, stay: dates }])
  }

  drawn = others + [held]
  penciled = trips_after(tab, ".return")
  added = penciled.map(trips => trips[drawn.size])
  expect is_first_fit(limits, drawn, held, held.stay.depart + 1, :return_visit, added?.stay)
  expect penciled
    == added.map(trip => drawn + [Trip { ..trip, country: held.country, is_confirmed: false }])
}
