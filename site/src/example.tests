import ./rules/helpers { day }
import ./rules/obstacles { pushes }

test "on any day of the year, the example's only trouble is that Spain spoils Italy" {
  for today in day("2028-01-01")..=day("2028-12-31") {
    travelers = example_roster(today).travelers
    over = travelers.flat_map(traveler => {
      itinerary = traveler.itinerary()
      traveler.trips.filter(trip => not itinerary.breaches(trip).is_empty())
    })

    expect over.map(trip => trip.country) == ["IT"]

    spain = travelers[0].trip(spoiling_trip_id) else panic("Maya has no such trip")
    pushed = pushes(travelers[0].itinerary_without(spain.id), spain)
    expect pushed.map(push => (push.other.country, push.days.size)) == [("IT", 5)]
  }
}
