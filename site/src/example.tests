import test_tabs { BrowserTab, css, role }
import ./fixtures { ada, drag, open_with }
import ./rules/helpers { day }
import ./rules/pushing { pushes }
import ./steps { type_trip }

test "on any day of the year, the example's only trouble is that Spain spoils Italy" {
  for today in day("2028-01-01")..=day("2028-12-31") {
    travelers = example_roster(today).travelers
    over = travelers.flat_map(traveler => {
      itinerary = traveler.itinerary()
      traveler.trips.filter(trip => not itinerary.breaches(trip).is_empty())
    })

    expect over.map(trip => trip.country) == ["IT"]

    spain = travelers[0].trip(spoiling_trip_id) else panic("Maya has no such trip")
    pushed = pushes(travelers[0].itinerary_without(spain.id), spain)
    expect pushed.map(push => (push.other.country, push.days.size)) == [("IT", 5)]
  }
}

// Each thing that she can do to an example, and whether that makes it her own.
table Way         | makes_it_hers: Bool {
  type_trip       | true
  draw_trip       | true
  pencil_in       | true
  add_limit       | true
  change_limit    | true
  drag_trip       | false
  edit_trip       | false
  confirm_trip    | false
  extend_trip     | false
  delete_trip     | false
  delete_limit    | false
  save_same_limit | false
}

fn act(tab: BrowserTab, way: Way) {
  tab.click("United Kingdom, 1–11 May 2027")
  match way {
    :type_trip | :edit_trip => {
      tab.click(if way == :type_trip { "Add trip" } else { "Edit the trip" })
      type_trip(tab, "Japan", "2027-12-01", "2027-12-05")
      tab.click("Save")
    }
    :draw_trip | :drag_trip => {
      drag(tab, "FR", if way == :draw_trip { "2027-09-01" } else { "2027-03-20" }, "2027-09-10")
      tab.pointer_up()
    }
    :pencil_in => tab.click(css(".return button"))
    :add_limit => {
      tab.click("Add limit")
      tab.type("Name", "Away")
      tab.click("Anywhere abroad")
      tab.type("Days allowed", "200")
      tab.type("Days in the period", "365")
      tab.click("Save")
    }
    :change_limit | :delete_limit | :save_same_limit => {
      tab.click("Edit Schengen")
      if way == :change_limit { tab.click("Arrival day counts") }
      tab.click(if way == :delete_limit { "Delete" } else { "Save" })
    }
    :confirm_trip => tab.click(css(".summary [role=switch]"))
    :extend_trip => tab.click(css(".longest button"))
    :delete_trip => tab.click("Delete the trip")
  }
}

test "an example becomes her own just when she adds a trip, or adds or changes a limit"
    with test_tabs {
  set_time_limit(120s)
  way = each(Way.all)
  tab = open_with([
    Traveler { ..ada, is_example: true },
    Traveler { id: 2, name: "Bo", is_example: true },
  ])
  act(tab, way)
  expect tab.is_visible("Remove the examples") != way.makes_it_hers
  expect tab.is_disabled("Undo") == (way == :save_same_limit)
  if way.makes_it_hers {
    tab.click("Undo")
    expect tab.is_visible("Remove the examples")
    tab.click("Redo")
  }

  tab.reload()
  tab.click("Bo")
  tab.click("Remove the examples")
  expect tab.count(role(:tab)) == Int(way.makes_it_hers)
}
