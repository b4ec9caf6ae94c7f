// The bar along the top, with a tab for each traveler.
import icons { Icon }
import widgets/menus { Menu, MenuItem }
import widgets/tabs { Tabs }
import ./desk
import ./forms/editor
import ./hand
import ./rules/roster { Traveler }
import ./tool { Tool }

pub view Masthead() {
  <header class="masthead">
    <h1><Icon name={icons.plane_takeoff}/>"Days Abroad"</h1>
    <div class="travelers">
      if desk.traveler is some(traveler) { <TravelerTabs open_id={traveler.id}/> }
      <Tool label="Add traveler" icon={icons.user_plus} on.click={editor.open(:traveler(none))}/>
    </div>
    <div class="tools">
      <Tool label="Undo" icon={icons.undo_2} disabled={not desk.can_undo} on.click={desk.undo()}/>
      <Tool label="Redo" icon={icons.redo_2} disabled={not desk.can_redo} on.click={desk.redo()}/>
      <Menu class="ghost icon" aria-label="More">
        view label() { <Icon name={icons.ellipsis_vertical}/> }
        if desk.traveler is some(traveler) {
          <MenuItem on.click={editor.open(:traveler(traveler))}>
            "Rename or remove {traveler.name}"
          </MenuItem>
        }
        <MenuItem on.click={editor.open(:backup)}>"Back up or restore"</MenuItem>
        <MenuItem on.click={editor.open(:help)}>"How days are counted"</MenuItem>
      </Menu>
    </div>
  </header>
}

view TravelerTabs(open_id: Int) {
  <Tabs
    id="travelers"
    aria-label="Travelers"
    items={desk.travelers.map(traveler => traveler.id)}
    selected={open_id}
    on.select={
      hand.select(none)
      desk.open(value)
    }
  >
    view label(id) {
      if desk.travelers.first_where(traveler => traveler.id == id) is some(traveler) {
        <TravelerName traveler={traveler}/>
      }
    }
  </Tabs>
}

// A dot marks whoever is heading over a limit. A trip that has ended is past mending.
view TravelerName(traveler: Traveler) {
  live itinerary = traveler.itinerary()
  live is_heading_over = traveler.trips.any(trip => {
    trip.stay.depart >= desk.today and not @itinerary.breaches(trip).is_empty()
  })

  {traveler.name}
  if @is_heading_over {
    <span class="warning-dot" role="img" aria-label="(over a limit)"></span>
  }
}
