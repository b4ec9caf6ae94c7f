// The bar along the top, with a tab for each traveler, and a list for when the tabs don't all fit.
import icons { Icon }
import widgets/menus { Menu, MenuItem, RadioItem }
import widgets/tabs { Tabs }
import ./desk
import ./forms/editor
import ./hand
import ./rules/roster { Traveler }
import ./tool { Tool }

// A list of this many names fits on a phone without scrolling.
const short_list = 8

pub view Masthead() {
  <header class="masthead">
    <h1><Icon name={icons.plane_takeoff}/>"Days Abroad"</h1>
    <div class="travelers">
      if desk.traveler is some(traveler) {
        <TravelerTabs open_id={traveler.id}/>
        if desk.travelers.size > short_list { <Arrows open_id={traveler.id}/> }
        if desk.travelers.size > 1 { <TravelerList open_id={traveler.id}/> }
      }
      <Tool label="Add traveler" icon={icons.user_plus} on.click={editor.open(:traveler(none))}/>
    </div>
    <div class="tools">
      <Tool label="Undo" icon={icons.undo_2} disabled={not desk.can_undo} on.click={desk.undo()}/>
      <Tool label="Redo" icon={icons.redo_2} disabled={not desk.can_redo} on.click={desk.redo()}/>
      <Menu class="ghost icon" aria-label="More">
        view label() { <Icon name={icons.ellipsis_vertical}/> }
        if desk.traveler is some(traveler) {
          <MenuItem on.click={editor.open(:traveler(traveler))}>
            "Rename or remove {traveler.name}"
          </MenuItem>
        }
        <MenuItem on.click={editor.open(:backup)}>"Back up or restore"</MenuItem>
        <MenuItem on.click={editor.open(:help)}>"How days are counted"</MenuItem>
      </Menu>
    </div>
  </header>
}

fn open(id: Int) {
  hand.select(none)
  desk.open(id)
}

view TravelerTabs(open_id: Int) {
  <Tabs
    id="travelers"
    aria-label="Travelers"
    items={desk.travelers.map(traveler => traveler.id)}
    selected={open_id}
    on.select={open(value)}
  >
    view label(id) {
      if desk.travelers.first_where(traveler => traveler.id == id) is some(traveler) {
        <TravelerName traveler={traveler}/>
      }
    }
  </Tabs>
}

// These go round at the ends, as the arrow keys do on a tab.
view Arrows(open_id: Int) {
  fn step(by: Int) {
    at = desk.travelers.find_where(traveler => traveler.id == open_id) else return
    open(desk.travelers[(at + by).floor_mod(desk.travelers.size)].id)
  }

  <Tool label="Previous traveler" icon={icons.chevron_left} on.click={step(-1)}/>
  <Tool label="Next traveler" icon={icons.chevron_right} on.click={step(1)}/>
}

view TravelerList(open_id: Int) {
  live count = desk.travelers.size

  <Menu class="ghost all" aria-label="All {@count} travelers" popup_class="traveler-list">
    view label() { "All {@count}" <Icon name={icons.chevron_down}/> }
    <div role="group" style.--columns="{@count.ceil_div(short_list)}">
      for traveler in desk.travelers {
        <RadioItem checked={traveler.id == open_id} on.click={open(traveler.id)}>
          <TravelerName traveler={traveler}/>
        </RadioItem>
      }
    </div>
  </Menu>
}

// A dot marks whoever is heading over a limit. A trip that has ended is past mending.
view TravelerName(traveler: Traveler) {
  live itinerary = traveler.itinerary()
  live is_heading_over = traveler.trips.any(trip => {
    trip.stay.depart >= desk.today and not @itinerary.breaches(trip).is_empty()
  })

  {traveler.name}
  if @is_heading_over {
    <span class="warning-dot" role="img" aria-label="(over a limit)"></span>
  }
}
