// A travel calendar that counts a traveler's days against rolling and yearly limits.
import icons { Icon }
import widgets/tabs
import ./calendar/calendar { Calendar }
import ./desk
import ./hand
import ./panel/panel { Panel }

view Page() {
  <div class="desk">
    <header class="masthead">
      <h1><Icon name={icons.plane_takeoff}/>"Days Abroad"</h1>
      if desk.traveler is some(traveler) { <TravelerTabs open_id={traveler.id}/> }
    </header>
    <main>
      if desk.traveler is some(traveler) {
        <tabs.Panel id="travelers" class="workspace" key={traveler.id}>
          <Calendar/>
          <Panel/>
        </tabs.Panel>
      }
    </main>
  </div>
}

view TravelerTabs(open_id: Int) {
  <tabs.Tabs
    id="travelers"
    aria-label="Travelers"
    items={desk.travelers.map(traveler => traveler.id)}
    selected={open_id}
    on.select={
      hand.select(none)
      desk.open(value)
    }
  >
    view label(id) {
      if desk.travelers.first_where(traveler => traveler.id == id) is some(traveler) {
        {traveler.name}
      }
    }
  </tabs.Tabs>
}
