// A travel calendar that counts a traveler's days against rolling and yearly limits.
import icons { Icon }
import widgets/tabs
import widgets/toasts
import widgets/tooltips
import ./calendar/calendar { Calendar }
import ./commands
import ./desk
import ./forms/forms { OpenForm }
import ./hand
import ./panel/panel { Panel }

view Page() {
  <div class="desk" on.keydown={commands.press(event, commands.page_commands)}>
    <header class="masthead">
      <h1><Icon name={icons.plane_takeoff}/>"Days Abroad"</h1>
      if desk.traveler is some(traveler) { <TravelerTabs open_id={traveler.id}/> }
      <UndoButtons/>
    </header>
    <main>
      if desk.traveler is some(traveler) {
        <tabs.Panel id="travelers" class="workspace" key={traveler.id}>
          <Calendar/>
          <Panel/>
        </tabs.Panel>
      }
    </main>
    <OpenForm/>
    <toasts.ToastList/>
    <tooltips.Tooltips/>
  </div>
}

view UndoButtons() {
  <button
    class="ghost icon end"
    aria-label="Undo"
    data-tip="Undo"
    disabled={not desk.can_undo}
    on.click={desk.undo()}
  >
    <Icon name={icons.undo_2}/>
  </button>
  <button
    class="ghost icon"
    aria-label="Redo"
    data-tip="Redo"
    disabled={not desk.can_redo}
    on.click={desk.redo()}
  >
    <Icon name={icons.redo_2}/>
  </button>
}

view TravelerTabs(open_id: Int) {
  <tabs.Tabs
    id="travelers"
    aria-label="Travelers"
    items={desk.travelers.map(traveler => traveler.id)}
    selected={open_id}
    on.select={
      hand.select(none)
      desk.open(value)
    }
  >
    view label(id) {
      if desk.travelers.first_where(traveler => traveler.id == id) is some(traveler) {
        {traveler.name}
      }
    }
  </tabs.Tabs>
}
