// A travel calendar that counts a traveler's days against rolling and yearly limits.
import icons { Icon }
import page { Window }
import widgets/tabs
import widgets/toasts
import widgets/tooltips
import ./calendar/calendar { Calendar }
import ./commands
import ./copier { BrowserCopier, Copier }
import ./desk
import ./forms/editor
import ./forms/forms { OpenForm }
import ./masthead { Masthead }
import ./panel/panel { Panel }
import ./rules/booking
import ./rules/roster
import ./rules/scene
import ./trip_table { TripTable }

with Copier = BrowserCopier {}

// No trip is saved without a look at what it would replace, which may be another tab's work.
claim never uses roster.Traveler.put_trip except [
  roster.Traveler.replace_trip,
  booking.reschedule,
  booking.pencil_in,
  scene.Scene.dragging,
]

view Page() {
  <div class="desk" on.keydown={commands.press_on_page(event)}>
    <Masthead/>
    <main>
      <StorageAlerts/>
      if desk.traveler is some(traveler) {
        if traveler.is_example { <ExampleNote/> }
        <tabs.Panel id="travelers" class="workspace" key={traveler.id}>
          <Calendar/>
          <Panel/>
          if not traveler.trips.is_empty() { <TripTable/> }
        </tabs.Panel>
      } else {
        <Welcome/>
      }
    </main>
    <OpenForm/>
    <toasts.ToastList/>
    <tooltips.Tooltips/>
  </div>
}

view StorageAlerts() {
  if desk.is_unreadable {
    <p class="alert warning" role="alert">
      "What this browser had saved couldn't be read, so these are the examples. From the menu, you can restore a backup, or download the unreadable text."
    </p>
  }
  if desk.has_save_failed { <SaveWarning/> }
}

view SaveWarning() {
  // style.css keeps it in the window, but a page that's been pinched shows only part of that.
  task show_after_each_change {
    restart on desk.travelers

    Window.scroll_into_view("unsaved")
  }

  <p id="unsaved" class="alert danger" role="alert">
    "This browser couldn't save your last change. Download a backup from the menu."
  </p>
}

view ExampleNote() {
  <p class="example-note">
    <span>
      <b>"One trip can spoil another months later."</b>
      " Drag a trip, or either end of it, and watch the strips. This traveler and their limits are examples."
    </span>
    <button class="link" on.click={desk.change(roster => roster.remove_examples())}>
      "Remove the examples"
    </button>
  </p>
}

view Welcome() {
  <section class="welcome">
    <Icon name={icons.luggage}/>
    <h2>"Who is traveling?"</h2>
    <p>"Add a traveler, enter the limits on their stays, and draw their trips."</p>
    <button class="primary" on.click={editor.open(:traveler(none))}>
      "Add the first traveler"
    </button>
  </section>
}
