// What the keyboard can do.
import widgets/shortcuts { Command }
import ./calendar/dragging
import ./desk
import ./hand

pub type Action = earlier | later | shorten | lengthen | delete | let_go | undo | redo

pub const trip_commands: List<Command<Action>> = [
  Command { id: :earlier, label: "Move the trip a day earlier", keys: "left" },
  Command { id: :later, label: "Move it a day later", keys: "right" },
  Command { id: :shorten, label: "Depart a day sooner", keys: "shift+left" },
  Command { id: :lengthen, label: "Depart a day later", keys: "shift+right" },
  Command { id: :delete, label: "Delete it", keys: "delete" },
  Command { id: :delete, label: "Delete it", keys: "backspace" },
]

pub const page_commands: List<Command<Action>> = [
  Command { id: :let_go, label: "Let go of it", keys: "escape" },
  Command { id: :undo, label: "Undo", keys: "mod+z" },
  Command { id: :redo, label: "Redo", keys: "mod+shift+z" },
]

var listener = shortcuts.Listener()

pub fn press_on_page(key: KeyEvent) { run(@listener.press(key, page_commands) else return) }

// A trip's key takes it in hand. The focus alone doesn't, since Tab has to pass the other trips on
// its way to the panel.
pub fn press_on_trip(key: KeyEvent, id: Int) {
  pressed = @listener.press(key, trip_commands) else return
  hand.select(id)
  run(pressed)
}

fn run(pressed: Action) {
  match pressed {
    :earlier => hand.shift(-1)
    :later => hand.shift(1)
    :shorten => hand.stretch(-1)
    :lengthen => hand.stretch(1)
    :delete => hand.delete()
    :let_go => if not dragging.cancel() { hand.select(none) }
    :undo => desk.undo()
    :redo => desk.redo()
  }
}
