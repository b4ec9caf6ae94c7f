// The form for a traveler's name.
import unicode
import widgets/toasts
import ../desk
import ../rules/roster { Traveler }
import ./editor
import ./frame { Frame }
import ./mistake { Mistake, overtaken }

pub view TravelerForm(original: Traveler?) {
  var typed: Text = original?.name else ""
  var seen: Text? = original?.name
  var mistake: Mistake? = none

  fn save() {
    name = unicode.trim(@typed)
    if name.is_empty() {
      @mistake = Mistake { advice: "Enter the traveler's name." }
      return
    }

    if copy @seen is some(before) {
      desk.change_traveler(it => it.rename(before, name)) catch _ {
        (@seen, @mistake) = (desk.traveler?.name, overtaken)
        return
      }
    } else {
      add(name)
    }

    editor.close()
  }

  <Frame
    title={if original is none { "New traveler" } else { "Edit the traveler" }}
    mistake={@mistake}
    on.save={save()}
  >
    view extra_buttons() {
      if original is some(traveler) {
        <button type="button" class="ghost danger aside" on.click={remove(traveler)}>
          "Remove"
        </button>
      }
    }
    <label>"Name" <input value={edit @typed}/></label>
  </Frame>
}

fn add(name: Str) {
  id = desk.new_id()
  desk.change(roster => roster.travelers.push(Traveler { id, name }))
  desk.open(id)
}

fn remove(traveler: Traveler) {
  desk.change(roster => roster.travelers.retain(other => other.id != traveler.id))
  editor.close()
  toasts.show("Removed {traveler.name}.")
}
