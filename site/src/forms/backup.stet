// The dialog that writes the travelers to a file, and reads them back.
import browser
import json
import uploads { FileButton }
import widgets/dialog { Dialog }
import widgets/toasts
import ../desk
import ../rules/days { date_of }
import ../rules/roster { Roster, read_roster }
import ./editor

pub view Backup() {
  var is_refused = false
  var unreadable = desk.unreadable_texts()

  action restore(file: File) {
    queue if running

    roster = read_roster(await Files.read_text(file) else "")
    @is_refused = roster is none
    restored = roster else return
    desk.change(it => it = copy restored)
    if not desk.has_save_failed {
      toasts.show(
        "Restored {restored.travelers.size.with_noun("traveler", "travelers")}.",
        kind: :success,
      )
    }

    editor.close()
  }

  <Dialog class="editor" aria-label="Backup" on.close={editor.close()}>
    <div class="stack">
      <h2>"Backup"</h2>
      <p>
        "Your travelers are kept in this browser, and nowhere else. A backup keeps them safe, or takes them to another computer."
      </p>
      <p>"Restoring one replaces every traveler that's here. Undo takes that back."</p>
      if @is_refused {
        <p class="alert danger" role="alert">
          "That file isn't a backup from this page, so nothing was changed."
        </p>
      }
      if not @unreadable.is_empty() {
        <p>
          "This browser also has saved text that couldn't be read, which a backup leaves out. If it's mended in a text editor, it can be restored. "
          <button class="link" on.click={download_unreadable(@unreadable)}>
            "Download the unreadable text"
          </button>
        </p>
      }
      <div class="row">
        <button class="primary" on.click={download()}>"Download a backup"</button>
        <FileButton accept=".json" multiple={false} on.files={for file in value { restore(file) }}>
          "Restore…"
        </FileButton>
        <button class="ghost end" on.click={editor.close()}>"Close"</button>
      </div>
    </div>
  </Dialog>
}

fn download() {
  text = json.encode(Roster { travelers: desk.travelers })
  Files.download(File([text], "days-abroad-{date_of(desk.today)}.json"))
}

fn download_unreadable(texts: [Text]) {
  for i, text in texts {
    Files.download(File([text], "days-abroad-unreadable-{i + 1}.json"))
  }
}
