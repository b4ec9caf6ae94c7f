// The dialog that lists the trips that used a limit's days.
import widgets/dialog { Dialog }
import widgets/toasts
import ../calendar/probe
import ../copier { Copier }
import ../desk
import ../hand
import ../rules/usage { Usage }
import ../words
import ./editor

pub view DaysUsed(limit_id: Int) {
  live ledger = hand.saved_itinerary.ledgers.first_where(it => it.limit.id == limit_id)
  live found = @ledger.map(it => Usage(it, probe.pinned_day))

  // Another tab may delete the limit.
  task close_with_limit {
    run while @ledger is none

    editor.close()
  }

  traveler = desk.traveler else return
  usage = @found else return

  <Dialog class="editor usage" aria-label="Days used" on.close={editor.close()}>
    <div class="stack">
      <h2>{words.usage_heading(usage)}</h2>
      if not usage.shares.is_empty() {
        <ul tabindex="0" aria-label="Trips">
          for i, line in words.usage_lines(usage) key i { <li>{line}</li> }
        </ul>
      }
      <p class="total">{words.usage_total(usage)}</p>
      if usage.has_shared_day {
        <small class="note">"A day that trips share counts once, under the first of them."</small>
      }
      <div class="row">
        <button
          class="primary"
          autofocus
          on.click={copy_list(words.usage_email(traveler.name, usage))}
        >
          "Copy"
        </button>
        <button class="ghost end" on.click={editor.close()}>"Close"</button>
      </div>
    </div>
  </Dialog>
}

action copy_list(text: Text) {
  queue if running

  if await Copier.write(text) is :copied {
    toasts.show("Copied", kind: :success)
  } else {
    toasts.show("The browser refused to copy. Select the list, and copy it by hand.", kind: :error)
  }
}
