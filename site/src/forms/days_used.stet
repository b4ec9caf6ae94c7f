// The dialog that lists the trips that used a limit's days.
import widgets/dialog { Dialog }
import ../calendar/probe
import ../hand
import ../rules/usage { Usage }
import ../words
import ./editor

pub view DaysUsed(limit_id: Int) {
  live ledger = hand.saved_itinerary.ledgers.first_where(it => it.limit.id == limit_id)
  live found = @ledger.map(it => Usage(it, probe.pinned_day))

  // Another tab may delete the limit.
  task close_with_limit {
    run while @ledger is none

    editor.close()
  }

  usage = @found else return

  <Dialog class="editor usage" aria-label="Days used" on.close={editor.close()}>
    <div class="stack">
      <h2>{words.usage_heading(usage)}</h2>
      if not usage.shares.is_empty() {
        <ul>
          for i, line in words.usage_lines(usage) key i { <li>{line}</li> }
        </ul>
      }
      <p class="total">{words.usage_total(usage)}</p>
      if usage.has_shared_day {
        <small class="note">"A day that trips share counts once, under the first of them."</small>
      }
      <div class="row">
        <button class="ghost end" on.click={editor.close()}>"Close"</button>
      </div>
    </div>
  </Dialog>
}
