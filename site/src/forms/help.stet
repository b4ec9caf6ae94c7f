import widgets/dialog { Dialog }
import widgets/shortcuts
import ../commands { page_commands, trip_commands }
import ./editor

const all_commands = trip_commands + page_commands

pub view Help() {
  <Dialog class="editor help" aria-label="How days are counted" on.close={editor.close()}>
    <div class="stack">
      <header class="row">
        <h2>"How days are counted"</h2>
        <button class="ghost end" on.click={editor.close()}>"Close"</button>
      </header>
      <ul>
        <li>
          "Every trip counts, whether it's confirmed or tentative. A day counts once toward a limit, however many trips share it."
        </li>
        <li>
          "Crossing between two of a limit's countries is neither an arrival nor a departure, so that day always counts."
        </li>
        <li>
          <b>"Each visit"</b>
          " limits one visit at a time. Trips in the limit's countries that share a day are one visit, and a night anywhere else ends it. Between visits, the whole allowance is left."
        </li>
        <li>
          <b>"Leave by"</b>
          " is for a visa that expires. A trip is over on every day after it, even a free day of travel. Those days still use allowance, so offers leave room for a confirmed trip that's waiting on a renewal."
        </li>
        <li>
          <b>"A permit"</b>
          " frees a trip to its country from one limit between its dates, even after Leave by. A day still counts if part of it is in another of the limit's countries with no permit. A permit doesn't end a visit."
        </li>
        <li>
          "A strip shows what's left at the end of each day. The line along its foot is the period that its figure looks back over."
        </li>
        <li>
          <b>"Days used"</b>
          ", on a strip, lists the trips that used its days, up to the date in “Allowance left on”. A day that trips share is put down to the first of them that has no permit for it. Copy puts the list on the clipboard, for an email."
        </li>
        <li>
          "A stay that's offered is within the limits on every day, doesn't run into a confirmed trip, and has no part in any being over. It may push a tentative one over."
        </li>
        <li>
          "A return, or the next room for a trip, doesn't run into a tentative trip either. No offer changes a day that has passed."
        </li>
        <li>
          "The page knows only the limits that you enter. Check them against the official rules."
        </li>
      </ul>
      <h3>"Keys, once you've chosen a trip's bar"</h3>
      <shortcuts.Sheet commands={all_commands}/>
    </div>
  </Dialog>
}
