import ../rules/days { Stay }
import ./scroll

// A box that covers these days, in any lane of the calendar.
pub view Span(days: Stay, children: view(), ...div) {
  <div
    class="span"
    style.left="{scroll.viewport.left(days.arrive)}%"
    style.width="{scroll.viewport.width(days.length())}%"
    ...
  >
    children()
  </div>
}
