// The calendar: a toolbar, and then lanes that all share one line of dates.
import icons { Icon }
import ../forms/country_field { CountryField }
import ../forms/editor
import ../hand
import ../rules/trips { Country }
import ../tool { Tool }
import ./guides { Guides }
import ./layout
import ./probe
import ./ripples { Ripples }
import ./rows { Row }
import ./ruler { Gridlines, Ruler }
import ./scroll
import ./strips { Strips }
import ./viewport { Zoom }

pub view Calendar() {
  var added: List<Country> = []
  live countries = layout.rows(hand.saved_itinerary, @added)

  // The part of a day that the wheel has turned and the view hasn't yet moved.
  var leftover = 0.0

  fn turn_wheel(event: PointerEvent) {
    pixels = if event.shift and event.dx == 0.0 { event.dy } else { event.dx }
    if not event.shift and event.dx.abs() <= event.dy.abs() { return }
    event.prevent_default()
    days = @leftover + pixels / event.width * F64(scroll.viewport.span())
    @leftover = days - days.round()
    scroll.pan(days.round().to_int_clamped(-1000, 1000))
  }

  <section class="calendar" aria-label="Calendar" class.dragging={hand.draft is not none}>
    <Toolbar/>
    <div class="lanes" on.wheel={turn_wheel(event)}>
      <Gridlines/>
      <Ruler/>
      <div class="rows">
        for country in @countries { <Row country={country}/> }
        <Ripples countries={@countries}/>
      </div>
      <AddCountry on.add={@added.push(value)}/>
      <Guides/>
      <Strips/>
    </div>
  </section>
}

// Gives a country a row, so that a trip can be drawn there.
view AddCountry(on.add: Country) {
  var typed = ""

  <div class="lane add-country">
    <CountryField
      aria-label="Add a country"
      placeholder="+ Add a country"
      text={edit @typed}
      on.choose={
        @typed = ""
        on.add(value)
      }
    />
  </div>
}

view Toolbar() {
  live step = scroll.viewport.span() / 4

  <div class="toolbar">
    <Tool label="Earlier" icon={icons.chevron_left} on.click={scroll.pan(-@step)}/>
    <button
      class="ghost"
      on.click={
        scroll.go_to_today()
        probe.pin(none)
      }
    >
      "Today"
    </button>
    <Tool label="Later" icon={icons.chevron_right} on.click={scroll.pan(@step)}/>
    <select aria-label="Zoom" value={scroll.viewport.zoom} on.change={scroll.zoom_to(value)}>
      for zoom in Zoom.all { <option value={zoom.name}>{zoom.label}</option> }
    </select>
    <ul class="legend">
      <li class="key-confirmed">"Confirmed"</li>
      <li class="key-tentative">"Tentative"</li>
      <li class="key-over">"Over a limit"</li>
    </ul>
    <button class="small end" on.click={editor.open(:trip(none))}>
      <Icon name={icons.plus}/>"Add trip"
    </button>
  </div>
}
