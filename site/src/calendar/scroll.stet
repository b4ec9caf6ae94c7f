// Which dates the calendar is showing.
import page { Window }
import ../desk
import ../rules/days { Day }
import ./viewport { Viewport, Zoom }

pub var viewport = Viewport.around(desk.today, first_zoom())

// A whole year on a phone would leave trips too small to touch.
fn first_zoom() -> Zoom {
  if Window.size().0 < 700 { :half_year } else { :year }
}

pub fn pan(days: Int) { @viewport = @viewport.panned(days) }

pub fn go_to_today() { @viewport = Viewport.around(desk.today, @viewport.zoom) }

pub fn bring_into_view(day: Day) {
  if not @viewport.days().has(day) { @viewport = Viewport.around(day, @viewport.zoom) }
}

// The event has to be from a track.
pub fn day_under(event: PointerEvent) -> Day { @viewport.day_at(event.x / event.width) }

// The day that `around` would be given stays where it is.
pub fn zoom_to(zoom: Zoom) {
  @viewport = Viewport.around(@viewport.first + @viewport.span() * 3 / 10, zoom)
}
