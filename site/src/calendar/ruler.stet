// The months along the top, which can be dragged sideways, and the lines that run down from them.
import ../desk
import ../rules/days { date_of }
import ../words
import ./scroll
import ./span { Span }

pub view Ruler() {
  // Where the pointer was pressed, and the first day that was in view then.
  var grabbed: (F64, Int)? = none

  fn follow(event: PointerEvent) {
    (x, first) = @grabbed else return
    days = ((x - event.x) / event.width * F64(scroll.viewport.span())).round()
    scroll.pan(first + days.to_int_clamped(-100_000, 100_000) - scroll.viewport.first)
  }

  <div class="lane ruler">
    <div class="lane-label years">{years()}</div>
    <div
      class="track months"
      on.pointerdown={if event.button == 0 { @grabbed = (event.x, scroll.viewport.first) }}
      on.pointermove={follow(event)}
      on.pointerup={@grabbed = none}
      on.pointercancel={@grabbed = none}
    >
      for month in scroll.viewport.months() key month.depart {
        date = date_of(month.arrive)
        <Span days={month} class="month">
          <b>{words.short_month(date.month)}</b>
          if date.month == 1 { <small>"{date.year}"</small> }
        </Span>
      }
      if scroll.viewport.zoom == :quarter {
        for day in scroll.viewport.first..=scroll.viewport.days().depart {
          if date_of(day).weekday() == 1 {
            <span class="monday" style.left="{scroll.viewport.left(day)}%">
              "{date_of(day).day}"
            </span>
          }
        }
      }
      <span class="today-flag" style.left="{scroll.viewport.left(desk.today)}%">"Today"</span>
    </div>
  </div>
}

fn years() -> Text {
  days = scroll.viewport.days()
  (first, last) = (date_of(days.arrive).year, date_of(days.depart).year)
  if first == last { "{first}" } else { "{first}–{last}" }
}

// This lies behind all the lanes.
pub view Gridlines() {
  <div class="gridlines" aria-hidden="true">
    <div class="past" style.width="{scroll.viewport.left(desk.today).clamp(0.0, 100.0)}%"></div>
    for month in scroll.viewport.months() key month.depart {
      <Span days={month} class="month-line"/>
    }
    <div class="today-line" style.left="{scroll.viewport.left(desk.today)}%"></div>
  </div>
}
