// A strip for each limit, which shows the allowance that's left on every date.
import icons { Icon }
import time { Date }
import ../forms/editor
import ../hand
import ../rules/days { Day, Stay, date_of, day_of, nearest_day }
import ../rules/ledger { Ledger }
import ../words
import ./layout
import ./levels { area, levels, low_points, runs_where, steps }
import ./probe
import ./scroll
import ./span { Span }

pub view Strips() {
  <div class="strips-heading">
    <h2>"Allowance left"</h2>
    <DateField/>
    <button class="small end" on.click={editor.open(:limit(none))}>
      <Icon name={icons.plus}/>"Add limit"
    </button>
  </div>
  if hand.itinerary.limits.is_empty() {
    <p class="no-limits">
      "Add a limit, such as 90 days in any 180, and its strip will appear here."
    </p>
  }
  for position, ledger in hand.itinerary.ledgers key ledger.limit.id {
    <div class="lane strip" data-limit={ledger.limit.name} data-hue={layout.limit_hue(position)}>
      <Label ledger={ledger}/>
      <Chart ledger={ledger}/>
    </div>
  }
}

view DateField() {
  // The field has its own var, since a year is out of range until its last digit is typed.
  var typed: Date? = date_of(probe.pinned_day)

  task follow_the_pin {
    restart on probe.pinned_day

    @typed = date_of(probe.pinned_day)
  }

  fn pin_typed() {
    day = day_of(@typed else return) else return
    probe.pin(day)
    scroll.bring_into_view(day)
  }

  <input type="date" aria-label="Allowance left on" value={edit @typed} on.input={pin_typed()}/>
}

view Label(ledger: Ledger) {
  live left = ledger.left(probe.day)
  live has_expired = ledger.limit.has_expired(probe.day)

  <div class="lane-label">
    <button
      class="plain limit"
      aria-label="Edit {ledger.limit.name}"
      on.click={editor.open(:limit(ledger.limit))}
    >
      <span><b>{ledger.limit.name}</b><Icon name={icons.pencil}/></span>
      <small>{words.rule(ledger.limit)}</small>
      if words.free_travel_note(ledger.limit) is some(note) { <small>{note}</small> }
      if ledger.limit.leave_by is some(last) { <small>"Leave by {words.full_date(last)}"</small> }
    </button>
    <p class="reading" class.overspent={@has_expired or @left < 0}>
      <strong>
        if @has_expired { "Expired" } else { {words.balance(@left)} }
      </strong>
      <small>" {if @has_expired { "by" } else { "on" }} {words.full_date(probe.day)}"</small>
    </p>
    <button
      class="link days-used"
      aria-label="Days used for {ledger.limit.name}"
      on.click={editor.open(:days_used(ledger.limit.id))}
    >
      "Days used"
    </button>
  </div>
}

view Chart(ledger: Ledger) {
  live days = scroll.viewport.days()
  live heights = levels(ledger, @days)

  // During a drag, a dashed line shows where the level was.
  live former = hand.saved_itinerary.ledgers.first_where(it => it.limit.id == ledger.limit.id)

  // How many days the picture is high.
  live scale = F64(max(ledger.limit.allowance, 5))
  live period = Stay { arrive: nearest_day(ledger.period_start(probe.day)), depart: probe.day }

  // How far down the strip a level is, as a percentage. strips.css puts the picture from 10 to 74.
  fn depth(left: Int) -> F64 { (10.0 + 64.0 * (1.0 - F64(left) / @scale)).clamp(0.0, 74.0) }

  fn is_over(day: Day) -> Bool {
    ledger.excess(day) > 0 or (ledger.limit.has_expired(day) and ledger.is_bound(day))
  }

  // From the keyboard, the field above the strips does what a click does here.
  <div
    class="track"
    role="presentation"
    on.pointermove={if not event.touch { probe.hover(scroll.day_under(event)) }}
    on.pointerleave={probe.hover(none)}
    on.click={probe.pin(scroll.day_under(event))}
  >
    for run in runs_where(@days, day => is_over(day)) key run.arrive {
      <Span days={run} class="over-band"/>
    }
    <svg
      viewBox="0 {-@scale} {@days.length()} {@scale}"
      preserveAspectRatio="none"
      role="img"
      aria-label="{ledger.limit.name}: at its lowest in view, {words.balance(@heights.min() else 0)}"
    >
      <path class="left" d={area(@heights.map(left => max(left, 0)))}/>
      <path class="overdrawn" d={area(@heights.map(left => min(left, 0)))}/>
      if hand.draft is not none and @former is some(before) {
        <path class="former-level" d={steps(levels(before, @days))}/>
      }
      <path class="level" d={steps(@heights)}/>
    </svg>
    if ledger.limit.leave_by is some(last) and last < @days.depart {
      <Span
        days={Stay { ..@days, arrive: max(last + 1, @days.arrive) }}
        class="expired"
        class.marked={last + 1 >= @days.arrive}
      >
        <span>"Expired after {words.full_date(last)}"</span>
      </Span>
    }
    <Span days={@period} class="period"/>
    for low in low_points(ledger, @days) {
      <span
        class="low"
        class.overspent={low.left < 0}
        style.--at="{scroll.viewport.left(low.day + 1)}%"
        style.top="{depth(low.left)}%"
      >
        if low.left < 0 { "−{-low.left}" } else { "{low.left}" }
      </span>
    }
  </div>
}
