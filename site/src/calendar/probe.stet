// The date that the strips give their figures for.
import ../desk
import ../rules/days { Day }

var hovered: Day? = none
var chosen: Day? = none

pub live pinned_day: Day = @chosen else desk.today
pub live day: Day = @hovered else @pinned_day

pub fn hover(over: Day?) { @hovered = over }

pub fn pin(on_day: Day?) { @chosen = on_day }
