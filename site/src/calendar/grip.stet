// What dragging does to a stay's dates.
import ../rules/days { Day, Stay, last_day }

// Where the pointer took hold. From `blank` space, it draws a new trip.
pub type Grip = whole | arrival | departure | blank

// The stay once the pointer has gone from one day to another. An end stops at the other end.
pub fn Grip.drag(self, stay: Stay, from: Day, to: Day) -> Stay {
  claim if self == :whole { result.length() == stay.length() }
  claim if self == :arrival { result.depart == stay.depart }
  claim if self == :departure { result.arrive == stay.arrive }
  claim if self != :blank and from == to { result == stay }

  days = to - from
  match self {
    :whole => stay.moved_to(stay.arrive + days)
    :arrival => Stay { ..stay, arrive: (stay.arrive + days).clamp(0, stay.depart) }
    :departure => Stay { ..stay, depart: (stay.depart + days).clamp(stay.arrive, last_day) }
    :blank => Stay { arrive: min(from, to), depart: max(from, to) }
  }
}
