import ./days { Day, Stay }

// A country's ISO code, such as FR. Limits go by the code, so a spelling can't hide a trip.
pub type Country = Text where it.size == 2 and it.bytes.all(letter => letter is 'A'..='Z')

// Every trip counts toward the limits. Only a confirmed one is protected when a stay is offered.
pub data Trip { key id: Int, country: Country, stay: Stay, is_confirmed: Bool, purpose: Text = "" }

// What new dates are wanted for: the next room for a whole trip, or a return after it.
pub type Goal = next_room | return_visit

pub fn Trip.on(self, stay: Stay) -> Trip {
  claim result.stay == stay and Trip { ..result, stay: @stay } == self

  Trip { ..self, stay }
}

pub fn Trip.leaving_on(self, depart: Day) -> Trip {
  require @stay.arrive <= depart
  claim result.stay.arrive == @stay.arrive and result.stay.depart == depart
  claim Trip { ..result, stay: @stay } == self

  @on(Stay { arrive: @stay.arrive, depart })
}

pub fn Trip.moved_to(self, arrive: Day) -> Trip {
  claim result == Trip { ..self, stay: @stay.moved_to(arrive) }

  @on(@stay.moved_to(arrive))
}
