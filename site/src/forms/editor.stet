// Which dialog is open. A form's case holds what's being changed, or none for something new.
import ../desk
import ../rules/limits { Limit }
import ../rules/roster { Traveler }
import ../rules/trips { Trip }

pub type Form =
  | trip(Trip?)
  | limit(Limit?)
  | traveler(Traveler?)
  | days_used(limit_id: Int)
  | backup
  | help

pub var form: Form? = none

pub fn open(wanted: Form) { @form = wanted }

pub fn close() { @form = none }

// If another tab removes the traveler, the form mustn't be saved to whoever takes their place.
task close_with_traveler {
  restart on desk.traveler?.id

  close()
}
