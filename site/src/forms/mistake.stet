// What's wrong with a form, as a sentence for whoever is filling it in.
pub data Mistake { advice: Text }

pub const overtaken = Mistake {
  advice: "Another tab has changed or deleted this since the form opened. Save again to put what's here in its place, or cancel to leave it.",
}
