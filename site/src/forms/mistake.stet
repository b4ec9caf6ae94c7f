// What's wrong with a form, as a sentence for whoever is filling it in.
pub data Mistake { advice: Text }
