// The countries and territories of ISO 3166, and Kosovo.
import text_search
import ./rules/trips { Country }

data Entry { code: Country, name: Text, search_text: Text }

// Each line has a code, a name and perhaps other names to find it by. They're in order of name.
const listing: Str = embed "countries.txt"
const entries: List<Entry> = listing.lines().map(line => read_entry(line))

// The members since January 2025.
pub const schengen_area: List<Country> = [
  "AT", "BE", "BG", "HR", "CZ", "DK", "EE", "FI", "FR", "DE", "GR", "HU", "IS", "IT", "LV",
  "LI", "LT", "LU", "MT", "NL", "NO", "PL", "PT", "RO", "SK", "SI", "ES", "SE", "CH",
]

fn read_entry(line: Str) -> Entry {
  [code, name, ..] = line.split('|').list() else panic("a country has no name")
  Entry {
    code: Country.of(code) else panic("a country's code isn't two capitals"),
    name,
    search_text: " {text_search.fold(line.replace("|", " "))} ",
  }
}

// A backup from a later version might have a code that isn't listed, which then stands for itself.
pub fn name_of(country: Str) -> Text {
  entries.first_where(entry => entry.code == country)?.name else country
}

// The country that has just this name, whatever its case and accents.
pub fn named(typed: Str) -> Country? {
  wanted = text_search.fold(typed.trim())
  entries.first_where(entry => text_search.fold(entry.name) == wanted)?.code
}

// The country that has just this code, in either case.
pub fn coded(typed: Str) -> Country? {
  wanted = typed.trim().upper_ascii()
  entries.first_where(entry => entry.code == wanted)?.code
}

// The countries that have a word beginning with what was typed. A whole code comes first, and then
// the closest, so that "uk" finds the United Kingdom ahead of Ukraine, and "samoa" finds Samoa
// ahead of American Samoa.
pub fn search(typed: Str) -> List<Country> {
  wanted = text_search.fold(typed.trim())
  by_code = coded(typed)
  entries
    .filter(entry => entry.search_text.contains(" {wanted}"))
    .sorted_by(entry => {
      name = text_search.fold(entry.name)
      (
        entry.code != by_code,
        name != wanted,
        not entry.search_text.contains(" {wanted} "),
        not name.starts_with(wanted),
      )
    })
    .map(entry => entry.code)
}

expect search("uk") == ["GB", "UA"]
expect search("samoa") == ["WS", "AS"] and search("sam") == ["WS", "AS"]
expect search(" TURKIYE") == ["TR"]
expect named("niger ") == "NE" and named("Nige") is none
expect search("").size == 250
expect name_of("AE") == "United Arab Emirates" and name_of("ZZ") == "ZZ"
expect Set.of(schengen_area).size == 29 and schengen_area.all(code => name_of(code) != code)
