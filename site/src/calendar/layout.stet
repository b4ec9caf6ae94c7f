// Which rows the calendar has, and their colors.
import text_search
import ../countries
import ../rules/limits { Limit }
import ../rules/roster { Traveler }
import ../rules/trips { Country }

const hues = 6

// A limit with no more countries than this gives each a row, so that there's somewhere to draw.
const small_group = 3

// The rows are grouped by limit, in the order of the strips, and then go by name.
pub fn rows(traveler: Traveler, added: [Country]) -> List<Country> {
  var found = List<Country>()
  for country in traveler.trips.map(trip => trip.country)
      + traveler.limits.flat_map(few_countries)
      + added {
    if not found.has(country) { found.push(country) }
  }

  found.sorted_by(country => {
    (
      main_limit(traveler.limits, country) else traveler.limits.size,
      text_search.fold(countries.name_of(country)),
    )
  })
}

fn few_countries(limit: Limit) -> List<Country> {
  if limit.region is :countries(members) and members.size <= small_group { members } else { [] }
}

// The first limit that names the country, which gives its trips their color.
fn main_limit(limits: [Limit], country: Str) -> Size? {
  limits.find_where(limit => limit.region != :anywhere and limit.covers(country))
}

pub fn limit_hue(position: Size) -> Int { position % hues + 1 }

// A country that no limit names has hue 0, which is gray.
pub fn country_hue(limits: [Limit], country: Str) -> Int {
  main_limit(limits, country).map(position => limit_hue(position)) else 0
}
