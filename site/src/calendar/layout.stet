// Which rows the calendar has, their permits' lines, and their colors.
import text_search
import ../countries
import ../rules/days { Stay }
import ../rules/itinerary { Itinerary }
import ../rules/limits { Limit }
import ../rules/trips { Country }
import ./viewport { Viewport }

const hues = 6

// A limit with no more countries than this gives each a row, so that there's somewhere to draw.
const small_group = 3

// The rows are grouped by limit, in the order of the strips, and then go by name.
pub fn rows(itinerary: Itinerary, added: [Country]) -> List<Country> {
  var found = List<Country>()
  for country in itinerary.trips.map(trip => trip.country)
      + itinerary.limits.flat_map(few_countries)
      + itinerary.limits.flat_map(limit => limit.permits.map(permit => permit.country))
      + added {
    if not found.has(country) { found.push(country) }
  }

  found.sorted_by(country => {
    (
      main_limit(itinerary.limits, country) else itinerary.limits.size,
      text_search.fold(countries.name_of(country)),
    )
  })
}

fn few_countries(limit: Limit) -> List<Country> {
  if limit.region is :countries(members) and members.size <= small_group { members } else { [] }
}

pub data PermitLine { limit_name: Text, days: Stay }

// Each of a country's permits that's in view has a line under its trips, so that none is hidden.
pub fn permit_lines(limits: [Limit], country: Str, viewport: Viewport) -> List<PermitLine> {
  limits.flat_map(limit => {
    limit.permits
      .filter(permit => permit.country == country and viewport.shows(permit.days()))
      .map(permit => PermitLine { limit_name: limit.name, days: permit.days() })
  })
}

// As a multiple of a plain row's height. A permit's line has half of that in trips.css.
pub fn row_height(limits: [Limit], country: Str, viewport: Viewport) -> F64 {
  1.0 + F64(permit_lines(limits, country, viewport).size) / 2.0
}

// The first limit that names the country, which gives its trips their color.
fn main_limit(limits: [Limit], country: Str) -> Size? {
  limits.find_where(limit => limit.region != :anywhere and limit.covers(country))
}

pub fn limit_hue(position: Size) -> Int { position % hues + 1 }

// A country that no limit names has hue 0, which is gray.
pub fn country_hue(limits: [Limit], country: Str) -> Int {
  main_limit(limits, country).map(position => limit_hue(position)) else 0
}
