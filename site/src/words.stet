// How figures and upgrades are written on the page.
import unicode
import ./rules/obstacles { Obstacle }
import ./rules/roads { Road, Work }
import ./rules/units { Cents, Interest, Tenths, Year }

pub fn dollars(amount: Int) -> Text {
  "{if amount < 0 { "−" } else { "" }}${amount.abs().with_commas()}"
}

pub fn cents(amount: Cents) -> Text {
  "{dollars(amount.units / 100)}.{(amount.units % 100).zero_pad(2)}"
}

pub fn tonnes(amount: Int) -> Text { "{amount.with_commas()} t" }
pub fn loads(count: Int) -> Text { count.with_noun("load", "loads") }

// A name as it's written on the map, where it can't be wrapped.
pub fn short(name: Str) -> Text { unicode.truncate(name, most_columns) }

const most_columns = 20

// The longest short name that fits. Accents take no columns, so a heap of them is cut by its bytes.
pub fn cut_to_fit(name: Str, fits: fn(Text) -> Bool) -> Text {
  for columns in reverse 3..=most_columns {
    cut = unicode.truncate(name, columns)
    if fits(cut) { return cut }
  }

  "{name.first_bytes(4)}…"
}

// Leaves the ".0" off a whole number.
pub fn tenths(amount: Tenths) -> Text {
  if amount.units % 10 == 0 { "{amount.units / 10}" } else { "{amount}" }
}

pub fn values_today(rate: Interest) -> Text { "values today, at {tenths(rate)}% interest" }

pub fn work(job: Work) -> Text {
  match job {
    :build => "Build"
    :resurface(:dirt) => "Grade"
    :resurface(:gravel) => "Gravel"
    :resurface(:sealed) => "Seal"
    :strengthen(limit) => "{tenths(limit)} t bridge"
  }
}

pub fn upgrade(job: Work, road_name: Str) -> Text {
  if job is :strengthen(_) { "{work(job)} on {road_name}" } else { "{work(job)} {road_name}" }
}

// A road's surface and bridge in a year.
pub fn condition(road: Road, year: Year) -> Text {
  surface = if road.is_built(year) { road.planned_surface(year).label } else { "Not built" }
  limit = road.planned_limit(year) else return surface
  "{surface} · {tenths(limit)} t bridge"
}

pub fn obstacle(found: Obstacle) -> Text {
  match found {
    :no_mill => "There's no mill on the map."
    :no_road => "No road leads to the mill."
    :unbuilt(road) => "{road} isn't built."
    :closed(road) => "{road} is closed in the rains."
    :weak_bridge(road, limit) => "The bridge on {road} holds only {tenths(limit)} t."
    :not_ready(road, job, year) => {
      subject = if job is :build { "{road}" } else { "The {work(job).lower_ascii()} on {road}" }
      "{subject} isn't ready until year {year}."
    }
  }
}

expect dollars(-1200) == "−$1,200" and dollars(0) == "$0"
expect cents(1234.05) == "$1,234.05" and cents(0.9) == "$0.90"
expect loads(1) == "1 load" and loads(1172) == "1,172 loads"
expect upgrade(:strengthen(42.5), "Ford Road") == "42.5 t bridge on Ford Road"
expect tenths(40) == "40"
expect short("Tōtara Flat Block 12") == "Tōtara Flat Block 12"
expect short("Tōtara Flat Block 123") == "Tōtara Flat Block 1…"
expect cut_to_fit("Tōtara Flat", text => text.char_count() <= 5) == "Tōta…"
