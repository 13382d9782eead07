// What a field takes for each kind of quantity, and how it says so. The limits are in units.stet.
import ../rules/units {
  Cents, Interest, Length, Name, Price, Rate, Tenths, Tonnage, Weight, Year, final_year,
  least_length, least_weight, most_interest, most_length, most_price, most_rate, most_tonnage,
  most_weight,
}

// An entry that reads as a `T` is taken if `check` makes a `Valid` of it. Otherwise the planner is
// told what's `wanted`.
pub data Quantity<T, Valid> { check: fn(T) -> Valid?, wanted: Text }

pub const name = Quantity { check: as_name, wanted: "a few words" }

pub const tonnage = Quantity {
  check: as_tonnage,
  wanted: "whole tonnes, from 0 to {whole(most_tonnage)}",
}

pub const price = Quantity {
  check: as_price,
  wanted: "whole dollars, from 0 to {whole(most_price)}",
}

pub const year = Quantity { check: as_year, wanted: "a whole year, from 1 to {final_year}" }

pub const length = Quantity {
  check: as_length,
  wanted: "{decimal(least_length)} to {decimal(most_length)} km, in tenths",
}

pub const weight = Quantity {
  check: as_weight,
  wanted: "{decimal(least_weight)} to {decimal(most_weight)} tonnes, in tenths",
}

pub const interest = Quantity {
  check: as_interest,
  wanted: "0 to {decimal(most_interest)}%, in tenths",
}

pub const rate = Quantity { check: as_rate, wanted: "$0 to ${decimal(most_rate)}, in whole cents" }

// A year's field has this in place of a unit.
pub const year_range: Text = "1–{final_year}"

fn as_name(text: Text) -> Name? { Name.of(text.trim()) }
fn as_tonnage(number: Int) -> Tonnage? { Tonnage.of(number) }
fn as_price(number: Int) -> Price? { Price.of(number) }
fn as_year(number: Int) -> Year? { Year.of(number) }
fn as_length(number: Tenths) -> Length? { Length.of(number) }
fn as_weight(number: Tenths) -> Weight? { Weight.of(number) }
fn as_interest(number: Tenths) -> Interest? { Interest.of(number) }
fn as_rate(number: Cents) -> Rate? { Rate.of(number) }

fn whole(limit: Int) -> Text {
  if limit == 1_000_000_000 { "a billion" } else { limit.with_commas() }
}

// A limit that's a whole number is written as one.
fn decimal<D: Decimal>(limit: D) -> Text {
  one = 10.pow(D.places)
  if limit.units % one == 0 { whole(limit.units / one) } else { "{limit}" }
}
