// What a sum that's paid in a later year is worth today, and what an upgrade pays in each year.
import ./roads { Road, Upgrade }
import ./units { Interest, Price, Year, final_year }

pub type Factor = Decimal(4)

// This is 1 / (1 + rate)^(year − 1). It's worked to twelve places, and a test shows that this is
// enough to round every rate and year rightly.
pub fn factor(rate: Interest, year: Year) -> Factor {
  claim never panics
  claim 0 <= result <= 1
  claim if rate == 0 or year == 1 { result == 1 }

  var trillionths = 1_000_000_000_000
  for _ in 1..year { trillionths = trillionths * 1000 / (1000 + rate.units) }
  Factor.units((trillionths + 50_000_000) / 100_000_000)
}

// A sum's value today, to the nearest dollar. Halves round up.
pub spec fn today(amount: Int, rate: Interest, year: Int) -> Int {
  opaque

  // Interest never makes a sum dearer, and with none to apply it's the same sum.
  claim if amount >= 0 { 0 <= result <= amount }
  claim if amount >= 0 and 1 <= year <= final_year and (rate == 0 or year == 1) { result == amount }

  if 1 <= year <= final_year { (amount * factor(rate, year).units + 5000) / 10_000 } else { 0 }
}

pub fn value_today(amount: Int, rate: Interest, year: Year) -> Int {
  claim result == today(amount, rate, year)

  Int((i128(amount) * factor(rate, year).units + 5000) / 10_000)
}

// All that an upgrade's cost takes from the rest of the plan. With no stands, `last_harvest` is 0.
pub data Terms { rate: Interest, last_harvest: Int } where 0 <= last_harvest <= final_year

// The price once, in its own year, and upkeep in each year from then through the last harvest.
pub spec fn Terms.worth(self, upgrade: Upgrade) -> Int {
  today(upgrade.price, @rate, upgrade.year)
    + range_list(upgrade.year, @last_harvest + 1).sum(year => today(upgrade.upkeep, @rate, year))
}

pub spec fn Terms.worth_of_chosen(self, road: Road) -> Int {
  road.upgrades.sum(upgrade => if upgrade.is_on { @worth(upgrade) } else { 0 })
}

// What this upgrade would cost if it were on, as a value today.
pub fn Terms.cost_of(self, upgrade: Upgrade) -> Int {
  claim result == @worth(upgrade)
  claim 0 <= result <= upgrade.price + final_year * upgrade.upkeep
  claim if @rate == 0 and upgrade.upkeep == 0 { result == upgrade.price }

  var total = value_today(upgrade.price, @rate, upgrade.year)
  for year in upgrade.year..@last_harvest + 1 {
    invariant 0 <= total <= upgrade.price + (year - 1) * upgrade.upkeep

    total += value_today(upgrade.upkeep, @rate, year)
  }

  total
}

// The price and the upkeep that this upgrade would pay in one year.
pub fn Terms.due(self, upgrade: Upgrade, year: Year) -> (Price, Price) {
  (
    if year == upgrade.year { upgrade.price } else { 0 },
    if upgrade.year <= year <= @last_harvest { upgrade.upkeep } else { 0 },
  )
}

pub spec fn Terms.worth_in(self, upgrade: Upgrade, year: Int) -> Int {
  (if year == upgrade.year { today(upgrade.price, @rate, year) } else { 0 })
    + (if upgrade.year <= year <= @last_harvest { today(upgrade.upkeep, @rate, year) } else { 0 })
}

pub fn Terms.cost_in(self, upgrade: Upgrade, year: Year) -> Int {
  claim result == @worth_in(upgrade, year)

  (price, upkeep) = @due(upgrade, year)
  value_today(price, @rate, year) + value_today(upkeep, @rate, year)
}

// Year by year, an upgrade pays its price once and all its upkeep, and nothing else.
pub proof fn pays_its_worth(terms: Terms, upgrade: Upgrade) {
  claim range_list(1, final_year + 1).sum(year => terms.worth_in(upgrade, year))
    == terms.worth(upgrade)

  has_paid_by(terms, upgrade, final_year)
}

proof fn has_paid_by(terms: Terms, upgrade: Upgrade, last: Int) {
  require 0 <= last <= final_year
  claim range_list(1, last + 1).sum(year => terms.worth_in(upgrade, year))
    == (if upgrade.year <= last { today(upgrade.price, terms.rate, upgrade.year) } else { 0 })
      + range_list(upgrade.year, min(last, terms.last_harvest) + 1)
        .sum(year => today(upgrade.upkeep, terms.rate, year))

  if last > 0 { has_paid_by(terms, upgrade, last - 1) }
}
