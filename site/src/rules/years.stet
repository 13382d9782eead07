// The result as rows, one for each year that has a harvest or a payment.
import fields
import ./money { Factor, Terms }
import ./outcome { Outcome, charge_today, loss, stand_value }
import ./plan { Plan }
import ./roads { Upgrade }
import ./units { final_year }

// `haul`, `upgrades` and `timber_lost` are as paid. Each of their parts is rounded by itself, so
// `value_today` may be a few dollars from their sum times the factor.
pub data YearRow {
  year: Int,
  tonnes: Int,
  loads: Int,
  haul: Int,
  upgrades: Int,
  timber_lost: Int,
  factor: Factor,
  value_today: Int,
}

pub YearRow is fields.Fields

pub fn year_rows(plan: Plan, outcome: Outcome) -> List<YearRow> {
  // This is the sum that `Outcome.of` claims for the total.
  claim result.sum(row => row.value_today)
    == outcome.dispatches.sum(one => charge_today(one, plan)) + plan.cost_of_chosen()

  terms = plan.terms()
  chosen = plan.roads.values().flat_map(road => road.upgrades.filter(upgrade => upgrade.is_on))
  var rows = List<YearRow>()
  for year in 1..final_year + 1 {
    row = row_for(year, plan, outcome, terms, chosen)
    if row.upgrades > 0 or outcome.dispatches.any(one => one.harvest.year == year) {
      rows.push(row)
    }
  }

  rows
}

fn row_for(year: Int, plan: Plan, outcome: Outcome, terms: Terms, chosen: [Upgrade]) -> YearRow {
  cut = outcome.dispatches.filter(one => one.harvest.year == year)
  YearRow {
    year,
    tonnes: cut.sum(one => if one.haul is none { 0 } else { one.harvest.tonnes }),
    loads: cut.sum(one => one.haul?.loads else 0),
    haul: cut.sum(one => one.haul?.cost else 0),
    upgrades: chosen.sum(upgrade => {
      (price, upkeep) = terms.due(upgrade, year)
      price + upkeep
    }),
    timber_lost: cut.sum(one => loss(one, plan.timber_value)),
    factor: money.factor(terms.rate, year),
    value_today: cut.sum(one => stand_value(one, plan))
      + chosen.sum(upgrade => terms.cost_in(upgrade, year)),
  }
}
