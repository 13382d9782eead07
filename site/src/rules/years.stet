// The result as rows, one for each year that has a harvest or a payment.
import fields
import ./money { Factor, Terms }
import ./outcome { Outcome, charge_today, loss }
import ./plan { Plan }
import ./roads { Upgrade }
import ./units { Year, final_year }

// `haul`, `upgrades` and `timber_lost` are as paid. Each of their parts is rounded by itself, so
// `value_today` may be a few dollars from their sum times the factor.
pub data YearRow {
  year: Int,
  tonnes: Int,
  loads: Int,
  haul: Int,
  upgrades: Int,
  timber_lost: Int,
  factor: Factor,
  value_today: Int,
}

pub YearRow is fields.Fields

pub fn year_rows(plan: Plan, outcome: Outcome) -> List<YearRow> {
  // This is the sum that `Outcome.of` claims for the total, in which each price is counted once.
  claim result.sum(row => row.value_today)
    == outcome.dispatches.sum(one => charge_today(one, plan)) + plan.cost_of_chosen()

  // No year is listed twice.
  claim every i in 1..result.size { result[i - 1].year < result[i].year }

  terms = plan.terms()
  chosen = chosen_upgrades(plan, terms)
  var rows = List<YearRow>()
  for year in 1..final_year + 1 {
    invariant rows.sum(row => row.value_today)
      == range_list(1, year).sum(past => outcome.charged_in(past, plan))
        + range_list(1, year).sum(past => paid_in(past, terms, chosen))

    row = row_for(year, plan, outcome, terms, chosen)
    if row.upgrades > 0 or outcome.dispatches.any(one => one.harvest.year == year) {
      rows.push(row)
    }
  }

  proof stands_add_up(plan, outcome, final_year)
  proof upgrades_add_up(terms, chosen)
  rows
}

fn chosen_upgrades(plan: Plan, terms: Terms) -> List<Upgrade> {
  claim result.sum(upgrade => terms.worth(upgrade))
    == plan.roads.values().sum(road => terms.worth_of_chosen(road))

  plan.roads.values().flat_map(road => road.upgrades.filter(upgrade => upgrade.is_on))
}

spec fn paid_in(year: Int, terms: Terms, chosen: [Upgrade]) -> Int {
  chosen.sum(upgrade => terms.worth_in(upgrade, year))
}

proof fn stands_add_up(plan: Plan, outcome: Outcome, last: Int) {
  require 0 <= last <= final_year
  claim range_list(1, last + 1).sum(year => outcome.charged_in(year, plan))
    == outcome.dispatches.sum(one => if one.harvest.year <= last {
      charge_today(one, plan)
    } else {
      0
    })

  if last > 0 { stands_add_up(plan, outcome, last - 1) }
}

proof fn upgrades_add_up(terms: Terms, chosen: [Upgrade]) {
  claim range_list(1, final_year + 1).sum(year => paid_in(year, terms, chosen))
    == chosen.sum(upgrade => terms.worth(upgrade))

  prove every upgrade in chosen {
    terms.worth(upgrade) == range_list(1, final_year + 1).sum(year => terms.worth_in(upgrade, year))
  } by {
    money.pays_its_worth(terms, upgrade)
  }

  sum_by_rows_or_columns(
    chosen,
    range_list(1, final_year + 1),
    (upgrade, year) => terms.worth_in(upgrade, year),
    upgrade => terms.worth(upgrade),
    year => paid_in(year, terms, chosen),
  )
}

fn row_for(year: Year, plan: Plan, outcome: Outcome, terms: Terms, chosen: [Upgrade]) -> YearRow {
  claim result.year == year
  claim result.value_today == outcome.charged_in(year, plan) + paid_in(year, terms, chosen)
  claim if result.upgrades <= 0 { paid_in(year, terms, chosen) == 0 }

  cut = outcome.dispatches.filter(one => one.harvest.year == year)
  YearRow {
    year,
    tonnes: cut.sum(one => if one.haul is none { 0 } else { one.harvest.tonnes }),
    loads: cut.sum(one => one.haul?.loads else 0),
    haul: cut.sum(one => one.haul?.cost else 0),
    upgrades: chosen.sum(upgrade => {
      (price, upkeep) = terms.due(upgrade, year)
      price + upkeep
    }),
    timber_lost: cut.sum(one => loss(one, plan.timber_value)),
    factor: money.factor(terms.rate, year),
    value_today: outcome.stands_value_in(year, plan)
      + chosen.sum(upgrade => terms.cost_in(upgrade, year)),
  }
}
