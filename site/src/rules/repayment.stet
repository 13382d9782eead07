// When an upgrade has paid for itself.
import ./outcome { Outcome, charge_today, stand_value }
import ./plan { Plan }
import ./roads { Upgrade }
import ./units { Year, final_year }

// What the stands save in one year, less what the upgrade pays in it, as values today.
spec fn gain_in(year: Int, plan: Plan, upgrade: Upgrade, off: Outcome, on: Outcome) -> Int {
  off.dispatches.sum(one => if one.harvest.year == year { charge_today(one, plan) } else { 0 })
    - on.dispatches.sum(one => if one.harvest.year == year { charge_today(one, plan) } else { 0 })
    - plan.terms().worth_in(upgrade, year)
}

spec fn gain_by(year: Int, plan: Plan, upgrade: Upgrade, off: Outcome, on: Outcome) -> Int {
  range_list(1, year + 1).sum(one => gain_in(one, plan, upgrade, off, on))
}

// It's the first year, from the upgrade's own on, from which its gain so far never falls below
// zero.
pub spec fn is_repaid_in(
  year: Year,
  plan: Plan,
  upgrade: Upgrade,
  off: Outcome,
  on: Outcome,
) -> Bool {
  year >= upgrade.year
    and (year == upgrade.year or gain_by(year - 1, plan, upgrade, off, on) < 0)
    and every later in year..final_year + 1 { gain_by(later, plan, upgrade, off, on) >= 0 }
}

// `off` and `on` are the plan's outcomes without and with this upgrade.
pub fn year_repaid(plan: Plan, upgrade: Upgrade, off: Outcome, on: Outcome) -> Year? {
  claim if result is some(year) { is_repaid_in(year, plan, upgrade, off, on) }
  claim (result is none) == (gain_by(final_year, plan, upgrade, off, on) < 0)

  terms = plan.terms()
  var so_far = 0, repaid: Int = upgrade.year
  for year in 1..final_year + 1 {
    so_far += stands_in(year, plan, off) - stands_in(year, plan, on) - terms.cost_in(upgrade, year)
    if so_far < 0 { repaid = max(repaid, year + 1) }
  }

  Year.of(repaid)
}

fn stands_in(year: Int, plan: Plan, outcome: Outcome) -> Int {
  outcome.dispatches.sum(one => if one.harvest.year == year { stand_value(one, plan) } else { 0 })
}
