// When an upgrade has paid for itself.
import ./outcome { Outcome }
import ./plan { Plan }
import ./roads { Upgrade }
import ./units { Year, final_year }

// What the stands save in one year, less what the upgrade pays in it, as values today.
spec fn gain_in(year: Int, plan: Plan, upgrade: Upgrade, off: Outcome, on: Outcome) -> Int {
  opaque
  off.charged_in(year, plan) - on.charged_in(year, plan) - plan.terms().worth_in(upgrade, year)
}

spec fn gain_by(year: Int, plan: Plan, upgrade: Upgrade, off: Outcome, on: Outcome) -> Int {
  range_list(1, year + 1).sum(one => gain_in(one, plan, upgrade, off, on))
}

// It's the first year, from the upgrade's own on, from which its gain so far never falls below
// zero.
pub spec fn is_repaid_in(
  year: Year,
  plan: Plan,
  upgrade: Upgrade,
  off: Outcome,
  on: Outcome,
) -> Bool {
  year >= upgrade.year
    and (year == upgrade.year or gain_by(year - 1, plan, upgrade, off, on) < 0)
    and every later in year..final_year + 1 { gain_by(later, plan, upgrade, off, on) >= 0 }
}

// `off` and `on` are the plan's outcomes without and with this upgrade.
pub fn year_repaid(plan: Plan, upgrade: Upgrade, off: Outcome, on: Outcome) -> Year? {
  claim if result is some(year) { is_repaid_in(year, plan, upgrade, off, on) }
  claim (result is none) == (gain_by(final_year, plan, upgrade, off, on) < 0)

  terms = plan.terms()
  var so_far = 0, repaid: Int = upgrade.year
  for year in 1..final_year + 1 {
    invariant so_far == gain_by(year - 1, plan, upgrade, off, on)
    invariant upgrade.year <= repaid <= max(upgrade.year, year)
    invariant repaid == upgrade.year or gain_by(repaid - 1, plan, upgrade, off, on) < 0
    invariant every later in repaid..year { gain_by(later, plan, upgrade, off, on) >= 0 }

    so_far += off.stands_value_in(year, plan)
      - on.stands_value_in(year, plan)
      - terms.cost_in(upgrade, year)
    prove so_far
      == gain_by(year - 1, plan, upgrade, off, on) + gain_in(year, plan, upgrade, off, on)
    if so_far < 0 { repaid = max(repaid, year + 1) }
  }

  Year.of(repaid)
}
