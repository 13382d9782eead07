// What each stand is charged for the upgrades that it uses, and what it then costs a tonne.
import ./hauls { Dispatch }
import ./money { Factor }
import ./outcome { Outcome }
import ./plan { Plan, UpgradeId }
import ./units { Cents, PlaceId, Tonnage }

type Dollars = Decimal(0)

// One stand's part of one upgrade's cost, as a value today.
pub data Share { key id: UpgradeId, amount: Int }

// `roading` is the sum of the shares. `per_tonne` is in the dollars of the stand's harvest year.
pub data Costing { shares: List<Share>, roading: Int, per_tonne: Cents }

// The rule for using an upgrade, stated from the plan's own fields.
spec fn uses(plan: Plan, one: Dispatch, id: UpgradeId) -> Bool {
  haul = one.haul else return false
  plan.is_on(id)
    and plan.roads[id.road].upgrades[id.position].year <= one.harvest.year
    and one.harvest.tonnes > 0
    and any leg in haul.route { leg.road == id.road }
}

spec fn tonnes_using(plan: Plan, dispatches: [Dispatch], id: UpgradeId) -> Int {
  dispatches.sum(one => if uses(plan, one, id) { one.harvest.tonnes } else { 0 })
}

spec fn worth(plan: Plan, id: UpgradeId) -> Int {
  if plan.proposes(id) {
    plan.terms().worth(plan.roads[id.road].upgrades[id.position])
  } else {
    0
  }
}

spec fn worth_if_used(plan: Plan, dispatches: [Dispatch], id: UpgradeId) -> Int {
  is_used = any one in dispatches { uses(plan, one, id) }
  if is_used { worth(plan, id) } else { 0 }
}

// The amount is less than a dollar from this stand's exact part of the upgrade, by tonnes.
spec fn is_fair(
  amount: Int,
  plan: Plan,
  dispatches: [Dispatch],
  one: Dispatch,
  id: UpgradeId,
) -> Bool {
  whole = tonnes_using(plan, dispatches, id)
  amount >= 0 and -whole < amount * whole - worth(plan, id) * one.harvest.tonnes < whole
}

// It's within half a cent of (haul + roading ÷ factor) ÷ tonnes, and a half has gone up.
spec fn is_nearest_cent(cents: Int, haul: Int, roading: Int, factor: Factor, tonnes: Int) -> Bool {
  below = factor.units * tonnes
  -below < 2 * (cents * below - 100 * (haul * factor.units + roading * 10_000)) <= below
}

// A stand has a share of each upgrade that it uses and of no other, and pays for nothing else.
spec fn is_costing_of(found: Costing?, plan: Plan, dispatches: [Dispatch], one: Dispatch) -> Bool {
  haul = one.haul else return found is none
  costing = found else return one.harvest.tonnes == 0
  factor = money.factor(plan.interest, one.harvest.year)
  one.harvest.tonnes > 0
    and costing.shares.map(share => share.id)
      == plan.switched_on().filter(id => uses(plan, one, id))
    and (every share in costing.shares { is_fair(share.amount, plan, dispatches, one, share.id) })
    and costing.roading == costing.shares.sum(share => share.amount)
    and is_nearest_cent(
      costing.per_tonne.units, haul.cost, costing.roading, factor, one.harvest.tonnes,
    )
}

// These are in the order of the dispatches. A stand that's stranded or has no tonnes has none.
pub fn cost_all(plan: Plan, outcome: Outcome) -> List<Costing?> {
  claim result.size == outcome.dispatches.size
  claim every at, one in outcome.dispatches {
    is_costing_of(result[at], plan, outcome.dispatches, one)
  }

  // However many stands share an upgrade, together they pay for it exactly once.
  claim result.sum(found => found?.roading else 0)
    == plan.switched_on().sum(id => worth_if_used(plan, outcome.dispatches, id))

  divisions = plan.switched_on().map(id => divide(plan, outcome.dispatches, id))
  costings =
    List.filled_by(outcome.dispatches.size, at => cost_one(plan, outcome.dispatches, at, divisions))
  proof shares_add_up(costings, divisions)
  costings
}

// Adding the shares stand by stand gives the same as adding them upgrade by upgrade.
proof fn shares_add_up(costings: [Costing?], divisions: [Division]) {
  require every division in divisions { division.amounts.size == costings.size }
  require every at, found in costings {
    (found?.roading else 0) == divisions.sum(division => division.amounts[at])
  }

  claim costings.sum(found => found?.roading else 0)
    == divisions.sum(division => division.amounts.sum())

  sum_by_rows_or_columns(
    divisions,
    range_list(0, costings.size),
    (division, at) => if 0 <= at < division.amounts.size { division.amounts[at] } else { 0 },
    division => division.amounts.sum(),
    at => if 0 <= at < costings.size { costings[at]?.roading else 0 } else { 0 },
  )
}

pub fn costing_of(plan: Plan, outcome: Outcome, stand: PlaceId) -> Costing? {
  claim if outcome.dispatch_of(stand) is some(one) {
    is_costing_of(result, plan, outcome.dispatches, one)
  }

  at = try outcome.dispatches.find_where(one => one.stand == stand)
  cost_all(plan, outcome)[at]
}

fn cost_one(plan: Plan, dispatches: [Dispatch], at: Size, divisions: [Division]) -> Costing? {
  proved require divisions.map(division => division.id) == plan.switched_on()
  proved require every division in divisions { division.divides(plan, dispatches) }
  claim is_costing_of(result, plan, dispatches, dispatches[at])
  claim (result?.roading else 0) == divisions.sum(division => division.amounts[at])

  one = dispatches[at]
  haul = try one.haul
  if one.harvest.tonnes == 0 { return none }

  shares = divisions
    .filter(division => tonnes_over(plan, one, division.id) > 0)
    .map(division => Share { id: division.id, amount: division.amounts[at] })
  roading = shares.sum(share => share.amount)
  factor = money.factor(plan.interest, one.harvest.year)
  Costing { shares, roading, per_tonne: per_tonne(haul.cost, roading, factor, one.harvest.tonnes) }
}

// One upgrade's cost, as an amount for each dispatch.
data Division { id: UpgradeId, amounts: List<Int> }

spec fn Division.divides(self, plan: Plan, dispatches: [Dispatch]) -> Bool {
  @amounts.size == dispatches.size
    and @amounts.sum() == worth_if_used(plan, dispatches, @id)
    and every at, one in dispatches {
      if uses(plan, one, @id) {
        is_fair(@amounts[at], plan, dispatches, one, @id)
      } else {
        @amounts[at] == 0
      }
    }
}

// A shared upgrade is charged only once, so the stands that use it divide its cost by their tonnes.
fn divide(plan: Plan, dispatches: [Dispatch], id: UpgradeId) -> Division {
  claim result.id == id and result.divides(plan, dispatches)

  cost = Dollars.units(plan.terms().cost_of(plan.upgrade(id)))
  amounts = match cost.split_by_weights(dispatches.map(one => tonnes_over(plan, one, id))) {
    some(parts) => parts.map(part => part.units)
    none => List.filled(dispatches.size, 0)  // No stand uses it.
  }

  Division { id, amounts }
}

// The tonnes that a stand hauls over an upgrade, once that's on and ready.
fn tonnes_over(plan: Plan, one: Dispatch, id: UpgradeId) -> Tonnage {
  claim result == if uses(plan, one, id) { one.harvest.tonnes } else { 0 }

  haul = one.haul else return 0
  is_ready = plan.upgrade(id).is_done_by(one.harvest.year)
  if is_ready and haul.uses(id.road) { one.harvest.tonnes } else { 0 }
}

// This is (haul + roading ÷ factor) ÷ tonnes, as one fraction, so that it's rounded only once.
fn per_tonne(haul: Int, roading: Int, factor: Factor, tonnes: Tonnage) -> Cents {
  claim if factor >= 0 { is_nearest_cent(result.units, haul, roading, factor, tonnes) }

  above = (i128(haul) * factor.units + i128(roading) * 10_000) * 100
  below = i128(factor.units) * tonnes
  Cents.units(Int((2 * above + below).floor_div(2 * below)))
}
