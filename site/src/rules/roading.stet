// What each stand is charged for the upgrades that it uses, and what it then costs a tonne.
import ./hauls { Dispatch }
import ./money { Factor }
import ./outcome { Outcome }
import ./plan { Plan, UpgradeId }
import ./units { Cents, PlaceId, Tonnage }

type Dollars = Decimal(0)

// One stand's part of one upgrade's cost, as a value today.
pub data Share { key id: UpgradeId, amount: Int }

// `roading` is the sum of the shares. `per_tonne` is in the dollars of the stand's harvest year.
pub data Costing { shares: List<Share>, roading: Int, per_tonne: Cents }

// These are in the order of the dispatches. A stand that's stranded or has no tonnes has none.
pub fn cost_all(plan: Plan, outcome: Outcome) -> List<Costing?> {
  divisions = plan.switched_on().map(id => divide(plan, outcome.dispatches, id))
  List.filled_by(outcome.dispatches.size, at => cost_one(plan, outcome.dispatches, at, divisions))
}

pub fn costing_of(plan: Plan, outcome: Outcome, stand: PlaceId) -> Costing? {
  at = try outcome.dispatches.find_where(one => one.stand == stand)
  cost_all(plan, outcome)[at]
}

fn cost_one(plan: Plan, dispatches: [Dispatch], at: Size, divisions: [Division]) -> Costing? {
  one = dispatches[at]
  haul = try one.haul
  if one.harvest.tonnes == 0 { return none }

  shares = divisions
    .filter(division => tonnes_over(plan, one, division.id) > 0)
    .map(division => Share { id: division.id, amount: division.amounts[at] })
  roading = shares.sum(share => share.amount)
  factor = money.factor(plan.interest, one.harvest.year)
  Costing { shares, roading, per_tonne: per_tonne(haul.cost, roading, factor, one.harvest.tonnes) }
}

// One upgrade's cost, as an amount for each dispatch.
data Division { id: UpgradeId, amounts: List<Int> }

// A shared upgrade is charged only once, so the stands that use it divide its cost by their tonnes.
fn divide(plan: Plan, dispatches: [Dispatch], id: UpgradeId) -> Division {
  cost = Dollars.units(plan.terms().cost_of(plan.upgrade(id)))
  amounts = match cost.split_by_weights(dispatches.map(one => tonnes_over(plan, one, id))) {
    some(parts) => parts.map(part => part.units)
    none => List.filled(dispatches.size, 0)  // No stand uses it.
  }

  Division { id, amounts }
}

// The tonnes that a stand hauls over an upgrade, once that's on and ready.
fn tonnes_over(plan: Plan, one: Dispatch, id: UpgradeId) -> Tonnage {
  haul = one.haul else return 0
  is_ready = plan.upgrade(id).is_done_by(one.harvest.year)
  if is_ready and haul.uses(id.road) { one.harvest.tonnes } else { 0 }
}

// This is (haul + roading ÷ factor) ÷ tonnes, as one fraction, so that it's rounded only once.
fn per_tonne(haul: Int, roading: Int, factor: Factor, tonnes: Tonnage) -> Cents {
  above = (i128(haul) * factor.units + i128(roading) * 10_000) * 100
  below = i128(factor.units) * tonnes
  Cents.units(Int((2 * above + below) / (2 * below)))
}
