// A mix of upgrades, and what it does to the plan's total.
import ../naming
import ../outcome { Outcome }
import ../plan { Plan, UpgradeId, switches_settle_the_plan }
import ./combinations { rank }
import ./valleys { Valley, have_road }

// Some upgrades, and the whole plan's total with just those switched on.
pub data Mix { upgrades: List<UpgradeId>, total: Int }

pub fn total_with(plan: Plan, chosen: [UpgradeId]) -> Int {
  // The search's claims call this too, so it has to be tied to the plan's real costs.
  spec costs = Outcome.of(plan.with_only(chosen))
  claim result == costs.haul_cost + costs.timber_lost + costs.upgrade_cost

  Outcome.of(plan.with_only(chosen)).total()
}

pub fn try_mix(plan: Plan, take upgrades: List<UpgradeId>, pause: fn()) -> Mix {
  claim result.upgrades == old upgrades
  claim if result.upgrades.all(id => plan.proposes(id)) { result.is_true_of(plan) }

  pause()
  total = total_with(plan, upgrades)
  Mix { upgrades, total }
}

pub fn Mix.beats(self, other: Mix) -> Bool {
  rank(@upgrades, @total) < rank(other.upgrades, other.total)
}

// It names only upgrades that are proposed, and using it gives the total that it promises.
pub spec fn Mix.is_true_of(self, plan: Plan) -> Bool {
  total_with(plan, @upgrades) returns _
    and total_with(plan, @upgrades) == @total
    and every id in @upgrades { plan.proposes(id) }
}

pub spec fn Mix.is_no_dearer_than(self, chosen: [UpgradeId], plan: Plan) -> Bool {
  if total_with(plan, chosen) returns total { @total <= total }
}

// No other setting of these valleys' switches is cheaper, with the rest as they are.
pub spec fn Mix.is_best_within(self, found: [Valley], plan: Plan) -> Bool {
  every chosen: List<UpgradeId> {
    if differ_only_within(found, chosen, @upgrades, plan) { @is_no_dearer_than(chosen, plan) }
  }
}

pub spec fn differ_only_within(
  found: [Valley],
  a: [UpgradeId],
  b: [UpgradeId],
  plan: Plan,
) -> Bool {
  every id: UpgradeId {
    if plan.proposes(id) and a.has(id) != b.has(id) { have_road(found, plan.roads[id.road]) }
  }
}

pub proof fn same_switches_cost_the_same(plan: Plan, tried: [UpgradeId], chosen: [UpgradeId]) {
  require total_with(plan, tried) returns _
  require every id: UpgradeId {
    if plan.proposes(id) { tried.has(id) == chosen.has(id) }
  }

  claim if total_with(plan, chosen) returns total { total == total_with(plan, tried) }

  if total_with(plan, chosen) returns _ {
    switches_settle_the_plan(plan, plan.with_only(tried), plan.with_only(chosen))
  }
}

// The page searches a bare plan. By this, its best mix is the best of the plan itself.
pub proof fn names_and_spots_change_no_total(plan: Plan, chosen: [UpgradeId]) {
  require total_with(plan, chosen) returns _ and total_with(plan.bare(), chosen) returns _
  claim total_with(plan.bare(), chosen) == total_with(plan, chosen)

  (a, b) = (plan.with_only(chosen), plan.bare().with_only(chosen))
  naming.switch_alike(plan, plan.bare(), a, b)
  naming.have_the_same_total(a, b)
}
