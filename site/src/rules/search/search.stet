// The search for the mix of upgrades that has the lowest total. proof/OUTLINE.md says why it can
// take the valleys one at a time.
import ../payback { Appraisal }
import ../plan { Plan, UpgradeId }
import ./alone
import ./combinations { bits_of, cheapest, pick }
import ./mixes { Mix, differ_only_within, same_switches_cost_the_same, total_with, try_mix }
import ./proof/settling { has_the_least_subtotal, is_best_in_them_all, settles_one_more }
import ./valleys

// Each further upgrade doubles the number of mixes, and this many make 4,096.
pub const most_tried_in_full = 12

// Whether `best_mix` is sure to find the best that there is.
pub fn is_exact(plan: Plan, limit: Int = most_tried_in_full) -> Bool {
  plan.upgrade_ids().size <= limit or valleys.hold_every_upgrade(plan, limit)
}

// Upgrades can need each other or replace each other, so the ones that pay alone may not be the
// best mix. This tries every mix of a plan or a valley that has at most `limit` upgrades. Outside
// those, it only makes sure that no single switch helps. It calls `pause` before each try, so that
// a page can stay responsive.
pub fn best_mix(plan: Plan, pause: fn(), limit: Int = most_tried_in_full) -> Mix {
  claim result.is_true_of(plan)
  claim if plan.upgrade_ids().size <= limit or is_exact(plan, limit: limit) {
    every chosen: List<UpgradeId> { result.is_no_dearer_than(chosen, plan) }
  }

  claim result.is_best_within(valleys.outermost(plan, limit), plan)

  // However many upgrades there are, the advice is never worse than building nothing.
  claim result.is_no_dearer_than([], plan)

  if valleys.hold_every_upgrade(plan, limit) { return settle_valleys(plan, [], pause, limit) }
  ids = plan.upgrade_ids()
  if ids.size <= limit { return best_of_all(plan, pause) }

  // Starting with everything on finds the upgrades that pay only as a pair.
  (from_none, from_all) = (descend(plan, [], pause), descend(plan, ids, pause))
  refine(plan, if from_all.beats(from_none) { from_all } else { from_none }, pause, limit: limit)
}

fn best_of_all(plan: Plan, pause: fn()) -> Mix {
  claim result.is_true_of(plan)
  claim every chosen: List<UpgradeId> { result.is_no_dearer_than(chosen, plan) }

  ids = plan.upgrade_ids()
  choice = cheapest(ids, chosen => total_with(plan, chosen), pause)
  best = Mix { upgrades: choice.upgrades, total: choice.cost }
  prove every chosen: List<UpgradeId> { best.is_no_dearer_than(chosen, plan) } by {
    same_switches_cost_the_same(plan, pick(ids, bits_of(ids, chosen)), chosen)
  }

  best
}

// Improves a mix until neither a single switch nor any setting of a small valley would help.
pub fn refine(plan: Plan, start: Mix, pause: fn(), limit: Int = most_tried_in_full) -> Mix {
  claim if start.is_true_of(plan) { result.is_true_of(plan) and result.total <= start.total }
  claim result.is_best_within(valleys.outermost(plan, limit), plan)

  var best = copy start
  loop {
    settled = settle_valleys(plan, best.upgrades, pause, limit)
    best = descend(plan, settled.upgrades, pause)
    if not best.beats(settled) { return settled }
  }
}

// No truck drives into a valley, so one valley's switches make no difference to the next one's, and
// a single pass finds the best for them all.
fn settle_valleys(plan: Plan, start: [UpgradeId], pause: fn(), limit: Int) -> Mix {
  claim result.is_true_of(plan) and result.is_no_dearer_than(start, plan)
  claim result.is_best_within(valleys.outermost(plan, limit), plan)

  (found, all) = (valleys.outermost(plan, limit), valleys.find_all(plan))
  var best = plan.upgrade_ids().filter(id => start.has(id))
  for at, valley in found {
    invariant differ_only_within(found, best, start, plan)
      and every id in best { plan.proposes(id) }

    // Settling one valley unsettles none of those before it.
    invariant every i in 0..at { has_the_least_subtotal(found[i], best, start, plan) }

    free = valley.upgrade_ids(plan)
    picked = alone.settle(valley, plan, all, start, pause)
    spec (before, its_own) = (best, picked)
    best = best.filter(id => not free.has(id)) + picked
    proof settles_one_more(plan, found, at, start, before, its_own, best)
  }

  total = total_with(plan, best)
  mix = Mix { upgrades: best, total }
  proof is_best_in_them_all(plan, found, start, mix)
  mix
}

// A search that isn't exact may have missed the planner's own mix, or one that's a single switch
// away from it. This is the best of those and the one that it found.
pub fn best_known(plan: Plan, appraisals: [Appraisal], found: Mix) -> Mix {
  claim result.total <= found.total
  claim result == found or result.is_true_of(plan)

  best = appraisals.max_by(one => if plan.upgrade(one.id).is_on { -one.net() } else { one.net() })
    else return found
  own = try_mix(plan, plan.switched_on(), () => {})
  nearby = try_mix(plan, plan.toggled(best.id).switched_on(), () => {})
  rival = if nearby.beats(own) { nearby } else { own }
  if rival.beats(found) { rival } else { found }
}

// Keeps making the one switch that helps most, until none helps.
fn descend(plan: Plan, start: [UpgradeId], pause: fn()) -> Mix {
  spec is_proposed = every id in start { plan.proposes(id) }
  claim if is_proposed {
    result.is_true_of(plan) and result.is_no_dearer_than(start, plan)
  }

  ids = plan.upgrade_ids()
  var best = try_mix(plan, start, pause)
  loop {
    current = copy best.upgrades
    for switched in ids {
      mix = try_mix(plan, ids.filter(id => current.has(id) != (id == switched)), pause)
      if mix.beats(best) { best = mix }
    }

    if best.upgrades == current { return best }
  }
}
