// Steps 4 and 5 of OUTLINE.md: one pass over the valleys finds the best setting of them all.
import ../../hauls
import ../../outcome { Outcome, charge_today }
import ../../plan { Plan, UpgradeId, switches_settle_a_road }
import ../alone { cost_alone, with_both }
import ../combinations { bits_of, pick }
import ../mixes { Mix, differ_only_within, total_with }
import ../valleys { Valley, have_road }
import ./cutting_out { is_clear_of, is_served_by }
import ./subtotals { are_best_for, subtotal }

spec fn subtotal_with(valley: Valley, plan: Plan, chosen: [UpgradeId]) -> Int {
  subtotal(valley, plan.with_only(chosen), Outcome.of(plan.with_only(chosen)).dispatches, plan)
}

spec fn agree_in(valley: Valley, a: [UpgradeId], b: [UpgradeId], plan: Plan) -> Bool {
  every id: UpgradeId {
    if plan.proposes(id) and valley.has_road(plan.roads[id.road]) { a.has(id) == b.has(id) }
  }
}

// It has a total, and it differs from `start` only in this valley and in others.
spec fn is_a_setting(valley: Valley, chosen: [UpgradeId], start: [UpgradeId], plan: Plan) -> Bool {
  total_with(plan, chosen) returns _ and every id: UpgradeId {
    if plan.proposes(id) and chosen.has(id) != start.has(id) {
      valley.has_road(plan.roads[id.road]) or is_clear_of(valley, plan.roads[id.road], plan)
    }
  }
}

// No other setting of its switches gives the valley a smaller subtotal, however the other valleys'
// are set.
pub spec fn has_the_least_subtotal(
  valley: Valley,
  picked: [UpgradeId],
  start: [UpgradeId],
  plan: Plan,
) -> Bool {
  opaque
  every a: List<UpgradeId> {
    every b: List<UpgradeId> {
      if is_a_setting(valley, a, start, plan)
          and is_a_setting(valley, b, start, plan)
          and agree_in(valley, a, picked, plan) {
        subtotal_with(valley, plan, a) <= subtotal_with(valley, plan, b)
      }
    }
  }
}

// These are the upgrades beyond the valley, on its part of the plan, that `start` has on.
spec fn are_fixed(
  fixed: [UpgradeId],
  valley: Valley,
  part: Plan,
  start: [UpgradeId],
  plan: Plan,
) -> Bool {
  every id: UpgradeId {
    fixed.has(id)
      == (part.proposes(id) and start.has(id) and not valley.has_road(plan.roads[id.road]))
  }
}

// What a try costs on the valley's part of the plan is its subtotal in the whole plan.
proof fn costs_its_subtotal(
  valley: Valley,
  plan: Plan,
  part: Plan,
  start: [UpgradeId],
  fixed: [UpgradeId],
  tried: [UpgradeId],
  chosen: [UpgradeId],
) {
  require is_served_by(valley, part, plan) and is_a_setting(valley, chosen, start, plan)
  require agree_in(valley, chosen, tried, plan)
  require every id in tried { plan.proposes(id) and valley.has_road(plan.roads[id.road]) }
  require are_fixed(fixed, valley, part, start, plan)
  require cost_alone(valley, part, plan.terms(), fixed, tried) returns _
  claim cost_alone(valley, part, plan.terms(), fixed, tried) == subtotal_with(valley, plan, chosen)

  (a, b) = (plan.with_only(chosen), with_both(part, fixed, tried))
  (in_a, in_b) = (Outcome.of(a).dispatches, hauls.dispatch_all(b))
  prove are_best_for(a, in_a, plan) and are_best_for(b, in_b, part)
  prove every id, road in part.roads {
    if not is_clear_of(valley, road, plan) { a.roads.get(id) == b.roads.get(id) }
  } by {
    switches_settle_a_road(plan, a, b, id)
  }

  cutting_out.has_the_same_subtotal(valley, plan, part, a, b, in_a, in_b)
  prove every one in in_b {
    valley.places.has(one.stand) and charge_today(one, part) == charge_today(one, plan)
  }
}

// So the cheapest try there has the least subtotal.
pub proof fn finds_the_least_subtotal(
  valley: Valley,
  plan: Plan,
  part: Plan,
  start: [UpgradeId],
  free: [UpgradeId],
  fixed: [UpgradeId],
  picked: [UpgradeId],
) {
  require is_served_by(valley, part, plan) and are_fixed(fixed, valley, part, start, plan)
  require free.all_distinct(id => id) and every id: UpgradeId {
    free.has(id) == (plan.proposes(id) and valley.has_road(plan.roads[id.road]))
  }

  require every id in picked { free.has(id) }
  require cost_alone(valley, part, plan.terms(), fixed, picked) returns _
  require free.size < 63  // So each choice's number fits an Int.
  require every bits in 0..(1 << free.size) {
    pick(free, bits) returns _
      and cost_alone(valley, part, plan.terms(), fixed, pick(free, bits)) returns _
      and cost_alone(valley, part, plan.terms(), fixed, picked)
        <= cost_alone(valley, part, plan.terms(), fixed, pick(free, bits))
  }

  claim has_the_least_subtotal(valley, picked, start, plan)

  terms = plan.terms()
  prove every a: List<UpgradeId> {
    every b: List<UpgradeId> {
      if is_a_setting(valley, a, start, plan)
          and is_a_setting(valley, b, start, plan)
          and agree_in(valley, a, picked, plan) {
        subtotal_with(valley, plan, a) <= subtotal_with(valley, plan, b)
      }
    }
  } by {
    costs_its_subtotal(valley, plan, part, start, fixed, picked, a)
    tried = pick(free, bits_of(free, b))
    prove every id in free { tried.has(id) == b.has(id) }
    prove agree_in(valley, b, tried, plan)
    prove every id in tried { plan.proposes(id) and valley.has_road(plan.roads[id.road]) }
    prove cost_alone(valley, part, terms, fixed, tried) returns _
      and cost_alone(valley, part, terms, fixed, picked)
        <= cost_alone(valley, part, terms, fixed, tried)
    costs_its_subtotal(valley, plan, part, start, fixed, tried, b)
  }
}

// Step 5 begins here. Settling the valley at `at` leaves each one before it with its least
// subtotal.
pub proof fn settles_one_more(
  plan: Plan,
  found: [Valley],
  at: Size,
  start: [UpgradeId],
  before: [UpgradeId],
  picked: [UpgradeId],
  after: [UpgradeId],
) {
  require valleys.are_separate(found, plan) and at < found.size
  require every i in 0..at { has_the_least_subtotal(found[i], before, start, plan) }
  require has_the_least_subtotal(found[at], picked, start, plan)
  require every id: UpgradeId {
    if plan.proposes(id) {
      after.has(id)
        == if found[at].has_road(plan.roads[id.road]) { picked.has(id) } else { before.has(id) }
    }
  }

  claim every i in 0..=at { has_the_least_subtotal(found[i], after, start, plan) }

  keeps_the_least_subtotal(found[at], picked, after, start, plan)
  prove every i in 0..at { has_the_least_subtotal(found[i], after, start, plan) } by {
    keeps_the_least_subtotal(found[i], before, after, start, plan)
  }
}

proof fn keeps_the_least_subtotal(
  valley: Valley,
  before: [UpgradeId],
  after: [UpgradeId],
  start: [UpgradeId],
  plan: Plan,
) {
  require has_the_least_subtotal(valley, before, start, plan)
    and agree_in(valley, before, after, plan)
  claim has_the_least_subtotal(valley, after, start, plan)
}

pub proof fn is_best_in_them_all(plan: Plan, found: [Valley], start: [UpgradeId], mix: Mix) {
  require valleys.are_separate(found, plan) and mix.is_true_of(plan)
  require differ_only_within(found, mix.upgrades, start, plan)
  require every valley in found { has_the_least_subtotal(valley, mix.upgrades, start, plan) }
  claim mix.is_best_within(found, plan)

  prove every chosen: List<UpgradeId> {
    if differ_only_within(found, chosen, mix.upgrades, plan) { mix.is_no_dearer_than(chosen, plan) }
  } by {
    if total_with(plan, chosen) returns _ {
      has_no_larger_total(plan, found, start, mix.upgrades, chosen)
    }
  }
}

proof fn has_no_larger_total(
  plan: Plan,
  found: [Valley],
  start: [UpgradeId],
  best: [UpgradeId],
  chosen: [UpgradeId],
) {
  require valleys.are_separate(found, plan)
  require total_with(plan, best) returns _ and total_with(plan, chosen) returns _
  require differ_only_within(found, best, start, plan)
    and differ_only_within(found, chosen, start, plan)
  require every valley in found { has_the_least_subtotal(valley, best, start, plan) }
  claim total_with(plan, best) <= total_with(plan, chosen)

  (a, b) = (plan.with_only(best), plan.with_only(chosen))
  prove every at, valley in found {
    subtotal_with(valley, plan, best) <= subtotal_with(valley, plan, chosen)
  } by {
    is_a_setting_of_each(plan, found, at, best, start)
    is_a_setting_of_each(plan, found, at, chosen, start)
    prove has_the_least_subtotal(valley, best, start, plan) and agree_in(valley, best, best, plan)
  }

  prove every id, road in plan.roads {
    if not have_road(found, road) { a.roads.get(id) == b.roads.get(id) }
  } by {
    switches_settle_a_road(plan, a, b, id)
  }

  subtotals.is_no_dearer_in_all(plan, found, a, b)
}

proof fn is_a_setting_of_each(
  plan: Plan,
  found: [Valley],
  at: Size,
  chosen: [UpgradeId],
  start: [UpgradeId],
) {
  require valleys.are_separate(found, plan) and at < found.size
  require differ_only_within(found, chosen, start, plan) and total_with(plan, chosen) returns _
  claim is_a_setting(found[at], chosen, start, plan)
}
