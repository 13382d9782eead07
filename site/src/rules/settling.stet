// The proof that one pass over the valleys finds the best setting of them all.
part of payback

proof fn is_best_within_none(plan: Plan, mix: Mix) {
  claim every chosen: List<UpgradeId> {
    if mix.is_true_of(plan) and differ_only_within([], chosen, mix.upgrades, plan) {
      mix.is_no_dearer_than(chosen, plan)
    }
  } by {
    same_switches_cost_the_same(plan, mix, chosen)
  }
}

// Let any choice trade this valley's switches with `before`. That gives one mix that `before` was
// no dearer than, and one that has just been tried. The trade leaves the sum of the two totals as
// it was, so the choice can't be cheaper than `after`.
proof fn settles_one_more(
  plan: Plan,
  found: [Valley],
  at: Size,
  free: [UpgradeId],
  before: Mix,
  after: Mix,
) {
  require valleys.are_separate(found, plan) and at < found.size and never_overflows(plan)
  require plan.upgrade_ids() returns _
  require every id: UpgradeId {
    free.has(id) == (plan.proposes(id) and found[at].has_road(plan.roads[id.road]))
  }

  require before.is_true_of(plan) and before.is_best_within(found[..at], plan)
  require differ_only_in(free, after.upgrades, before.upgrades, plan)
  require every chosen: List<UpgradeId> {
    if differ_only_in(free, chosen, before.upgrades, plan) { after.is_no_dearer_than(chosen, plan) }
  }

  claim after.is_best_within(found[..at + 1], plan)

  prove every chosen: List<UpgradeId> {
    if differ_only_within(found[..at + 1], chosen, after.upgrades, plan) {
      after.is_no_dearer_than(chosen, plan)
    }
  } by {
    earlier = graft(plan, free, chosen, before.upgrades)
    tried = graft(plan, free, before.upgrades, chosen)
    prove every id: UpgradeId {
      if plan.proposes(id) {
        earlier.has(id) == if free.has(id) { before.upgrades.has(id) } else { chosen.has(id) }
      }
    }

    totals_balance(plan, found, at, chosen, before.upgrades, earlier, tried)

    // So `chosen` costs at least as much as `tried`, which can't beat `after`.
    prove before.is_no_dearer_than(earlier, plan)
    prove after.is_no_dearer_than(tried, plan)
  }
}

// This is `a`, with the `free` switches as they are in `b`.
spec fn graft(plan: Plan, free: [UpgradeId], a: [UpgradeId], b: [UpgradeId]) -> [UpgradeId] {
  plan.upgrade_ids().filter(id => if free.has(id) { b.has(id) } else { a.has(id) })
}

proof fn totals_balance(
  plan: Plan,
  found: [Valley],
  at: Size,
  a: [UpgradeId],
  b: [UpgradeId],
  c: [UpgradeId],
  d: [UpgradeId],
) {
  require valleys.are_separate(found, plan)
    and at < found.size
    and differ_only_within(found, a, b, plan)
  require total_with(plan, a) returns _
    and total_with(plan, b) returns _
    and total_with(plan, c) returns _
    and total_with(plan, d) returns _
  require every id: UpgradeId {
    if plan.proposes(id) {
      (c.has(id), d.has(id))
        == if found[at].has_road(plan.roads[id.road]) {
          (b.has(id), a.has(id))
        } else {
          (a.has(id), b.has(id))
        }
    }
  }

  claim total_with(plan, a) + total_with(plan, b) == total_with(plan, c) + total_with(plan, d)

  (with_a, with_b) = (plan.with_only(a), plan.with_only(b))
  (with_c, with_d) = (plan.with_only(c), plan.with_only(d))
  prove total_with(plan, a) == independence.total_of(with_a)
  independence.grafts(plan, found, found[at], with_a, with_b, with_c)
  independence.grafts(plan, found, found[at], with_b, with_a, with_d)
  independence.trade_balances(plan, found, at, with_a, with_b, with_c, with_d)
}
