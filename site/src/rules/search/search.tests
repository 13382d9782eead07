import sim
import tasks
import ../fixtures {
  add, connect, empty_plan, plan_with_few_upgrades, proposed, random_estate, shared_bridge_plan,
  stand,
}
import ../outcome { Outcome }
import ../payback { appraise_all }
import ../places
import ../roads
import ../units { PlaceId }
import ./slow_models { every_choice, upgrades_by_valley }

test "two weak bridges in a row pay only together" {
  var plan = empty_plan()
  (pines, fork) = (add(edit plan, stand(300)), add(edit plan, :junction))
  mill = add(edit plan, :mill)
  connect(edit plan, pines, fork, 5, bridge: 20, upgrades: [proposed(:strengthen(50), 200)])
  connect(edit plan, fork, mill, 5, bridge: 20, upgrades: [proposed(:strengthen(50), 200)])
  expect appraise_all(plan).map(one => one.saving) == [0, 0]
  expect best_mix(plan, () => {}, limit: each(0, 12))
    == Mix { upgrades: plan.upgrade_ids(), total: 1200 }
}

test "of two quotes for the same job, both pay but only the cheaper is chosen" {
  var plan = shared_bridge_plan()
  plan.roads[plan.upgrade_ids()[0].road].upgrades.push(proposed(:strengthen(60), 200))
  expect appraise_all(plan).map(one => one.net()) == [40, 90]
  expect best_mix(plan, () => {}, limit: each(0, 12)).upgrades == [plan.upgrade_ids()[1]]
}

test "an upgrade that only breaks even is left out" {
  var plan = shared_bridge_plan()
  id = plan.upgrade_ids()[0]
  plan.upgrade(id).price = 290
  expect best_mix(plan, () => {}, limit: each(0, 12)) == Mix { upgrades: [], total: 850 }
}

test "no way of setting the switches beats the best mix" (seed: u64) {
  set_time_limit(120s)
  plan = plan_with_few_upgrades(seed)
  best = best_mix(plan, () => {})
  expect best.total <= Outcome.of(plan).total()
  expect best.total == Outcome.of(plan.with_only(best.upgrades)).total()
}

test "in the mix that's found, just the upgrades that are on pay" (seed: u64, is_full: Bool) {
  set_time_limit(120s)
  plan = plan_with_few_upgrades(seed)
  best = best_mix(plan, () => {}, limit: if is_full { 12 } else { 0 })
  for one in appraise_all(plan.with_only(best.upgrades)) {
    expect (one.net() > 0) == best.upgrades.has(one.id)
  }
}

test "a surface that's dearer to drive on saves less than nothing" {
  var plan = empty_plan()
  for edit truck in plan.trucks { truck.sealed_rate = 4 }
  (pines, mill) = (add(edit plan, stand(30)), add(edit plan, :mill))
  connect(edit plan, pines, mill, 10, upgrades: [proposed(:resurface(:sealed), 0)])
  expect appraise_all(plan).map(one => one.saving) == [-20]
  expect best_mix(plan, () => {}, limit: each(0, 12)) == Mix { upgrades: [], total: 80 }
}

// The page says "Best of all 4,096 combinations", and leaves the limit to its default.
test "with twelve upgrades every mix is tried" {
  set_time_limit(120s)
  var plan = shared_bridge_plan(), tries = 0
  bridge = plan.upgrade_ids()[0].road
  for n in 1..12 {
    plan.roads[bridge].upgrades.push(proposed(:strengthen(50), 250 - n))
  }

  best = best_mix(plan, () => tries += 1)
  expect tries == 4096
  expect best == Mix { upgrades: [plan.upgrade_ids()[11]], total: 560 + 239 }
}

test "however little the search found, no single switch beats both the advice and the plan" (
  seed: u64,
) {
  set_time_limit(120s)
  plan = plan_with_few_upgrades(seed)
  nothing = Mix { upgrades: [], total: Outcome.of(plan.with_only([])).total() }
  lowest = min(best_known(plan, appraise_all(plan), nothing).total, Outcome.of(plan).total())
  for id in plan.upgrade_ids() { expect lowest <= Outcome.of(plan.toggled(id)).total() }
}

// These tests lower the limit from 12, so that a small estate is too large to try in full.
const few = 4

fn expect_no_valley_improves(plan: Plan, mix: Mix) {
  expect mix.total == Outcome.of(plan.with_only(mix.upgrades)).total()
  for valley in Set.of(upgrades_by_valley(plan).filter(ids => ids.size <= few)) {
    rest = mix.upgrades.filter(id => not valley.has(id))
    for choice in every_choice(valley) {
      expect mix.total <= Outcome.of(plan.with_only(rest + choice)).total()
    }
  }
}

test "no other setting of a small valley's switches beats the best mix" (seed: u64) {
  set_time_limit(120s)
  plan = random_estate(seed)
  expect_no_valley_improves(plan, best_mix(plan, () => {}, limit: few))
}

test "refining the planner's own mix leaves no valley or switch that would help" (seed: u64) {
  set_time_limit(120s)
  plan = random_estate(seed)
  own = Mix { upgrades: plan.switched_on(), total: Outcome.of(plan).total() }
  mix = refine(plan, own, () => {}, limit: few)
  expect not own.beats(mix)
  expect_no_valley_improves(plan, mix)
  for one in appraise_all(plan.with_only(mix.upgrades)) {
    expect (one.net() > 0) == mix.upgrades.has(one.id)
  }
}

test "the mix is the best if it's said to be, and never loses to single switches" (seed: u64) {
  set_time_limit(120s)
  plan = random_estate(seed)
  mix = best_mix(plan, () => {}, limit: few)
  expect mix.total <= descend(plan, [], () => {}).total
  expect mix.total <= descend(plan, plan.upgrade_ids(), () => {}).total
  if is_exact(plan, limit: few) {
    totals = every_choice(plan.upgrade_ids()).map(ids => Outcome.of(plan.with_only(ids)).total())
    expect mix.total == totals.min()
  }
}

test "the search is exact with twelve upgrades in a valley, but not with thirteen" {
  var plan = fixtures.forked_valleys(2)
  road = plan.upgrade_ids()[0].road
  for count in 6..=13 {
    plan.roads[road].upgrades.push(proposed(:resurface(:sealed), count))
    expect is_exact(plan) == (count <= 12)
  }
}

test "ten dated valleys of twelve upgrades get their best mix without a long wait" {
  set_time_limit(60s)
  plan = fixtures.dated_chains(fixtures.all_ten)
  best = best_mix(plan, () => {})
  expect is_exact(plan) and Outcome.of(plan).total() == 10_731_304 and best.total == 7_823_197
  expect Outcome.of(plan.with_only(best.upgrades)).tonnes_stranded() == 121_000
  graveled = [2, 2, 4, 6, 6, 6, 8, 8, 10, 10]
  for n, id in plan.upgrade_ids() { expect best.upgrades.has(id) == (n % 12 < graveled[n / 12]) }
}

// A test's processor time is counted in calls and loop passes, so it's the same on every machine.
fn is_searched_within(plan: Plan, time: Duration) -> Bool {
  limits = tasks.Limits { cpu: :total(time) }
  _ = tasks.isolated(limits: limits, () => best_mix(plan, () => {})) catch _ { return false }
  true
}

// This is at most a tenth too much.
fn time_to_search(plan: Plan) -> Duration {
  var time = 20us
  while not is_searched_within(plan, time) { time = time * 11 / 10 }
  time
}

test "however an estate's valleys lie, its search takes at most twice theirs, one at a time" {
  set_time_limit(120s)
  sim.allow_panics(1000)
  (count, chain_length) = each((10, 5), (10, 2), (10, 1), (4, 3), (2, 6))

  // With one mill, the road past each junction is a valley too, and holds those beyond it.
  far_end: places.Kind = each(:mill, :junction)
  estates = ([fixtures.all_ten[..count]] + fixtures.all_ten[..count].chunks(1).list()).map(
    junctions => {
      var plan = fixtures.dated_chains(junctions, chain_length)
      plan.places[PlaceId(12)].kind = far_end
      plan
    }
  )

  var one_at_a_time = 0s
  for plan in estates[1..] { one_at_a_time += time_to_search(plan) }
  expect is_searched_within(estates[0], one_at_a_time * 2)
}

test "valley by valley, the search picks the very mix that trying them all does" (seed: u64) {
  set_time_limit(120s)
  plan = random_estate(seed)
  (found, best) = (best_mix(plan.bare(), () => {}), best_of_all(plan, () => {}))
  expect found.total == best.total and Set.of(found.upgrades) == Set.of(best.upgrades)
}

test "a valley's upkeep runs until the last harvest, though that's in another valley" {
  var plan = empty_plan()
  (pines, mill) = (add(edit plan, stand(30)), add(edit plan, :mill))
  gums = add(edit plan, :stand(places.Harvest { tonnes: 0, season: :dry, year: 10 }))
  upkeep = each(111, 112)
  connect(edit plan, pines, mill, 10, upgrades: [roads.Upgrade { work: :build, price: 0, upkeep }])
  connect(edit plan, gums, mill, 10)

  // The road saves $1,120.
  expect best_mix(plan, () => {}).upgrades.size == if upkeep == 111 { 1 } else { 0 }
}
