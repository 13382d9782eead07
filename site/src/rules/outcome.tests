import ./fixtures {
  add, connect, dated_plan, dated_plan_with, empty_plan, gully_gravel, random_plan, river_bridge,
  shared_bridge_plan, stand,
}
import ./places

test "a bridge that two stands share is charged once" {
  var plan = shared_bridge_plan()
  before = Outcome.of(plan)
  expect (before.haul_cost, before.upgrade_cost, before.total()) == (850, 0, 850)

  plan.toggle(plan.upgrade_ids()[0])
  after = Outcome.of(plan)
  expect (after.haul_cost, after.upgrade_cost, after.total()) == (560, 250, 810)
}

test "an upgrade that's on is charged even if no truck uses it" {
  var plan = shared_bridge_plan()
  plan.toggle(plan.upgrade_ids()[0])
  plan.trucks.clear()
  expect Outcome.of(plan).upgrade_cost == 250
}

test "each stand's loads are rounded up before they're added" {
  var plan = shared_bridge_plan()
  plan.toggle(plan.upgrade_ids()[0])
  outcome = Outcome.of(plan)

  // Together, their 161 t would have fitted in six loads.
  expect plan.roads.keys().map(id => outcome.loads_on(id)) == [4, 3, 7]
  expect plan.roads.keys().map(id => outcome.loads_on(id, :rains)) == [0, 3, 3]
  expect outcome.loads() == 7
}

test "stranded timber is counted as lost" {
  var plan = shared_bridge_plan()
  plan.roads[RoadId(2)].surface = :dirt
  plan.timber_value = 40.50
  outcome = Outcome.of(plan)
  expect (outcome.tonnes_hauled(), outcome.tonnes_stranded()) == (100, 61)
  expect (outcome.haul_cost, outcome.timber_lost, outcome.total()) == (500, 2471, 2971)
}

expect Outcome.of(empty_plan()).total() == 0

test "the roads' counts add up to every leg of every load" (seed: u64) {
  plan = random_plan(seed)
  outcome = Outcome.of(plan)
  driven = outcome.dispatches.filter_map(one => one.haul).sum(haul => haul.loads * haul.route.size)
  expect plan.roads.keys().sum(id => outcome.loads_on(id)) == driven
}

test "each road's count in each season and year is what following every truck finds" (seed: u64) {
  plan = random_plan(seed)
  outcome = Outcome.of(plan)
  var seen = Map<(RoadId, Season), Int>()
  for one in outcome.dispatches {
    haul = one.haul else continue
    for leg in haul.route {
      seen.get_or_insert((leg.road, one.harvest.season), 0) += haul.loads
    }
  }

  for id in plan.roads.keys() {
    (dry, rains) = (seen.get((id, :dry)) else 0, seen.get((id, :rains)) else 0)
    expect (outcome.loads_on(id, :dry), outcome.loads_on(id, :rains)) == (dry, rains)
    expect outcome.loads_on(id) == dry + rains
    for year in [1, 2, 3, 4, 5, 30] {
      cut = outcome.whose_haul(haul => haul.uses(id)).filter(one => one.harvest.year == year)
      expect outcome.loads_on(id, year: year) == cut.sum(one => one.haul?.loads else 0)
    }
  }
}

test "the largest harvests are counted in full" {
  var plan = empty_plan()
  (far, near) = (add(edit plan, stand(1_000_000)), add(edit plan, stand(1_000_000, :rains)))
  mill = add(edit plan, :mill)
  (spur, trunk) = (connect(edit plan, far, near, 1), connect(edit plan, near, mill, 1))
  outcome = Outcome.of(plan)
  expect (outcome.loads_on(spur), outcome.loads_on(trunk)) == (33_334, 66_668)
}

test "the totals are values today" {
  (plan, expected) = each(
    (dated_plan(), [544_948, 0, 123_023, 667_971]),
    (dated_plan_with(river_bridge, 7), [517_920, 59_869, 123_023, 700_812]),
    (dated_plan_with(gully_gravel, 4), [544_948, 50_009, 123_023, 717_980]),
    (dated_plan_with(gully_gravel, 2, upkeep: 2000), [564_952, 69_826, 0, 634_778]),
    (dated_plan_with(river_bridge, 12, upkeep: 2000), [544_948, 40_746, 123_023, 708_717]),
  )
  costs = Outcome.of(plan)
  expect [costs.haul_cost, costs.upgrade_cost, costs.timber_lost, costs.total()] == expected
}

test "a stranded stand's year counts for upkeep, and with no stands there's none" {
  var plan = empty_plan()
  (fork, mill) = (add(edit plan, :junction), add(edit plan, :mill))
  upgrade = roads.Upgrade { work: :build, price: 1000, is_on: true, year: 2, upkeep: 10 }
  connect(edit plan, fork, mill, 1, upgrades: [upgrade])
  expect Outcome.of(plan).upgrade_cost == 1000
  _ = add(edit plan, :stand(places.Harvest { tonnes: 1, season: :dry, year: 5 }))
  expect Outcome.of(plan).upgrade_cost == 1040
}
