import ../fixtures {
  add, connect, empty_plan, forked_valleys, propose_way, proposed, random_estate, stand,
}
import ../units { RoadId }
import ./slow_models { upgrades_by_valley }

fn upgrade_counts(plan: Plan, limit: Int) -> List<Int> {
  outermost(plan, limit).map(valley => Int(valley.upgrade_ids(plan).size))
}

test "a valley that has too many upgrades gives way to those inside it" {
  plan = forked_valleys(3, has_trunk: true)
  expect upgrade_counts(plan, 16) == [16] and hold_every_upgrade(plan, 16)
  expect upgrade_counts(plan, 15) == [5, 5, 5] and not hold_every_upgrade(plan, 15)
  expect upgrade_counts(plan, 4) == []
}

test "a proposed road makes one valley of two, and a mill makes it none" {
  var plan = forked_valleys(3)
  connect(edit plan, PlaceId(2), PlaceId(6), 1, upgrades: [proposed(:build, 1)])
  expect upgrade_counts(plan, 12) == [11, 5]
  plan.places[PlaceId(3)].kind = :mill
  expect upgrade_counts(plan, 12) == [5]
}

test "a part that's cut off from every mill may be a valley from either end" {
  var plan = empty_plan()
  (pines, gums) = (add(edit plan, stand(1)), add(edit plan, stand(1)))
  propose_way(edit plan, pines, gums, 1, [1, 1, 1])
  expect upgrade_counts(plan, 2) == [2, 1] and hold_every_upgrade(plan, 2)
}

test "an upgrade is in one outermost valley if it's in any small one, and otherwise in none" (
  seed: u64,
) {
  set_time_limit(120s)
  plan = random_estate(seed)
  model = upgrades_by_valley(plan)
  for limit in 0..8 {
    small = model.filter(ids => ids.size <= limit).flat_map(ids => ids)
    found = outermost(plan, limit).flat_map(valley => valley.upgrade_ids(plan))
    for id in plan.upgrade_ids() { expect found.count(one => one == id) == Int(small.has(id)) }
    expect hold_every_upgrade(plan, limit) == plan.upgrade_ids().all(id => small.has(id))
  }
}

test "a valley that has no upgrade of its own gives way to those inside it" {
  var plan = forked_valleys(2, has_trunk: true)
  expect upgrade_counts(plan, 12) == [11]
  plan.roads[RoadId(1)].upgrades = []
  expect upgrade_counts(plan, 12) == [5, 5]
}
