import ./fixtures { add, connect, empty_plan, large, proposed, random_plan, stand }
import ./hauls

test "each kind of obstacle is named" {
  var plan = empty_plan()
  pines = add(edit plan, stand(10))
  errand = Errand { truck: large, season: :rains, mill: none, year: 1 }
  expect in_the_way(plan, errand, pines) == [:no_mill]
  mill = add(edit plan, :mill)
  expect in_the_way(plan, errand, pines) == [:no_road]
  connect(edit plan, pines, mill, 1, :dirt, bridge: 20, upgrades: [proposed(:build, 1)])
  expect in_the_way(plan, errand, pines)
    == [:unbuilt("Road 1"), :closed("Road 1"), :weak_bridge("Road 1", 20)]
}

test "a truck has an obstacle exactly when it has no haul" (seed: u64) {
  plan = random_plan(seed)
  for id, place in plan.places {
    harvest = place.harvest() else continue
    for i, haul in hauls.haul_by_each_truck(plan, id, harvest) {
      found = in_the_way(plan, hauls.errand(plan.trucks[i], harvest), id)
      expect found.is_empty() == (haul is not none)
    }
  }
}
