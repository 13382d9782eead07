import ./fixtures { add, connect, empty_plan, large, proposed, random_plan, stand }
import ./hauls
import ./roads { Upgrade }

test "each kind of obstacle is named" {
  var plan = empty_plan()
  pines = add(edit plan, stand(10))
  errand = Errand { truck: large, season: :rains, mill: none, year: 1 }
  expect in_the_way(plan, errand, pines) == [:no_mill]
  mill = add(edit plan, :mill)
  expect in_the_way(plan, errand, pines) == [:no_road]
  connect(edit plan, pines, mill, 1, :dirt, bridge: 20, upgrades: [proposed(:build, 1)])
  expect in_the_way(plan, errand, pines)
    == [:unbuilt("Road 1"), :closed("Road 1"), :weak_bridge("Road 1", 20)]
}

test "a truck has an obstacle exactly when it has no haul" (seed: u64) {
  plan = random_plan(seed)
  for id, place in plan.places {
    harvest = place.harvest() else continue
    for i, haul in hauls.haul_by_each_truck(plan, id, harvest) {
      found = in_the_way(plan, hauls.errand(plan.trucks[i], harvest), id)
      expect found.is_empty() == (haul is not none)
    }
  }
}

fn ready_in(year: Year, work: Work) -> Upgrade { Upgrade { work, price: 1, is_on: true, year } }

test "a truck is told of the first upgrade that will let it through" {
  var plan = empty_plan()
  (pines, mill) = (add(edit plan, stand(10)), add(edit plan, :mill))
  upgrades = [
    ready_in(3, :build), ready_in(8, :resurface(:gravel)), ready_in(4, :resurface(:sealed)),
    ready_in(2, :strengthen(49)), ready_in(5, :strengthen(50)), proposed(:strengthen(60), 1),
  ]
  connect(edit plan, pines, mill, 1, :dirt, bridge: 20, upgrades)
  expect in_the_way(plan, Errand { truck: large, season: :rains, mill: none, year: 2 }, pines) == [
    :not_ready("Road 1", :build, 3),
    :not_ready("Road 1", :resurface(:sealed), 4),
    :not_ready("Road 1", :strengthen(50), 5),
  ]
}

test "a way that will open is named before a shorter one that won't" {
  var plan = empty_plan()
  (pines, fork, mill) =
    (add(edit plan, stand(10)), add(edit plan, :junction), add(edit plan, :mill))
  connect(edit plan, pines, mill, 1, bridge: 20)
  connect(edit plan, pines, fork, 1, upgrades: [ready_in(30, :build)])
  connect(edit plan, fork, mill, 1, upgrades: [ready_in(30, :build)])
  expect in_the_way(plan, Errand { truck: large, season: :dry, mill: none, year: 1 }, pines)
    == [:not_ready("Road 2", :build, 30), :not_ready("Road 3", :build, 30)]
}

test "a truck gets through by the year that it's told, and is told one if it ever does" (
  seed: u64,
) {
  plan = random_plan(seed)
  for id, place in plan.places {
    harvest = place.harvest() else continue
    for truck in plan.trucks {
      errand = hauls.errand(truck, harvest)
      found = in_the_way(plan, errand, id)
      years = found.filter_map(one => if one is :not_ready(_, _, year) { year } else { none })
      expect years.all(year => year > harvest.year)
      will_open = years.size == found.size
      year = if will_open { years.max() else harvest.year } else { final_year }
      expect best_routes(plan, Errand { ..errand, year }).has(id) == will_open
    }
  }
}
