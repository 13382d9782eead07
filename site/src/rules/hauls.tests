import ./fixtures { add, connect, empty_plan, random_plan, stand }
import ./roads { Road, Surface }

// Each stand's truck, roads, loads and cost.
fn summary(plan: Plan) -> List<Text> {
  dispatch_all(plan).map(one => {
    haul = one.haul else return "stranded"
    names = haul.route.map(leg => Text(plan.roads[leg.road].name)).join(", ")
    "{haul.truck.name} by {names}: {haul.loads} for ${haul.cost}"
  })
}

test "the large truck goes round a weak bridge, until the way round is too long" {
  var plan = empty_plan()
  (pines, fork, mill) =
    (add(edit plan, stand(100)), add(edit plan, :junction), add(edit plan, :mill))
  connect(edit plan, mill, pines, 10, bridge: 20)
  expect summary(plan) == ["Small by Road 1: 10 for $500"]

  connect(edit plan, pines, fork, 5)
  detour = connect(edit plan, fork, mill, 10)
  expect summary(plan) == ["Large by Road 2, Road 3: 4 for $440"]

  // At 17.5 km they tie, and the earlier truck is sent.
  plan.roads[detour].length = 12.5
  expect summary(plan) == ["Small by Road 1: 10 for $500"]
}

test "a dirt road serves the dry harvest, and strands the wet one beside it" {
  var plan = empty_plan()
  (dry, wet) = (add(edit plan, stand(30)), add(edit plan, stand(30, :rains)))
  mill = add(edit plan, :mill)
  connect(edit plan, wet, dry, 1)
  connect(edit plan, dry, mill, 2, surface: :dirt)
  expect summary(plan) == ["Large by Road 2: 1 for $40", "stranded"]
}

test "a stand that's bound for one mill drives past another" {
  var plan = empty_plan()
  (near, far) = (add(edit plan, :mill), add(edit plan, :mill))
  (free, bound) = (add(edit plan, stand(10)), add(edit plan, stand(10, mill: far)))
  connect(edit plan, free, near, 1)
  connect(edit plan, bound, near, 1)
  connect(edit plan, near, far, 1)
  expect summary(plan) == ["Small by Road 1: 1 for $14", "Small by Road 2, Road 3: 1 for $18"]
}

test "with no trucks, nothing moves" {
  var plan = random_plan(1)
  plan.trucks.clear()
  expect summary(plan) == ["stranded", "stranded", "stranded"]
}

// A slow model of what a road costs a truck, in thousandths of a dollar, or none if it's barred.
fn model_toll(road: Road, truck: Truck, harvest: Harvest) -> Int? {
  ready = road.upgrades.filter(upgrade => upgrade.is_on and harvest.year >= upgrade.year)
  done = ready.map(upgrade => upgrade.work)
  if road.upgrades.any(upgrade => upgrade.work == :build and not ready.has(upgrade)) { return none }
  weight = truck.tare + truck.payload
  is_strengthened = done.any(work => work is :strengthen(limit) and limit >= weight)
  if road.bridge is some(today) and today < weight and not is_strengthened { return none }

  surfaces = Surface.all.filter(surface => surface == road.surface or done.has(:resurface(surface)))
  if surfaces == [Surface.dirt] and harvest.season == :rains { return none }
  rate = [truck.dirt_rate, truck.gravel_rate, truck.sealed_rate][Int(surfaces[surfaces.size - 1])]
  rate.units * road.length.units * 2
}

// The cost of every way to a mill that visits no place twice.
fn model_ways(plan: Plan, truck: Truck, harvest: Harvest, visited: List<PlaceId>) -> List<Int> {
  here = visited[visited.size - 1]
  if plan.places[here].kind == :mill and (harvest.mill else here) == here { return [0] }
  var costs = List<Int>()
  for _, road in plan.roads {
    next = if road.from == here { road.to } else if road.to == here { road.from } else { continue }
    if visited.has(next) { continue }
    toll = model_toll(road, truck, harvest) else continue
    costs.append(model_ways(plan, truck, harvest, visited + [next]).map(rest => toll + rest))
  }

  costs
}

test "each stand costs what trying every truck on every route finds" (seed: u64) {
  plan = random_plan(seed)
  for one in dispatch_all(plan) {
    costs = plan.trucks.flat_map(truck => {
      loads = (one.harvest.tonnes * 10 + truck.payload.units - 1) / truck.payload.units
      model_ways(plan, truck, one.harvest, [one.stand])
        .map(way => (loads * (way + truck.handling.units * 10) + 500) / 1000)
    })

    expect one.haul?.cost == costs.min()
  }
}
