// Picks a truck and a route for each stand.
import ./paths { Leg, Paths, has_no_loop, total_cost }
import ./places { Harvest }
import ./plan { Plan }
import ./routes { Errand, are_best_routes, is_legal_route }
import ./trucks { Truck }
import ./units { PlaceId, RoadId, Tenths }

// One way to move a whole harvest. Its cost is in dollars.
pub data Haul { truck: Truck, route: List<Leg>, loads: Int, cost: Int }

// What's to be done with one stand. It has no haul if no truck can get its logs to a mill.
pub data Dispatch { key stand: PlaceId, harvest: Harvest, haul: Haul? }

pub fn Haul.uses(self, road: RoadId) -> Bool { @route.any(leg => leg.road == road) }

pub fn Haul.mill(self) -> PlaceId { @route.last()?.to else panic("a stand isn't a mill") }

// One way, in kilometers.
pub fn Haul.length(self, plan: Plan) -> Tenths { @route.sum(leg => plan.roads[leg.road].length) }

pub fn errand(truck: Truck, harvest: Harvest) -> Errand {
  claim result.truck == truck and result.season == harvest.season and result.mill == harvest.mill
  claim result.year == harvest.year

  Errand { truck, season: harvest.season, mill: harvest.mill, year: harvest.year }
}

// The haul follows a legal route with one of the plan's trucks, and its figures are that route's.
spec fn is_legal_haul(plan: Plan, stand: PlaceId, harvest: Harvest, haul: Haul) -> Bool {
  plan.trucks.has(haul.truck)
    and is_legal_route(plan, errand(haul.truck, harvest), stand, haul.route)
    and has_no_loop(haul.route)
    and haul.loads == haul.truck.loads_for(harvest.tonnes)
    and haul.cost == price(haul.truck, harvest, haul.route)
}

spec fn price(truck: Truck, harvest: Harvest, route: [Leg]) -> Int {
  (truck.loads_for(harvest.tonnes) * (total_cost(route) + truck.handling.units * 10) + 500) / 1000
}

// If this truck has any legal route, then there's a haul, and it costs no more than that route.
spec fn is_unbeaten_by(
  truck: Truck,
  plan: Plan,
  stand: PlaceId,
  harvest: Harvest,
  haul: Haul?,
) -> Bool {
  every route: List<Leg> {
    if is_legal_route(plan, errand(truck, harvest), stand, route) {
      haul is some(chosen) and chosen.cost <= price(truck, harvest, route)
    }
  }
}

pub spec fn Dispatch.is_best(self, plan: Plan) -> Bool {
  (if @haul is some(haul) { is_legal_haul(plan, @stand, @harvest, haul) })
    and every truck in plan.trucks { is_unbeaten_by(truck, plan, @stand, @harvest, @haul) }
}

// The harm that must never happen: a loaded truck on a bridge or a road that can't take it in that
// year, or logs left over after the last load.
pub spec fn Dispatch.is_harmless(self, plan: Plan) -> Bool {
  haul = @haul else return true
  haul.loads * haul.truck.payload.units >= @harvest.tonnes * 10 and every leg in haul.route {
    plan.roads.get(leg.road) is some(road)
      and road.is_safe(haul.truck.tare + haul.truck.payload, @harvest.season, @harvest.year)
  }
}

// Nor may logs be left in the forest, or taken to a mill other than the one that they're bound for.
// This reads the plan's own fields, and calls none of the code that finds a route.
pub spec fn Dispatch.is_delivered(self, plan: Plan) -> Bool {
  haul = @haul else return true
  last = haul.route.last() else return false
  follows_roads = every i, leg in haul.route {
    leg.from == (if i == 0 { @stand } else { haul.route[i - 1].to })
      and plan.roads.get(leg.road) is some(road)
      and ((leg.from, leg.to) == (road.from, road.to) or (leg.to, leg.from) == (road.from, road.to))
  }

  follows_roads
    and plan.places.get(last.to)?.kind == :mill
    and (@harvest.mill else last.to) == last.to
}

// How many times one loaded truck drives over this road on its way to the mill.
pub spec fn Haul.crossings(self, road: RoadId) -> Int { @route.count(leg => leg.road == road) }

pub spec fn Dispatch.repeats_no_road(self) -> Bool {
  haul = @haul else return true
  every j in 0..haul.route.size {
    every i in 0..j { haul.route[i].road != haul.route[j].road }
  }
}

// There's exactly one dispatch for each of the plan's stands, with the harvest that was entered.
pub spec fn has_each_stand_once(plan: Plan, dispatches: [Dispatch]) -> Bool {
  are_stands = every one in dispatches { plan.places.get(one.stand)?.kind == :stand(one.harvest) }
  none_is_missed = every id, place in plan.places {
    if place.kind is :stand(_) {
      any one in dispatches { one.stand == id }
    }
  }

  none_is_repeated = every j in 0..dispatches.size {
    every i in 0..j { dispatches[i].stand != dispatches[j].stand }
  }

  are_stands and none_is_missed and none_is_repeated
}

pub fn dispatch_all(plan: Plan) -> List<Dispatch> {
  claim every one in result { one.is_best(plan) }
  claim every one in result { one.is_harmless(plan) and one.is_delivered(plan) }
  claim every one in result { one.repeats_no_road() }
  claim has_each_stand_once(plan, result)
  claim result.map(one => one.stand) == plan.stands()

  var atlas = Atlas(), dispatches = List<Dispatch>()
  for stand, place in plan.places {
    harvest = place.harvest() else continue
    dispatches.push(dispatch(plan, stand, harvest, edit atlas))
  }

  dispatches
}

// The cheapest haul that each of the plan's trucks could make, in the trucks' order.
pub fn haul_by_each_truck(plan: Plan, stand: PlaceId, harvest: Harvest) -> List<Haul?> {
  claim result.size == plan.trucks.size
  claim every i, truck in plan.trucks { is_unbeaten_by(truck, plan, stand, harvest, result[i]) }
  claim every i, truck in plan.trucks {
    if result[i] is some(haul) {
      haul.truck == truck and is_legal_haul(plan, stand, harvest, haul)
    }
  }

  var atlas = Atlas(), found = List<Haul?>()
  for truck in plan.trucks { found.push(haul_by(truck, plan, stand, harvest, edit atlas)) }
  found
}

// The routes that have been worked out so far. Stands that share a season and a mill share them,
// unless an upgrade is finished between their years.
type Atlas = Map<Errand, Paths>

spec fn is_atlas_of(plan: Plan, atlas: Atlas) -> Bool {
  every job, found in atlas { are_best_routes(plan, job, found) }
}

// If two trucks cost the same, the earlier one is sent.
fn dispatch(plan: Plan, stand: PlaceId, harvest: Harvest, edit atlas: Atlas) -> Dispatch {
  proved require is_atlas_of(plan, atlas)
  claim is_atlas_of(plan, atlas)
  claim result.stand == stand and result.harvest == harvest and result.is_best(plan)

  var best: Haul? = none
  for at, truck in plan.trucks {
    invariant if best is some(haul) { is_legal_haul(plan, stand, harvest, haul) }

    // No truck that has been tried so far could do better.
    invariant every i in 0..at { is_unbeaten_by(plan.trucks[i], plan, stand, harvest, best) }

    haul = haul_by(truck, plan, stand, harvest, edit atlas) else continue
    if best is some(known) and known.cost <= haul.cost { continue }
    best = haul
  }

  Dispatch { stand, harvest, haul: best }
}

fn haul_by(truck: Truck, plan: Plan, stand: PlaceId, harvest: Harvest, edit atlas: Atlas) -> Haul? {
  proved require is_atlas_of(plan, atlas) and plan.trucks.has(truck)
  claim is_atlas_of(plan, atlas)
  claim if result is some(haul) {
    haul.truck == truck and is_legal_haul(plan, stand, harvest, haul)
  }

  claim is_unbeaten_by(truck, plan, stand, harvest, result)

  job = Errand { ..errand(truck, harvest), year: routes.last_change(plan, harvest.year) }
  if not atlas.has(job) { atlas[job] = routes.best_routes(plan, job) }
  proof routes.serve_both_years(plan, errand(truck, harvest), job.year, atlas[job])
  path = try atlas[job].get(stand)
  loads = truck.loads_for(harvest.tonnes)
  Haul { truck, route: path.legs, loads, cost: truck.haul_cost(harvest.tonnes, path.cost) }
}
