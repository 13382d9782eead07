// Why a truck can't get a stand's logs to a mill.
import ./paths { Leg }
import ./plan { Plan }
import ./roads { Road, Upgrade, Work }
import ./routes { Errand, best_routes, takes_the_logs }
import ./units { Name, PlaceId, Weight, Year, final_year }

pub type Obstacle =
  | no_mill
  | no_road
  | unbuilt(road: Name)
  | closed(road: Name)
  | weak_bridge(road: Name, limit: Weight)
  | not_ready(road: Name, work: Work, year: Year)

// What blocks the way that is least hindered. It's empty if the truck can get through.
pub fn in_the_way(plan: Plan, errand: Errand, stand: PlaceId) -> List<Obstacle> {
  mills = plan.places.keys().filter(id => takes_the_logs(plan, errand, id))
  if mills.is_empty() { return [:no_mill] }

  var legs = List<Leg>()
  for id, road in plan.roads {
    cost = on_road(road, errand).sum(one => hindrance(one, plan))
    legs.push(Leg { road: id, from: road.from, to: road.to, cost })
    legs.push(Leg { road: id, from: road.to, to: road.from, cost })
  }

  found = paths.cheapest_paths(legs, mills)
  way = found.get(stand) else return [:no_road]
  way.legs.flat_map(leg => on_road(plan.roads[leg.road], errand))
}

// For a truck that does get through, this is what it would have to wait for to take a cheaper way.
pub fn on_a_cheaper_way(plan: Plan, errand: Errand, stand: PlaceId) -> List<Obstacle> {
  (now, later) =
    (best_routes(plan, errand), best_routes(plan, Errand { ..errand, year: final_year }))
  if not now.has(stand) or later[stand].cost >= now[stand].cost { return [] }
  later[stand].legs.flat_map(leg => on_road(plan.roads[leg.road], errand))
}

// A way that will open is better than any that won't, and the sooner the better.
fn hindrance(obstacle: Obstacle, plan: Plan) -> Size {
  if obstacle is :not_ready(_, _, year) { year } else { 3 * final_year * plan.roads.size }
}

fn on_road(road: Road, errand: Errand) -> List<Obstacle> {
  weight = errand.truck.loaded_weight()
  var found = List<Obstacle>()
  if not road.is_built(errand.year) {
    found.push(
      awaited(road, one => one.work is :build and road.is_built(one.year)) else :unbuilt(road.name)
    )
  }

  if road.is_closed_in(errand.season, errand.year) {
    found.push(
      awaited(road, one => one.work is :resurface(:gravel | :sealed)) else :closed(road.name)
    )
  }

  if road.is_too_weak_for(weight, errand.year) and road.planned_limit(errand.year) is some(limit) {
    stronger = awaited(road, one => one.work is :strengthen(new) and new >= weight)
    found.push(stronger else :weak_bridge(road.name, limit))
  }

  found
}

// The first upgrade that's on, and that will clear an obstacle.
fn awaited(road: Road, clears: fn(Upgrade) -> Bool) -> Obstacle? {
  first = try road.upgrades.filter(one => one.is_on and clears(one)).min_by(one => one.year)
  :not_ready(road.name, first.work, first.year)
}
