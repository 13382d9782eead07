// Why a truck can't get a stand's logs to a mill.
import ./paths { Leg }
import ./plan { Plan }
import ./roads { Road }
import ./routes { Errand, takes_the_logs }
import ./units { Name, PlaceId, Weight }

pub type Obstacle =
  | no_mill
  | no_road
  | unbuilt(road: Name)
  | closed(road: Name)
  | weak_bridge(road: Name, limit: Weight)

// What blocks the way that has the fewest obstacles. It's empty if the truck can get through.
pub fn in_the_way(plan: Plan, errand: Errand, stand: PlaceId) -> List<Obstacle> {
  mills = plan.places.keys().filter(id => takes_the_logs(plan, errand, id))
  if mills.is_empty() { return [:no_mill] }

  var legs = List<Leg>()
  for id, road in plan.roads {
    cost = on_road(road, errand).size
    legs.push(Leg { road: id, from: road.from, to: road.to, cost })
    legs.push(Leg { road: id, from: road.to, to: road.from, cost })
  }

  found = paths.cheapest_paths(legs, mills)
  way = found.get(stand) else return [:no_road]
  way.legs.flat_map(leg => on_road(plan.roads[leg.road], errand))
}

fn on_road(road: Road, errand: Errand) -> List<Obstacle> {
  var found = List<Obstacle>()
  if not road.is_built(errand.year) { found.push(:unbuilt(road.name)) }
  if road.is_closed_in(errand.season, errand.year) { found.push(:closed(road.name)) }
  if road.is_too_weak_for(errand.truck.loaded_weight(), errand.year)
      and road.planned_limit(errand.year) is some(limit) {
    found.push(:weak_bridge(road.name, limit))
  }

  found
}
