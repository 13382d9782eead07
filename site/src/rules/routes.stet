// The routes that one truck may take in one season of one year.
import ./paths { Leg, Paths, end_of, has_no_loop, is_unbroken, total_cost }
import ./plan { Plan }
import ./roads { Season }
import ./trucks { Truck }
import ./units { PlaceId, Year }

// All that decides a route, apart from where it starts. With no `mill`, any will do.
pub data Errand { truck: Truck, season: Season, mill: PlaceId?, year: Year }

// The leg follows a road of the plan that's safe for the loaded truck, and is priced as that road.
pub spec fn is_legal_leg(plan: Plan, errand: Errand, leg: Leg) -> Bool {
  road = plan.roads.get(leg.road) else return false
  road.joins(leg.from, leg.to)
    and road.is_safe(errand.truck.tare + errand.truck.payload, errand.season, errand.year)
    and leg.cost == errand.truck.round_trip(road.length, road.planned_surface(errand.year))
}

pub fn takes_the_logs(plan: Plan, errand: Errand, place: PlaceId) -> Bool {
  claim result == (plan.places.get(place)?.kind == :mill and (errand.mill else place) == place)

  plan.is_mill(place) and (errand.mill is none or errand.mill == place)
}

pub spec fn is_legal_route(plan: Plan, errand: Errand, start: PlaceId, route: [Leg]) -> Bool {
  is_unbroken(start, route)
    and takes_the_logs(plan, errand, end_of(start, route))
    and every leg in route { is_legal_leg(plan, errand, leg) }
}

// Every path is a legal route, and wherever there's a legal route, there's a path that's as cheap.
pub spec fn are_best_routes(plan: Plan, errand: Errand, found: Paths) -> Bool {
  are_legal = every start, path in found {
    is_legal_route(plan, errand, start, path.legs)
      and has_no_loop(path.legs)
      and path.cost == total_cost(path.legs)
  }

  are_legal and every start: PlaceId {
    every route: List<Leg> {
      if is_legal_route(plan, errand, start, route) {
        found.has(start) and found[start].cost <= total_cost(route)
      }
    }
  }
}

pub fn best_routes(plan: Plan, errand: Errand) -> Paths {
  claim are_best_routes(plan, errand, result)

  legs = legal_legs(plan, errand)
  mills = plan.places.keys().filter(id => takes_the_logs(plan, errand, id))
  found = paths.cheapest_paths(legs, mills)
  prove every start: PlaceId {
    every route: List<Leg> {
      if is_legal_route(plan, errand, start, route) {
        found.has(start) and found[start].cost <= total_cost(route)
      }
    }
  } by {
    paths.none_is_cheaper(legs, mills, found, start, route)
  }

  found
}

// The latest year, up to this one, in which an upgrade changes the roads. With none, it's year 1.
pub fn last_change(plan: Plan, year: Year) -> Year {
  claim have_the_same_roads(plan, result, year)

  var latest: Year = 1
  if year == 1 { return latest }
  for _, road in plan.roads {
    spec before = latest
    for at, upgrade in road.upgrades {
      invariant before <= latest <= year
      invariant every i in 0..at {
        road.upgrades[i].is_done_by(latest) == road.upgrades[i].is_done_by(year)
      }

      if upgrade.is_done_by(year) { latest = max(latest, upgrade.year) }
    }
  }

  latest
}

pub spec fn have_the_same_roads(plan: Plan, a: Year, b: Year) -> Bool {
  every _, road in plan.roads {
    every upgrade in road.upgrades { upgrade.is_done_by(a) == upgrade.is_done_by(b) }
  }
}

// So the routes that were found for one of those years will do for the other.
pub proof fn serve_both_years(plan: Plan, errand: Errand, year: Year, found: Paths) {
  require have_the_same_roads(plan, year, errand.year)
  require are_best_routes(plan, Errand { ..errand, year }, found)
  claim are_best_routes(plan, errand, found)

  prove every leg: Leg {
    is_legal_leg(plan, errand, leg) == is_legal_leg(plan, Errand { ..errand, year }, leg)
  }
}

fn legal_legs(plan: Plan, errand: Errand) -> List<Leg> {
  claim every leg in result { is_legal_leg(plan, errand, leg) }
  claim every leg: Leg {
    if is_legal_leg(plan, errand, leg) { result.has(leg) }
  }

  var legs = List<Leg>()
  for id, road in plan.roads {
    invariant every leg: Leg {
      if is_legal_leg(plan, errand, leg) and not _rest.has(leg.road) { legs.has(leg) }
    }

    if not road.admits(errand.truck.loaded_weight(), errand.season, errand.year) { continue }
    cost = errand.truck.round_trip(road.length, road.planned_surface(errand.year))
    legs.push(Leg { road: id, from: road.from, to: road.to, cost })
    legs.push(Leg { road: id, from: road.to, to: road.from, cost })
  }

  legs
}
