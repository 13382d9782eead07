// The cheapest way from every place to one of several ends. This file knows nothing of trucks or
// bridges. It's only given the legs that may be driven.
import ./units { PlaceId, RoadId }

// One road, driven in one direction.
pub data Leg { road: RoadId, from: PlaceId, to: PlaceId, cost: Size }

pub data Path { legs: List<Leg>, cost: Int }

// The path from each place that has one.
pub type Paths = Map<PlaceId, Path>

pub spec fn total_cost(route: [Leg]) -> Int { route.sum(leg => leg.cost) }

// Each leg begins where the one before it ended.
pub spec fn is_unbroken(start: PlaceId, route: [Leg]) -> Bool {
  (route.is_empty() or route[0].from == start)
    and every i in 1..route.size { route[i].from == route[i - 1].to }
}

// It never comes back to a place that it has left.
pub spec fn has_no_loop(route: [Leg]) -> Bool {
  every j in 0..route.size {
    every i in 0..=j { route[i].from != route[j].to }
  }
}

pub spec fn end_of(start: PlaceId, route: [Leg]) -> PlaceId {
  if route.is_empty() { start } else { route[route.size - 1].to }
}

pub spec fn is_route(legs: [Leg], ends: [PlaceId], start: PlaceId, route: [Leg]) -> Bool {
  is_unbroken(start, route)
    and ends.has(end_of(start, route))
    and every leg in route { legs.has(leg) }
}

pub spec fn are_routes(legs: [Leg], ends: [PlaceId], paths: Paths) -> Bool {
  every start, path in paths {
    is_route(legs, ends, start, path.legs) and path.cost == total_cost(path.legs)
  }
}

// Taking this leg first would make no path cheaper.
pub spec fn is_no_shortcut(leg: Leg, paths: Paths) -> Bool {
  if paths.has(leg.to) {
    paths.has(leg.from) and paths[leg.from].cost <= leg.cost + paths[leg.to].cost
  }
}

pub spec fn ends_are_free(ends: [PlaceId], paths: Paths) -> Bool {
  every end in ends { paths.has(end) and paths[end].cost <= 0 }
}

// `none_is_cheaper` shows that this earns its name.
pub spec fn are_cheapest(legs: [Leg], ends: [PlaceId], paths: Paths) -> Bool {
  are_routes(legs, ends, paths)
    and ends_are_free(ends, paths)
    and every leg in legs { is_no_shortcut(leg, paths) }
}

// No place along a path costs more than its start, so going back to one is never a shortcut.
spec fn lead_downhill(paths: Paths) -> Bool {
  every _, path in paths {
    has_no_loop(path.legs)
      and every leg in path.legs { paths.has(leg.to) and paths[leg.to].cost <= path.cost }
  }
}

spec fn unreached(legs: [Leg], paths: Paths) -> Int { legs.count(leg => not paths.has(leg.from)) }
spec fn sum_of_costs(paths: Paths) -> Int { paths.values().sum(path => path.cost) }

// Another place has a path, or else one is cheaper. That can't go on forever.
spec fn improves_on(before: Paths, after: Paths, legs: [Leg]) -> Bool {
  unreached(legs, after) < unreached(legs, before)
    or (unreached(legs, after) == unreached(legs, before)
      and sum_of_costs(after) < sum_of_costs(before))
}

// This is Bellman and Ford's algorithm, which works outward from the ends until no leg helps.
pub fn cheapest_paths(legs: [Leg], ends: [PlaceId]) -> Paths {
  claim terminates
  claim are_cheapest(legs, ends, result)
  claim every _, path in result { has_no_loop(path.legs) }

  var paths = Paths()
  for at, end in ends {
    invariant are_routes(legs, ends, paths) and ends_are_free(ends[..at], paths)
    invariant every _, path in paths { path.legs.is_empty() }

    paths[end] = Path { legs: [], cost: 0 }
  }

  loop {
    decreases (unreached(legs, paths), sum_of_costs(paths))

    spec before = paths
    var is_settled = true
    for at, leg in legs {
      invariant are_routes(legs, ends, paths) and ends_are_free(ends, paths)
      invariant lead_downhill(paths)
      invariant if is_settled { identical(paths, before) } else { improves_on(before, paths, legs) }
      invariant if is_settled {
        every i in 0..at { is_no_shortcut(legs[i], paths) }
      }

      if take_shortcut(edit paths, leg) { is_settled = false }
    }

    if is_settled { return paths }
  }
}

// Sends a place's path along this leg if that's cheaper, and returns whether it was.
fn take_shortcut(edit paths: Paths, leg: Leg) -> Bool {
  claim if lead_downhill(old paths) { lead_downhill(paths) }

  onward = paths.get(leg.to) else return false
  cost = leg.cost + onward.cost
  if paths.get(leg.from) is some(known) and known.cost <= cost { return false }
  paths[leg.from] = Path { legs: [leg] + onward.legs, cost }
  true
}

// Wherever a route exists, a path was found that costs no more.
pub proof fn none_is_cheaper(
  legs: [Leg],
  ends: [PlaceId],
  paths: Paths,
  start: PlaceId,
  route: [Leg],
) {
  require are_cheapest(legs, ends, paths) and is_route(legs, ends, start, route)
  claim paths.has(start) and paths[start].cost <= total_cost(route)

  if route.size > 0 { none_is_cheaper(legs, ends, paths, route[0].to, route[1..]) }
}
