// The parts of the map whose upgrades can be chosen apart from each other.
import ../plan { Plan, UpgradeId }
import ../roads { Road }
import ../units { PlaceId }

// Some places that have no mill among them, and join the rest of the map only at `mouth`. Proposed
// roads count.
pub data Valley { mouth: PlaceId, places: Set<PlaceId> }

// Its roads include those that lead to its mouth.
pub fn Valley.has_road(self, road: Road) -> Bool { @places.has(road.from) or @places.has(road.to) }

pub fn Valley.upgrade_ids(self, plan: Plan) -> List<UpgradeId> {
  claim every id: UpgradeId {
    result.has(id) == (plan.proposes(id) and @has_road(plan.roads[id.road]))
  }

  claim result.all_distinct(id => id)

  plan.upgrade_ids().filter(id => @has_road(plan.roads[id.road]))
}

// It has no mill, and every road that leaves it goes to its mouth.
pub spec fn Valley.is_in(self, plan: Plan) -> Bool {
  has_no_mill = every id in @places { plan.places.get(id)?.kind != :mill }
  has_no_mill and every _, road in plan.roads {
    if @has_road(road) {
      (@places.has(road.from) or road.from == @mouth)
        and (@places.has(road.to) or road.to == @mouth)
    }
  }
}

// They're all valleys of the plan, and no two share a place or a road.
pub spec fn are_separate(found: [Valley], plan: Plan) -> Bool {
  every j, valley in found {
    valley.is_in(plan) and every i in 0..j {
      not found[i].places.has(valley.mouth)
        and every id in valley.places { not found[i].places.has(id) }
    }
  }
}

pub spec fn have_road(found: [Valley], road: Road) -> Bool {
  any valley in found { valley.has_road(road) }
}

// The valleys that have from 1 to `limit` upgrades, less those that overlap a larger one. One that
// has no upgrade of its own gives way to those inside it, which are quicker to search.
pub fn outermost(plan: Plan, limit: Int) -> List<Valley> {
  claim are_separate(result, plan)

  all = find_all(plan).sorted_by(one => -one.places.size)
  var kept = List<Valley>()
  for valley in all {
    if not kept.all(other => valley.is_apart_from(other)) { continue }
    ids = valley.upgrade_ids(plan)
    if ids.size <= limit and has_one_of_its_own(ids, all, plan) { kept.push(valley) }
  }

  kept
}

// Whether one of a valley's upgrades lies in no valley that has fewer.
fn has_one_of_its_own(ids: [UpgradeId], all: [Valley], plan: Plan) -> Bool {
  ids.any(id => {
    road = plan.roads[id.road]
    not all.any(other => other.has_road(road) and other.upgrade_ids(plan).size < ids.size)
  })
}

pub fn hold_every_upgrade(plan: Plan, limit: Int) -> Bool {
  small = outermost(plan, limit)
  plan.roads.all((_, road) => road.upgrades.is_empty() or small.any(one => one.has_road(road)))
}

// They share no place and no road.
pub fn Valley.is_apart_from(self, other: Valley) -> Bool {
  not other.places.has(@mouth) and @places.all(id => not other.places.has(id))
}

type Neighbors = Map<PlaceId, List<PlaceId>>

// Each of these is all in one piece. Pieces that only share a mouth don't affect each other.
pub fn find_all(plan: Plan) -> List<Valley> {
  claim every valley in result { valley.is_in(plan) }

  neighbors = Map.of(plan.places.keys(), id => (id, plan.neighbors(id)))
  var found = List<Valley>()
  for mouth, starts in neighbors {
    for start in starts {
      found.push(explore(plan, neighbors, mouth, start) else continue)
    }
  }

  found
}

// All that can be reached from `start` without passing `mouth`, unless that has a mill.
fn explore(plan: Plan, neighbors: Neighbors, mouth: PlaceId, start: PlaceId) -> Valley? {
  proved require every _, road in plan.roads {
    (if neighbors.has(road.from) { neighbors[road.from].has(road.to) })
      and (if neighbors.has(road.to) { neighbors[road.to].has(road.from) })
  }

  claim if result is some(valley) { valley.is_in(plan) }

  var places = Set.of([start]), waiting: List<PlaceId> = [start]
  while waiting.pop() is some(here) {
    invariant every id in places {
      waiting.has(id) or is_explored(id, plan, neighbors, mouth, places)
    }

    if plan.is_mill(here) { return none }
    for at, next in neighbors[here] {
      invariant every id in places {
        id == here or waiting.has(id) or is_explored(id, plan, neighbors, mouth, places)
      }

      invariant every i in 0..at {
        neighbors[here][i] == mouth or places.has(neighbors[here][i])
      }

      if next != mouth and places.add(next) { waiting.push(next) }
    }
  }

  Valley { mouth, places }
}

spec fn is_explored(
  id: PlaceId,
  plan: Plan,
  neighbors: Neighbors,
  mouth: PlaceId,
  places: Set<PlaceId>,
) -> Bool {
  not plan.is_mill(id)
    and neighbors.has(id)
    and every next in neighbors[id] { next == mouth or places.has(next) }
}
