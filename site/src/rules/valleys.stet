// The parts of the map whose upgrades can be chosen apart from each other.
import ./plan { Plan, UpgradeId }
import ./roads { Road }
import ./units { PlaceId }

// Some places that have no mill among them, and join the rest of the map only at `mouth`. Proposed
// roads count.
pub data Valley { mouth: PlaceId, places: Set<PlaceId> }

// Its roads include those that lead to its mouth.
pub fn Valley.has_road(self, road: Road) -> Bool { @places.has(road.from) or @places.has(road.to) }

pub fn Valley.upgrade_ids(self, plan: Plan) -> List<UpgradeId> {
  claim every id: UpgradeId {
    result.has(id) == (plan.proposes(id) and @has_road(plan.roads[id.road]))
  }

  plan.upgrade_ids().filter(id => @has_road(plan.roads[id.road]))
}

// The valleys that have from 1 to `limit` upgrades, less those that overlap a larger one.
pub fn outermost(plan: Plan, limit: Int) -> List<Valley> {
  var kept = List<Valley>()
  for valley in find_all(plan).sorted_by(one => -one.places.size) {
    if not kept.all(other => valley.is_apart_from(other)) { continue }
    if 1 <= valley.upgrade_ids(plan).size <= limit { kept.push(valley) }
  }

  kept
}

pub fn hold_every_upgrade(plan: Plan, limit: Int) -> Bool {
  small = outermost(plan, limit)
  plan.roads.all((_, road) => road.upgrades.is_empty() or small.any(one => one.has_road(road)))
}

// They share no place and no road.
fn Valley.is_apart_from(self, other: Valley) -> Bool {
  not other.places.has(@mouth) and @places.all(id => not other.places.has(id))
}

// Each of these is all in one piece. Pieces that only share a mouth don't affect each other.
fn find_all(plan: Plan) -> List<Valley> {
  neighbors = Map.of(plan.places.keys(), id => (id, plan.neighbors(id)))
  var found = List<Valley>()
  for mouth, starts in neighbors {
    for start in starts {
      found.push(explore(plan, neighbors, mouth, start) else continue)
    }
  }

  found
}

// All that can be reached from `start` without passing `mouth`, unless that has a mill.
fn explore(
  plan: Plan,
  neighbors: Map<PlaceId, List<PlaceId>>,
  mouth: PlaceId,
  start: PlaceId,
) -> Valley? {
  var places = Set.of([start]), waiting: List<PlaceId> = [start]
  while waiting.pop() is some(here) {
    if plan.is_mill(here) { return none }
    for next in neighbors[here] {
      if next != mouth and places.add(next) { waiting.push(next) }
    }
  }

  Valley { mouth, places }
}
