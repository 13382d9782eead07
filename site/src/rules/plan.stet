// Everything that the planner has entered, and the edits that can be made to it.
import json { Json }
import ./money { Terms }
import ./places { Harvest, Kind, Place, Spot }
import ./roads { Road, Upgrade }
import ./trucks { Truck }
import ./units { Interest, Length, Name, PlaceId, Rate, RoadId, Year }

// `timber_value` is what's lost on each tonne that no truck can reach.
pub data Plan is Json {
  places: Map<PlaceId, Place>,
  roads: Map<RoadId, Road>,
  trucks: List<Truck>,
  timber_value: Rate,
  interest: Interest = 0,
}

// An upgrade's road, and its position in that road's list.
pub data UpgradeId { road: RoadId, position: Size }

pub type Item = place(PlaceId) | road(RoadId)

pub type JoinRefusal = same_place | unknown_place | already_joined

pub fn Plan.blank(take trucks: List<Truck>, timber_value: Rate, interest: Interest = 0) -> Plan {
  claim result.fits_together() == not (old trucks).is_empty()

  Plan { places: Map(), roads: Map(), trucks, timber_value, interest }
}

// Each road joins two different places that are on the map, no two roads join the same pair, a
// stand can be bound only for a mill, and there's a truck.
pub spec fn Plan.fits_together(self) -> Bool {
  ends_exist = every _, road in @roads {
    road.from != road.to and @places.has(road.from) and @places.has(road.to)
  }

  none_is_doubled = every id, road in @roads {
    every other_id, other in @roads { id == other_id or not other.joins(road.from, road.to) }
  }

  mills_exist = every _, place in @places {
    if place.kind is :stand(harvest) and harvest.mill is some(mill) {
      @places.get(mill)?.kind == :mill
    }
  }

  ends_exist and none_is_doubled and mills_exist and not @trucks.is_empty()
}

// The edits below keep a plan sound, but a file may not be.
pub fn Plan.is_sound(self) -> Bool {
  claim result == @fits_together()

  // A second road between two places is noticed whichever way it was drawn.
  prove every _, road in @roads {
    @road_between(road.from, road.to) == @road_between(road.to, road.from)
  }

  @roads.all(
    (id, road) => road.from != road.to
      and @places.has(road.from)
      and @places.has(road.to)
      and @road_between(road.from, road.to) == id
  )
    and @places.all((_, place) => if place.harvest()?.mill is some(mill) {
      @is_mill(mill)
    } else {
      true
    })
    and not @trucks.is_empty()
}

pub fn Plan.has(self, item: Item) -> Bool {
  match item {
    :place(id) => @places.has(id)
    :road(id) => @roads.has(id)
  }
}

pub fn Plan.is_mill(self, id: PlaceId) -> Bool {
  @places.get(id) is some(place) and place.kind is :mill
}

pub spec fn Plan.stands(self) -> [PlaceId] {
  @places.keys().filter(id => @places[id].kind is :stand(_))
}

pub fn Plan.road_between(self, a: PlaceId, b: PlaceId) -> RoadId? {
  claim result == @roads.keys().first_where(id => @roads[id].joins(a, b))

  for id, road in @roads {
    if road.joins(a, b) { return id }
  }

  none
}

pub fn Plan.neighbors(self, id: PlaceId) -> List<PlaceId> {
  claim every _, road in @roads {
    (if road.from == id { result.has(road.to) }) and (if road.to == id { result.has(road.from) })
  }

  var found = List<PlaceId>()
  for _, road in @roads {
    if road.from == id { found.push(road.to) }
    if road.to == id { found.push(road.from) }
  }

  found
}

pub fn Plan.add_place(edit self, kind: Kind, spot: Spot) -> PlaceId {
  spec is_bound_well = if kind is :stand(harvest) and harvest.mill is some(mill) {
    old @is_mill(mill)
  }

  claim if old @fits_together() and is_bound_well { @fits_together() }
  claim not (old @places).has(result) and @places.get(result)?.kind == kind
  claim every id: PlaceId { id == result or @places.get(id) == (old @places).get(id) }
  claim identical(self, Plan { ..old self, places: @places })

  id = PlaceId(first_free(n => @places.has(PlaceId(n))))
  name = numbered(kind.label(), @places.values().map(place => Text(place.name)))
  @places[id] = Place { name, spot, kind }
  id
}

pub fn Plan.remove(edit self, item: Item) {
  claim if old @fits_together() { @fits_together() }

  // Nothing goes but the item, and the roads that end at it.
  claim identical(self, Plan { ..old self, places: @places, roads: @roads })
  claim every id: PlaceId {
    @places.has(id) == ((old @places).has(id) and item != :place(id))
  }

  // The other places are as they were, except that none is bound for a mill that has gone.
  claim every id, place in @places {
    was = (old @places)[id]
    place == if item is :place(gone) { unbound(was, gone) } else { was }
  }

  claim every id, _ in @roads { (old @roads).has(id) }
  claim every id, road in old @roads {
    is_gone = item == :road(id) or item == :place(road.from) or item == :place(road.to)
    if is_gone { not @roads.has(id) } else { @roads.get(id) == road }
  }

  match item {
    :place(id) => @remove_place(id)
    :road(id) => @roads.retain((other, _) => other != id)
  }
}

// Its roads go too, and a stand that was bound for it may go to any mill.
fn Plan.remove_place(edit self, id: PlaceId) {
  claim every other: PlaceId {
    was = (old @places).get(other)
    if other != id and was is some(place) {
      @places.get(other) == unbound(place, id)
    } else {
      not @places.has(other)
    }
  }

  claim every other: RoadId {
    was = (old @roads).get(other)
    if was is some(road) and road.from != id and road.to != id {
      @roads.get(other) == road
    } else {
      not @roads.has(other)
    }
  }

  @places.retain((other, _) => other != id)
  @roads.retain((_, road) => road.from != id and road.to != id)
  for _, edit place in @places {
    if edit place.kind is :stand(harvest) and harvest.mill == id { harvest.mill = none }
  }
}

spec fn unbound(place: Place, mill: PlaceId) -> Place {
  if place.kind is :stand(harvest) and harvest.mill == mill {
    Place { ..place, kind: :stand(Harvest { ..harvest, mill: none }) }
  } else {
    place
  }
}

// Adds a gravel road. Two places have one road between them at most, since a second would be drawn
// on top of the first.
pub fn Plan.join(edit self, from: PlaceId, to: PlaceId, length: Length) -> RoadId {
  spec are_apart = every _, road in old @roads { not road.joins(from, to) }
  claim succeeds == (from != to and @places.has(from) and @places.has(to) and are_apart)
  claim if old @fits_together() { @fits_together() }
  claim if fails { identical(self, old self) }
  claim if succeeds {
    not (old @roads).has(result)
      and @roads.get(result) is some(road)
      and road == Road { name: road.name, from, to, length, surface: :gravel }
      and @roads.size == (old @roads).size + 1
      and every id: RoadId { id == result or @roads.get(id) == (old @roads).get(id) }
  }

  claim identical(self, Plan { ..old self, roads: @roads })

  if from == to { fail JoinRefusal.same_place }
  if not (@places.has(from) and @places.has(to)) { fail JoinRefusal.unknown_place }
  if @road_between(from, to) is not none { fail JoinRefusal.already_joined }

  id = RoadId(first_free(n => @roads.has(RoadId(n))))
  name = numbered("Road", @roads.values().map(road => Text(road.name)))
  @roads[id] = Road { name, from, to, length, surface: :gravel }
  id
}

pub fn Plan.copy_truck(edit self, position: Size) {
  claim identical(self, Plan { ..old self, trucks: @trucks })

  name = numbered("Truck", @trucks.map(truck => Text(truck.name)))
  @trucks.push(Truck { ..@trucks[position], name })
}

pub spec fn Plan.proposes(self, id: UpgradeId) -> Bool {
  @roads.get(id.road) is some(road) and id.position < road.upgrades.size
}

pub spec fn Plan.is_on(self, id: UpgradeId) -> Bool {
  @proposes(id) and @roads[id.road].upgrades[id.position].is_on
}

// The two plans differ at most in how their switches are set.
pub spec fn Plan.is_like(self, other: Plan) -> Bool {
  identical(self, Plan { ..other, roads: @roads })
    and @roads.keys() == other.roads.keys()
    and every id: RoadId {
      @roads.has(id) == other.roads.has(id)
        and if @roads.has(id) { @roads[id].is_like(other.roads[id]) }
    }
}

pub fn Plan.upgrade_ids(self) -> List<UpgradeId> {
  claim every id: UpgradeId { result.has(id) == @proposes(id) }
  claim result.all_distinct(id => id)

  var ids = List<UpgradeId>()
  for id, road in @roads {
    invariant every one: UpgradeId { ids.has(one) == (@proposes(one) and not _rest.has(one.road)) }

    spec earlier = ids
    for position in 0..road.upgrades.size {
      invariant every one: UpgradeId {
        ids.has(one) == (earlier.has(one) or (one.road == id and one.position < position))
      }

      ids.push(UpgradeId { road: id, position })
    }
  }

  ids
}

pub fn Plan.upgrade(self, id: UpgradeId) -> edit Upgrade { @roads[id.road].upgrades[id.position] }

pub fn Plan.terms(self) -> Terms {
  claim never panics
  claim result.rate == @interest

  // Every stand counts, whether it's hauled or stranded.
  claim every _, place in @places {
    if place.kind is :stand(harvest) { harvest.year <= result.last_harvest }
  }

  claim result.last_harvest == 0 or any _, place in @places {
    place.kind is :stand(harvest) and harvest.year == result.last_harvest
  }

  var last_harvest = 0
  for _, place in @places {
    if place.kind is :stand(harvest) { last_harvest = max(last_harvest, harvest.year) }
  }

  Terms { rate: @interest, last_harvest }
}

// The last year that any stand or upgrade names, whether or not that's switched on.
pub fn Plan.latest_year(self) -> Year {
  last_upgrade = @upgrade_ids().map(id => @upgrade(id).year).max() else 1
  max(last_upgrade, @terms().last_harvest)
}

pub spec fn Plan.cost_of_chosen(self) -> Int {
  @roads.values().sum(road => @terms().worth_of_chosen(road))
}

pub spec fn Plan.cost_of_flipping(self, id: UpgradeId) -> Int {
  if not @proposes(id) { return 0 }
  cost = @terms().worth(@roads[id.road].upgrades[id.position])
  if @is_on(id) { -cost } else { cost }
}

pub fn Plan.toggle(edit self, id: UpgradeId) {
  claim @is_like(old self)
  claim @cost_of_chosen() == (old self).cost_of_chosen() + (old self).cost_of_flipping(id)
  claim every other: UpgradeId { @is_on(other) == ((old self).is_on(other) != (other == id)) }
  claim if old @fits_together() { @fits_together() }

  edit upgrade = @upgrade(id)
  upgrade.is_on = not upgrade.is_on
}

pub fn Plan.toggled(self, id: UpgradeId) -> Plan {
  claim result.is_like(self)
  claim every other: UpgradeId { result.is_on(other) == (@is_on(other) != (other == id)) }
  claim result.cost_of_chosen() == @cost_of_chosen() + @cost_of_flipping(id)

  var changed = copy self
  changed.toggle(id)
  changed
}

pub fn Plan.switched_on(self) -> List<UpgradeId> {
  claim every id: UpgradeId { result.has(id) == @is_on(id) }

  @upgrade_ids().filter(id => @upgrade(id).is_on)
}

// The same plan with just these upgrades switched on.
pub fn Plan.with_only(self, chosen: [UpgradeId]) -> Plan {
  claim result.is_like(self)
  claim every id: UpgradeId { result.is_on(id) == (@proposes(id) and chosen.has(id)) }
  claim if @fits_together() { result.fits_together() }

  var changed = copy self
  ids = @upgrade_ids()
  for at, id in ids {
    invariant changed.is_like(self)
    invariant every i in 0..at { changed.is_on(ids[i]) == chosen.has(ids[i]) }

    changed.upgrade(id).is_on = chosen.has(id)
  }

  changed
}

// The same plan with all its names alike, and all its places on one spot. No cost depends on those.
pub fn Plan.bare(self) -> Plan {
  claim result.has_the_figures_of(self)

  var bare = copy self
  for _, edit place in bare.places { (place.name, place.spot) = (no_name, Spot { x: 0, y: 0 }) }
  for _, edit road in bare.roads { road.name = no_name }
  for edit truck in bare.trucks { truck.name = no_name }
  bare
}

const no_name: Name = "-"

// The two plans differ at most in their names, and in where their places are drawn.
pub spec fn Plan.has_the_figures_of(self, other: Plan) -> Bool {
  identical(self, Plan { ..other, places: @places, roads: @roads, trucks: @trucks })
    and @places.keys() == other.places.keys()
    and @roads.keys() == other.roads.keys()
    and @trucks.size == other.trucks.size
    and (every id: PlaceId { @places.get(id)?.kind == other.places.get(id)?.kind })
    and (every id, road in @roads {
      other.roads.has(id) and road == Road { ..other.roads[id], name: road.name }
    })
    and every i, truck in @trucks { truck == Truck { ..other.trucks[i], name: truck.name } }
}

// Two ways of reaching the same switches give the same plan, and so the same costs.
pub proof fn switches_settle_the_plan(plan: Plan, a: Plan, b: Plan) {
  require a.is_like(plan) and b.is_like(plan)
  require every id: UpgradeId { a.is_on(id) == b.is_on(id) }
  claim identical(a, b)

  proof maps_go_by_entries()
  prove every id, road in a.roads { road == b.roads[id] } by {
    switches_settle_a_road(plan, a, b, id)
  }
}

pub proof fn switches_settle_a_road(plan: Plan, a: Plan, b: Plan, id: RoadId) {
  require plan.roads.has(id) and a.roads.has(id) and b.roads.has(id)
  require a.roads[id].is_like(plan.roads[id]) and b.roads[id].is_like(plan.roads[id])
  require every one: UpgradeId {
    if one.road == id { a.is_on(one) == b.is_on(one) }
  }

  claim a.roads.get(id) == b.roads.get(id)

  prove every position, upgrade in a.roads[id].upgrades {
    upgrade == b.roads[id].upgrades[position]
  } by {
    prove a.is_on(UpgradeId { road: id, position }) == b.is_on(UpgradeId { road: id, position })
  }
}

// Returns a name such as "Stand 3" that isn't among `taken`.
fn numbered(word: Str, taken: [Text]) -> Name {
  "{word} {first_free(n => taken.has("{word} {n}"))}"
}

fn first_free(is_taken: fn(Int) -> Bool) -> Int {
  var number = 1
  while is_taken(number) { number += 1 }
  number
}
