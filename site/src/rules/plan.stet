// Everything that the planner has entered, and the edits that can be made to it.
import json { Json }
import ./places { Kind, Place, Spot }
import ./roads { Road, Upgrade }
import ./trucks { Truck }
import ./units { Length, Name, PlaceId, Rate, RoadId }

// `timber_value` is what's lost on each tonne that no truck can reach.
pub data Plan is Json {
  places: Map<PlaceId, Place>,
  roads: Map<RoadId, Road>,
  trucks: List<Truck>,
  timber_value: Rate,
}

// An upgrade's road, and its position in that road's list.
pub data UpgradeId { road: RoadId, position: Size }

pub type Item = place(PlaceId) | road(RoadId)

pub type JoinRefusal = same_place | unknown_place | already_joined

pub fn Plan.blank(take trucks: List<Truck>, timber_value: Rate) -> Plan {
  Plan { places: Map(), roads: Map(), trucks, timber_value }
}

// Whether the plan's parts fit together. The edits below keep that true, but a file may not.
pub fn Plan.is_sound(self) -> Bool {
  @roads.all(
    (id, road) => road.from != road.to
      and @places.has(road.from)
      and @places.has(road.to)
      and @road_between(road.from, road.to) == id
  )
    and @places.all((_, place) => if place.harvest()?.mill is some(mill) {
      @is_mill(mill)
    } else {
      true
    })
}

pub fn Plan.has(self, item: Item) -> Bool {
  match item {
    :place(id) => @places.has(id)
    :road(id) => @roads.has(id)
  }
}

pub fn Plan.is_mill(self, id: PlaceId) -> Bool {
  @places.get(id) is some(place) and place.kind is :mill
}

pub fn Plan.road_between(self, a: PlaceId, b: PlaceId) -> RoadId? {
  for id, road in @roads {
    if road.joins(a, b) { return id }
  }

  none
}

pub fn Plan.neighbors(self, id: PlaceId) -> List<PlaceId> {
  var found = List<PlaceId>()
  for _, road in @roads {
    if road.from == id { found.push(road.to) }
    if road.to == id { found.push(road.from) }
  }

  found
}

pub fn Plan.add_place(edit self, kind: Kind, spot: Spot) -> PlaceId {
  id = PlaceId(first_free(n => @places.has(PlaceId(n))))
  name = numbered(kind.label(), @places.values().map(place => Text(place.name)))
  @places[id] = Place { name, spot, kind }
  id
}

pub fn Plan.remove(edit self, item: Item) {
  match item {
    :place(id) => @remove_place(id)
    :road(id) => @roads.retain((other, _) => other != id)
  }
}

// Its roads go too, and a stand that was bound for it may go to any mill.
fn Plan.remove_place(edit self, id: PlaceId) {
  @places.retain((other, _) => other != id)
  @roads.retain((_, road) => road.from != id and road.to != id)
  for _, edit place in @places {
    if edit place.kind is :stand(harvest) and harvest.mill == id { harvest.mill = none }
  }
}

// Adds a gravel road. Two places have one road between them at most, since a second would be drawn
// on top of the first.
pub fn Plan.join(edit self, from: PlaceId, to: PlaceId, length: Length) -> RoadId {
  if from == to { fail JoinRefusal.same_place }
  if not (@places.has(from) and @places.has(to)) { fail JoinRefusal.unknown_place }
  if @road_between(from, to) is not none { fail JoinRefusal.already_joined }

  id = RoadId(first_free(n => @roads.has(RoadId(n))))
  name = numbered("Road", @roads.values().map(road => Text(road.name)))
  @roads[id] = Road { name, from, to, length, surface: :gravel }
  id
}

pub fn Plan.copy_truck(edit self, position: Size) {
  name = numbered("Truck", @trucks.map(truck => Text(truck.name)))
  @trucks.push(Truck { ..@trucks[position], name })
}

pub fn Plan.upgrade_ids(self) -> List<UpgradeId> {
  var ids = List<UpgradeId>()
  for id, road in @roads {
    for position in 0..road.upgrades.size { ids.push(UpgradeId { road: id, position }) }
  }

  ids
}

pub fn Plan.upgrade(self, id: UpgradeId) -> edit Upgrade { @roads[id.road].upgrades[id.position] }

pub fn Plan.toggle(edit self, id: UpgradeId) {
  edit upgrade = @upgrade(id)
  upgrade.is_on = not upgrade.is_on
}

pub fn Plan.switched_on(self) -> List<UpgradeId> { @upgrade_ids().filter(id => @upgrade(id).is_on) }

// The same plan with just these upgrades switched on.
pub fn Plan.with_only(self, chosen: [UpgradeId]) -> Plan {
  var changed = copy self
  for id in @upgrade_ids() { changed.upgrade(id).is_on = chosen.has(id) }
  changed
}

// Returns a name such as "Stand 3" that isn't among `taken`.
fn numbered(word: Str, taken: [Text]) -> Name {
  "{word} {first_free(n => taken.has("{word} {n}"))}"
}

fn first_free(is_taken: fn(Int) -> Bool) -> Int {
  var number = 1
  while is_taken(number) { number += 1 }
  number
}
