// The edits that add things to the map or take them off it.
import widgets/toasts
import ../map/geometry { Point }
import ../map/layout { curve_in }
import ../rules/places { Harvest, Kind, Spot }
import ../rules/plan { Item, Plan }
import ../rules/splitting
import ../rules/units { PlaceId, RoadId }
import ./document
import ./viewing

pub table Tool | label: Str {
  select       | "Select"
  stand        | "Stand"
  junction     | "Junction"
  mill         | "Mill"
  road         | "Road"
}

pub var tool = Tool.select

var started_at: PlaceId? = none

// Where the road that's being drawn begins, unless that place has since been removed.
pub live road_start: PlaceId? = if @started_at is some(id) and document.plan.places.has(id) {
  id
} else {
  none
}

pub fn take_up(next: Tool) { (@tool, @started_at) = (next, none) }

// Uses the tool at a spot, where `item` is what's drawn there already.
pub fn use_tool(item: Item?, spot: Spot) {
  if item is some(pressed) and not document.plan.has(pressed) { return }
  match @tool {
    :select => viewing.select(item)
    :stand =>
      add_place(:stand(Harvest { tonnes: 5_000, season: viewing.season else :dry }), item, spot)
    :junction => add_place(:junction, item, spot)
    :mill => add_place(:mill, item, spot)
    :road => {
      place: PlaceId? = if item is some(:place(id)) { id } else { none }
      if @road_start is none { start_road(place) } else { end_road(place) }
    }
  }
}

// A new place is on whatever is nearer than this, in the map's units. It's a junction's radius, and
// a little wider than the verge that lights up under the pointer.
const reach = 16.0

// A new place becomes part of each road that it's on.
fn add_place(kind: Kind, under: Item?, spot: Spot) {
  if under is some(:place(_)) { return viewing.select(under) }
  if place_at(spot) is some(id) { return viewing.select(:place(id)) }
  document.change(it => {
    id = it.add_place(kind, spot)
    viewing.select(:place(id))
    var warnings = List<Text>()
    for road in roads_at(it, Point.at(spot)) {
      split_as_drawn(edit it, road, id) catch refusal {
        warnings.push(not_joined(it, road, id, refusal))
      }
    }

    if not warnings.is_empty() {
      toasts.show(warnings.join(" "), kind: :warning, duration: 15s)
    }
  })
}

// A key, unlike a pointer, doesn't say what's drawn at its spot.
fn place_at(spot: Spot) -> PlaceId? {
  document.plan.places.keys()
    .first_where(id => document.plan.places[id].spot.distance_to(spot) < reach)
}

// The nearest is first, so it's the one that's split if two can't both be.
fn roads_at(plan: Plan, point: Point) -> List<RoadId> {
  plan.roads.keys()
    .filter(id => curve_in(plan, id).distance_to(point) < reach)
    .sorted_by(id => curve_in(plan, id).distance_to(point))
}

// The bridge stays on the side of the cut where the planner saw it.
fn split_as_drawn(edit plan: Plan, id: RoadId, at: PlaceId) {
  is_past_bridge = curve_in(plan, id).has_bridge_before(Point.at(plan.places[at].spot))
  splitting.split(edit plan, id, at, if is_past_bridge { :from } else { :to })
}

fn not_joined(plan: Plan, road: RoadId, place: PlaceId, refusal: splitting.Refusal) -> Text {
  reason = match refusal {
    :too_short => "It's too short to divide."
    :joined_to(end) => "That would make two roads to {plan.places[end].name}."
  }

  "{plan.roads[road].name} isn't joined to {plan.places[place].name}. {reason}"
}

pub fn start_road(place: PlaceId?) { @started_at = place }

// With no place to end at, the road is dropped.
pub fn end_road(place: PlaceId?) {
  from = @road_start else return
  @started_at = none
  to = place else return
  length = document.plan.places[from].spot.kilometers_to(document.plan.places[to].spot)
  document.change(it => {
    id = it.join(from, to, length) catch refusal {
      if refusal is :already_joined {
        toasts.show("Those two are already joined. For a second way, go by a new junction.")
      }

      return
    }

    viewing.select(:road(id))
  })
}

pub fn delete_selected() {
  item = viewing.selected else return
  toasts.show(farewell(item))
  viewing.select(none)
  document.change(it => it.remove(item))
}

fn farewell(item: Item) -> Text {
  match item {
    :road(id) => "Deleted {document.plan.roads[id].name}."
    :place(id) => {
      roads = document.plan.neighbors(id).size
      with_roads = if roads == 0 { "" } else { " and {roads.with_noun("road", "roads")}" }
      "Deleted {document.plan.places[id].name}{with_roads}."
    }
  }
}
