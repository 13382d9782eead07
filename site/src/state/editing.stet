// The edits that add things to the map or take them off it.
import widgets/toasts
import ../map/geometry { Curve, Point }
import ../rules/places { Harvest, Kind, Spot }
import ../rules/plan { Item, Plan }
import ../rules/splitting
import ../rules/units { PlaceId, RoadId }
import ./document
import ./viewing

pub table Tool | label: Str {
  select       | "Select"
  stand        | "Stand"
  junction     | "Junction"
  mill         | "Mill"
  road         | "Road"
}

pub var tool = Tool.select

var started_at: PlaceId? = none

// Where the road that's being drawn begins, unless that place has since been removed.
pub live road_start: PlaceId? = if @started_at is some(id) and document.plan.places.has(id) {
  id
} else {
  none
}

pub fn take_up(next: Tool) { (@tool, @started_at) = (next, none) }

// Uses the tool at a spot, where `item` is what's drawn there already.
pub fn use_tool(item: Item?, spot: Spot) {
  if item is some(pressed) and not document.plan.has(pressed) { return }
  match @tool {
    :select => viewing.select(item)
    :stand =>
      add_place(:stand(Harvest { tonnes: 5_000, season: viewing.season else :dry }), item, spot)
    :junction => add_place(:junction, item, spot)
    :mill => add_place(:mill, item, spot)
    :road => {
      place: PlaceId? = if item is some(:place(id)) { id } else { none }
      if @road_start is none { start_road(place) } else { end_road(place) }
    }
  }
}

// A place that's put on a road becomes part of it.
fn add_place(kind: Kind, under: Item?, spot: Spot) {
  if under is some(:place(_)) { return viewing.select(under) }
  if place_at(spot) is some(id) { return viewing.select(:place(id)) }
  document.change(it => {
    id = it.add_place(kind, spot)
    viewing.select(:place(id))
    if under is some(:road(road)) and not split_as_drawn(edit it, road, id) {
      toasts.show("That road is too short to divide, so the new place isn't joined to it.")
    }
  })
}

// A key, unlike a pointer, doesn't say what's drawn at its spot. The reach is a junction's radius.
fn place_at(spot: Spot) -> PlaceId? {
  document.plan.places.keys()
    .first_where(id => document.plan.places[id].spot.distance_to(spot) < 16.0)
}

// The bridge stays on the side of the cut where the planner saw it.
fn split_as_drawn(edit plan: Plan, id: RoadId, at: PlaceId) -> Bool {
  road = plan.roads[id]
  curve = Curve(id, Point.at(plan.places[road.from].spot), Point.at(plan.places[road.to].spot))
  cut = Point.at(plan.places[at].spot)
  splitting.split(edit plan, id, at, if curve.has_bridge_before(cut) { :from } else { :to })
}

pub fn start_road(place: PlaceId?) { @started_at = place }

// With no place to end at, the road is dropped.
pub fn end_road(place: PlaceId?) {
  from = @road_start else return
  @started_at = none
  to = place else return
  length = document.plan.places[from].spot.kilometers_to(document.plan.places[to].spot)
  document.change(it => {
    id = it.join(from, to, length) catch refusal {
      if refusal is :already_joined {
        toasts.show("Those two are already joined. For a second way, go by a new junction.")
      }

      return
    }

    viewing.select(:road(id))
  })
}

pub fn delete_selected() {
  item = viewing.selected else return
  toasts.show(farewell(item))
  viewing.select(none)
  document.change(it => it.remove(item))
}

fn farewell(item: Item) -> Text {
  match item {
    :road(id) => "Deleted {document.plan.roads[id].name}."
    :place(id) => {
      roads = document.plan.neighbors(id).size
      with_roads = if roads == 0 { "" } else { " and {roads.with_noun("road", "roads")}" }
      "Deleted {document.plan.places[id].name}{with_roads}."
    }
  }
}
