// Where each place and road lies on the map, even in the middle of a drag.
import ../rules/plan { Plan }
import ../rules/units { PlaceId, RoadId }
import ../state/document
import ./geometry { Curve, Point }

// A place, and the point that it has been dragged to.
pub data Drag { place: PlaceId, to: Point }

// The plan changes only when the place is let go, so that's one step to undo.
pub var drag: Drag? = none

pub fn show_drag(next: Drag?) { @drag = next }

pub fn position(id: PlaceId) -> Point { position_in(document.plan, id, @drag) }
pub fn curve_of(id: RoadId) -> Curve { curve_in(document.plan, id, moved: @drag) }

// A road of any plan, such as one that's partway through an edit.
pub fn curve_in(plan: Plan, id: RoadId, moved: Drag? = none) -> Curve {
  road = plan.roads[id]
  Curve(id, position_in(plan, road.from, moved), position_in(plan, road.to, moved))
}

fn position_in(plan: Plan, id: PlaceId, moved: Drag?) -> Point {
  if moved is some(one) and one.place == id { one.to } else { Point.at(plan.places[id].spot) }
}
