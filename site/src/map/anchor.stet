// A press saves the entry that was being typed, and that may move the map before the pointer is let
// go. This keeps a tap or a drag on the map true to where it began. ../clicks.stet does the same
// for the controls that hear a click, the map's switches among them.
import ./geometry { Point }

// A tap acts on `point`, which is the point of the map that was pressed. `corner` is where the
// map's frame then was in the window.
pub data Anchor { point: Point = Point { x: 0.0, y: 0.0 }, corner: (F64, F64) = (0.0, 0.0) }

pub fn Anchor.new(press: PointerEvent, point: Point) -> Anchor {
  Anchor { point, corner: (press.client_x - press.x, press.client_y - press.y) }
}

// The event as if the frame hadn't moved, so that a still pointer isn't taken for a drag.
pub fn Anchor.steadied(self, event: PointerEvent) -> PointerEvent {
  PointerEvent { ..event, x: event.client_x - @corner.0, y: event.client_y - @corner.1 }
}
