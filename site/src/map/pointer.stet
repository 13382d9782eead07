// What a press, a drag or a key on the map does.
import extra/gestures { Pointers }
import ../rules/plan { Item }
import ../rules/units { PlaceId }
import ../state/document
import ../state/viewing
import ./camera
import ./geometry { Point }

var pointers = Pointers.new()

// A mark notes itself here as a press bubbles through it, on its way up to the map.
var under_press: Item? = none

// What the current gesture began on.
var held: Item? = none

// A place that's being dragged. The plan changes only when it's let go, so that's one step to undo.
var dragged: (PlaceId, Point)? = none

pub fn position(id: PlaceId) -> Point {
  if @dragged is some((moving, point)) and moving == id { return point }
  Point.at(document.plan.places[id].spot)
}

pub fn note_press_on(item: Item) { @under_press = item }

pub fn press(event: PointerEvent) {
  target = @under_press.take()
  if event.button != 0 { return }

  // A finger doesn't take the focus by itself, and a field keeps its entry only when it's left.
  Window.focus("map")
  @pointers.press(event)
  abandon()
  if @pointers.count() == 1 { @held = target }
}

pub fn move(event: PointerEvent) {
  motion = @pointers.move(event) else return
  if @held is some(:place(id)) and document.plan.places.has(id) {
    scale = camera.placement.scale
    @dragged = (id, position(id).moved(motion.dx / scale, motion.dy / scale))
  } else {
    camera.follow(motion)
  }
}

pub fn lift(event: PointerEvent) {
  if @pointers.lift(event) { viewing.select(@held) }
  if @dragged is some((id, point)) { put(id, point) }
  abandon()
}

pub fn cancel(event: PointerEvent) {
  @pointers.cancel(event)
  abandon()
}

pub fn abandon() { (@held, @dragged) = (none, none) }

// A key on a mark that has the focus. Enter or Space picks it, and the arrows move a place.
pub fn press_key_on(item: Item, event: KeyEvent) {
  if event.key is "Enter" | " " {
    viewing.select(item)
  } else {
    :place(id) = item else return
    (dx, dy) = arrow_step(event.key) else return
    put(id, position(id).moved(dx, dy))
  }

  event.prevent_default()
  event.stop_propagation()
}

table arrow_step(key: Str) -> (F64, F64)? {
  "ArrowLeft"  => (-10.0, 0.0)
  "ArrowRight" => (10.0, 0.0)
  "ArrowUp"    => (0.0, -10.0)
  "ArrowDown"  => (0.0, 10.0)
  else         => none
}

fn put(id: PlaceId, point: Point) { document.change_place(id, it => it.spot = point.spot()) }
