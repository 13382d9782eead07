// What a press, a drag or a key on the map does.
import extra/gestures { Pointers }
import ../rules/plan { Item }
import ../rules/units { PlaceId }
import ../state/document
import ../state/editing
import ./anchor { Anchor }
import ./camera
import ./geometry { Point }
import ./layout { Drag, curve_of, position }

type Target = ground | item(Item) | switch

// A press holds its target until it's abandoned. Dragging a place with the Road tool draws a road.
type Grip = holding | drawing_road | abandoned

data Press { target: Target = :ground, anchor: Anchor = Anchor {}, grip: Grip = :abandoned }

var pointers = Pointers.new()

// The latest press. It's kept once it's over, since its click comes later still.
var latest = Press {}

// A press bubbles up through its mark before the map hears it. The mark leaves its target here, and
// `press` takes it away.
var noted: Target? = none

// Where the pointer last was, which a half-drawn road follows.
pub var cursor = Point { x: 0.0, y: 0.0 }

pub fn note_press_on(item: Item) { @noted = :item(item) }
pub fn note_press_on_switch() { @noted = :switch }

// A finger's click comes after it lifts, when a new place may have brought a switch under it. A
// click with no count wasn't made by a pointer.
pub fn is_meant_for_switch(click: PointerEvent) -> Bool {
  click.click_count == 0 or @latest.target is :switch
}

pub fn press(event: PointerEvent) {
  target = @noted.take() else Target.ground
  if event.button != 0 { return }

  // A finger doesn't take the focus by itself, and a field keeps its entry only when it's left.
  Window.focus("map")
  @cursor = camera.point_under(event.x, event.y)
  @pointers.press(event)
  abandon()

  // A second finger begins a pinch, which holds nothing.
  grip: Grip = if @pointers.count() == 1 { :holding } else { :abandoned }
  @latest = Press { target, anchor: Anchor(event, @cursor), grip }
}

pub fn move(event: PointerEvent) {
  @cursor = camera.point_under(event.x, event.y)
  motion = @pointers.move(@latest.anchor.steadied(event)) else return
  id = held_place() else return camera.follow(motion)
  if editing.tool is :road {
    @latest.grip = :drawing_road
    editing.start_road(id)
  } else {
    scale = camera.placement.scale
    to = position(id).moved(motion.dx / scale, motion.dy / scale)
    layout.show_drag(Drag { place: id, to })
  }
}

pub fn lift(event: PointerEvent) {
  point = camera.point_under(event.x, event.y)
  is_tap = @pointers.lift(@latest.anchor.steadied(event))
  if is_tap {
    match held() {
      :ground => editing.use_tool(none, @latest.anchor.point.spot())
      :item(item) => editing.use_tool(item, @latest.anchor.point.spot())
      :switch => {}  // It hears its own click.
    }
  }

  if @latest.grip is :drawing_road { editing.end_road(place_near(point)) }
  if layout.drag is some(drag) {
    document.change_place(drag.place, it => it.spot = drag.to.spot())
  }

  abandon()
}

pub fn cancel(event: PointerEvent) {
  @pointers.cancel(event)
  abandon()
}

// Drops whatever is being dragged. A pointer that's still down goes on as if it were on bare
// ground.
pub fn abandon() {
  if @latest.grip is :drawing_road { editing.end_road(none) }
  @latest.grip = :abandoned
  layout.show_drag(none)
}

// A key on the map itself. Enter uses the tool in the middle of the frame.
pub fn press_key(event: KeyEvent) {
  if event.key == "Enter" and event.target_is_self {
    editing.use_tool(none, camera.point_under(camera.width / 2.0, camera.height / 2.0).spot())
  } else {
    camera.press_key(event)
  }
}

// A key on a mark that has the focus. Enter or Space picks it, and the arrows move a place.
pub fn press_key_on(item: Item, event: KeyEvent) {
  if event.key is "Enter" | " " {
    @cursor = match item {
      :place(id) => position(id)
      :road(id) => curve_of(id).beside(0.0, 0.0)
    }

    editing.use_tool(item, @cursor.spot())
  } else {
    :place(id) = item else return
    (dx, dy) = arrow_step(event.key) else return
    document.nudge(id, position(id).moved(dx, dy).spot())
  }

  event.prevent_default()
  event.stop_propagation()
}

table arrow_step(key: Str) -> (F64, F64)? {
  "ArrowLeft"  => (-10.0, 0.0)
  "ArrowRight" => (10.0, 0.0)
  "ArrowUp"    => (0.0, -10.0)
  "ArrowDown"  => (0.0, 10.0)
  else         => none
}

fn held() -> Target {
  if @latest.grip is :abandoned { :ground } else { @latest.target }
}

fn held_place() -> PlaceId? {
  if held() is :item(:place(id)) and document.plan.places.has(id) { id } else { none }
}

// A dragged road snaps to a place that's within about the width of a stand.
fn place_near(point: Point) -> PlaceId? {
  nearest = try document.plan.places.keys().min_by(id => position(id).distance_to(point))
  if position(nearest).distance_to(point) < 55.0 { nearest } else { none }
}
