// What a press, a drag or a key on the map does.
import extra/gestures { Pointers }
import ../rules/plan { Item }
import ../rules/units { PlaceId }
import ../state/document
import ../state/editing
import ./camera
import ./geometry { Point }
import ./layout { Drag, curve_of, position }

var pointers = Pointers.new()

type Target = ground | item(Item) | switch

// A mark notes itself here as a press bubbles through it, on its way up to the map.
var under_press = Target.ground

// What the current gesture began on.
var held = Target.ground

// A finger's click comes after it lifts, when a new place may have brought a switch under it.
var last_pressed = Target.ground

var is_dragging_road = false

// A press saves any entry, which may move the map. So a tap acts on the point that was pressed, and
// a drag is measured from where the frame's corner then was in the window.
var pressed_at = Point { x: 0.0, y: 0.0 }
var corner = (0.0, 0.0)

// Where the pointer last was, which a half-drawn road follows.
pub var cursor = Point { x: 0.0, y: 0.0 }

pub fn note_press_on(item: Item) { @under_press = :item(item) }
pub fn note_press_on_switch() { @under_press = :switch }

// A click with no count wasn't made by a pointer.
pub fn is_meant_for_switch(click: PointerEvent) -> Bool {
  click.click_count == 0 or @last_pressed is :switch
}

pub fn press(event: PointerEvent) {
  @last_pressed = replace(edit @under_press, :ground)
  if event.button != 0 { return }

  // A finger doesn't take the focus by itself, and a field keeps its entry only when it's left.
  Window.focus("map")
  @cursor = camera.point_under(event.x, event.y)
  (@pressed_at, @corner) = (@cursor, (event.client_x - event.x, event.client_y - event.y))
  @pointers.press(event)
  abandon()
  if @pointers.count() == 1 { @held = @last_pressed }
}

pub fn move(event: PointerEvent) {
  @cursor = camera.point_under(event.x, event.y)
  motion = @pointers.move(steadied(event)) else return
  id = held_place() else return camera.follow(motion)
  if editing.tool is :road {
    @is_dragging_road = true
    editing.start_road(id)
  } else {
    scale = camera.placement.scale
    layout.show_drag(Drag {
      place: id,
      to: position(id).moved(motion.dx / scale, motion.dy / scale),
    })
  }
}

pub fn lift(event: PointerEvent) {
  point = camera.point_under(event.x, event.y)
  if @pointers.lift(steadied(event)) {
    match @held {
      :ground => editing.use_tool(none, @pressed_at.spot())
      :item(item) => editing.use_tool(item, @pressed_at.spot())
      :switch => {}  // It hears its own click.
    }
  }

  if @is_dragging_road { editing.end_road(place_near(point)) }
  if layout.drag is some(drag) {
    document.change_place(drag.place, it => it.spot = drag.to.spot())
  }

  abandon()
}

fn steadied(event: PointerEvent) -> PointerEvent {
  PointerEvent { ..event, x: event.client_x - @corner.0, y: event.client_y - @corner.1 }
}

pub fn cancel(event: PointerEvent) {
  @pointers.cancel(event)
  abandon()
}

pub fn abandon() {
  if @is_dragging_road { editing.end_road(none) }
  (@held, @is_dragging_road) = (:ground, false)
  layout.show_drag(none)
}

// A key on the map itself. Enter uses the tool in the middle of the frame.
pub fn press_key(event: KeyEvent) {
  if event.key == "Enter" and event.target_is_self {
    editing.use_tool(none, camera.point_under(camera.width / 2.0, camera.height / 2.0).spot())
  } else {
    camera.press_key(event)
  }
}

// A key on a mark that has the focus. Enter or Space picks it, and the arrows move a place.
pub fn press_key_on(item: Item, event: KeyEvent) {
  if event.key is "Enter" | " " {
    @cursor = match item {
      :place(id) => position(id)
      :road(id) => curve_of(id).beside(0.0, 0.0)
    }

    editing.use_tool(item, @cursor.spot())
  } else {
    :place(id) = item else return
    (dx, dy) = arrow_step(event.key) else return
    document.nudge(id, position(id).moved(dx, dy).spot())
  }

  event.prevent_default()
  event.stop_propagation()
}

table arrow_step(key: Str) -> (F64, F64)? {
  "ArrowLeft"  => (-10.0, 0.0)
  "ArrowRight" => (10.0, 0.0)
  "ArrowUp"    => (0.0, -10.0)
  "ArrowDown"  => (0.0, 10.0)
  else         => none
}

fn held_place() -> PlaceId? {
  if @held is :item(:place(id)) and document.plan.places.has(id) { id } else { none }
}

// A dragged road snaps to a place that's within about the width of a stand.
fn place_near(point: Point) -> PlaceId? {
  nearest = try document.plan.places.keys().min_by(id => position(id).distance_to(point))
  if position(nearest).distance_to(point) < 55.0 { nearest } else { none }
}
