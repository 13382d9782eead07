// Which part of the map is in its frame.
import page
import extra/gestures { Motion, Placement }
import ../state/document
import ./geometry { Point }

pub var placement = Placement {}
pub var width = 860.0
pub var height = 660.0

// The map goes on fitting its frame only until the planner pans or zooms it.
var is_fitted = true

pub fn resize(new_width: F64, new_height: F64) {
  if (new_width, new_height) == (@width, @height) { return }
  (@width, @height) = (new_width, new_height)
  if @is_fitted { show_all() }
}

pub fn show_all() {
  points = document.plan.places.values().map(place => Point.at(place.spot))
  @placement = geometry.fit(points, @width, @height)
  @is_fitted = true
}

// A scale of zero is how the zoom buttons and the keys ask for the whole map.
pub fn follow(motion: Motion) {
  if motion.scale == 0.0 { return show_all() }
  least = min(geometry.least_scale, @placement.scale)  // A vast plan is fitted below the limit.
  @placement.follow(motion, least, geometry.most_scale)
  @is_fitted = false
}

pub fn zoom(scale: F64) { follow(Motion { x: @width / 2.0, y: @height / 2.0, scale }) }

pub fn press_key(event: KeyEvent) {
  follow(gestures.key(event, @width, @height) else return)
  event.prevent_default()
}

// Pans just far enough to show the mark that a key has focused, clear of the controls along the top
// and the bottom. A mark that's pressed stays under the pointer.
pub fn show_focused(middle: Point) {
  mark = page.rect("#map :focus-visible") else return
  frame = page.rect("#map") else return
  dx = shift_between(10.0, @width - 10.0, mark.x - frame.x, mark.width)
    else (@width / 2.0 - (@placement.x + middle.x * @placement.scale))
  top = if document.is_dated { 95.0 } else { 55.0 }  // The year picker may be on a second line.
  dy = shift_between(top, @height - 55.0, mark.y - frame.y, mark.height)
    else (@height / 2.0 - (@placement.y + middle.y * @placement.scale))
  if (dx, dy) == (0.0, 0.0) { return }
  follow(Motion { x: 0.0, y: 0.0, dx, dy })

  // On a phone, the browser scrolls the page to where the mark was.
  Window.scroll_into_view("map")
}

// It's none if the mark is too large, and then its middle is shown.
fn shift_between(low: F64, high: F64, start: F64, size: F64) -> F64? {
  if size > high - low { none } else { max(low - start, min(0.0, high - size - start)) }
}

pub fn point_under(x: F64, y: F64) -> Point {
  found = @placement.point_under(x, y)
  Point { x: found.0, y: found.1 }
}
