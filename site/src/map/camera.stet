// Which part of the map is in its frame.
import extra/gestures { Motion, Placement }
import ../state/document
import ./geometry { Point }

pub var placement = Placement {}
pub var width = 860.0
pub var height = 660.0

// The map goes on fitting its frame only until the planner pans or zooms it.
var is_fitted = true

pub fn resize(new_width: F64, new_height: F64) {
  if (new_width, new_height) == (@width, @height) { return }
  (@width, @height) = (new_width, new_height)
  if @is_fitted { show_all() }
}

pub fn show_all() {
  points = document.plan.places.values().map(place => Point.at(place.spot))
  @placement = geometry.fit(points, @width, @height)
  @is_fitted = true
}

// A scale of zero is how the zoom buttons and the keys ask for the whole map.
pub fn follow(motion: Motion) {
  if motion.scale == 0.0 { return show_all() }
  least = min(geometry.least_scale, @placement.scale)  // A vast plan is fitted below the limit.
  @placement.follow(motion, least, geometry.most_scale)
  @is_fitted = false
}

pub fn zoom(scale: F64) { follow(Motion { x: @width / 2.0, y: @height / 2.0, scale }) }

pub fn press_key(event: KeyEvent) {
  follow(gestures.key(event, @width, @height) else return)
  event.prevent_default()
}

pub fn point_under(x: F64, y: F64) -> Point {
  found = @placement.point_under(x, y)
  Point { x: found.0, y: found.1 }
}
