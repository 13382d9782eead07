// Which part of the map is in its frame.
import extra/gestures { Placement }
import ../state/document
import ./geometry { Point }

pub var placement = Placement {}
pub var width = 860.0
pub var height = 660.0

pub fn resize(new_width: F64, new_height: F64) {
  if (new_width, new_height) == (@width, @height) { return }
  (@width, @height) = (new_width, new_height)
  show_all()
}

pub fn show_all() {
  points = document.plan.places.values().map(place => Point.at(place.spot))
  @placement = geometry.fit(points, @width, @height)
}
