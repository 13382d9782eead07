// Points and curves on the map, in its own units.
import extra/gestures { Placement }
import ../rules/places { Spot, map_reach }
import ../rules/units { RoadId }

pub data Point { x: F64, y: F64 }

pub fn Point.at(spot: Spot) -> Point { Point { x: F64(spot.x), y: F64(spot.y) } }

pub fn Point.spot(self) -> Spot {
  Spot {
    x: @x.round().to_int_clamped(-map_reach, map_reach),
    y: @y.round().to_int_clamped(-map_reach, map_reach),
  }
}

pub fn Point.moved(self, dx: F64, dy: F64) -> Point { Point { x: @x + dx, y: @y + dy } }

pub fn Point.distance_to(self, other: Point) -> F64 { (other.x - @x).hypot(other.y - @y) }

fn Point.toward(self, other: Point, share: F64) -> Point {
  Point { x: @x + (other.x - @x) * share, y: @y + (other.y - @y) * share }
}

// The line that a road is drawn along.
pub data Curve { start: Point, control: Point, end: Point }

// A road bends a little, to one side or the other by its id, so that the map looks like country.
pub fn Curve.new(id: RoadId, start: Point, end: Point) -> Curve {
  bend = if Int(id) % 2 == 0 { 0.09 } else { -0.09 }
  middle = start.toward(end, 0.5)
  control = Point { x: middle.x - (end.y - start.y) * bend, y: middle.y + (end.x - start.x) * bend }
  Curve { start, control, end }
}

pub fn Curve.path(self) -> Text {
  "M{@start.x} {@start.y}Q{@control.x.to_fixed(1)} {@control.y.to_fixed(1)} {@end.x} {@end.y}"
}

// The road's direction at its middle, in radians, turned so that text along it is never upside
// down.
fn Curve.slope(self) -> F64 {
  (left, right) = if @start.x <= @end.x { (@start, @end) } else { (@end, @start) }
  (right.y - left.y).atan2(right.x - left.x)
}

pub fn Curve.degrees(self) -> F64 { @slope().to_degrees() }

// A point that's measured from the road's middle: along it to the right, and then square to it,
// downward.
pub fn Curve.beside(self, along: F64, across: F64) -> Point {
  middle = @start.toward(@end, 0.5).toward(@control, 0.5)
  (cos, sin) = (@slope().cos(), @slope().sin())
  Point { x: middle.x + along * cos - across * sin, y: middle.y + along * sin + across * cos }
}

// A bridge and the count of loads each move this far from the middle, to make room for the other.
pub const bridge_offset = 27.0

// Where the road's bridge is drawn, if it has one.
pub fn Curve.bridge(self) -> Point { @beside(-bridge_offset, 0.0) }

// Whether someone who drives from the start crosses the bridge before they come to this point.
pub fn Curve.has_bridge_before(self, point: Point) -> Bool {
  bridge = @bridge()
  (point.x - bridge.x) * (@end.x - @start.x) + (point.y - bridge.y) * (@end.y - @start.y) > 0.0
}

pub fn Curve.span(self) -> F64 { @start.distance_to(@end) }

// How far a point is from the road. It's measured square to the line between the road's ends, and
// the bend is so slight that this is less than 2% too much.
pub fn Curve.distance_to(self, point: Point) -> F64 {
  (dx, dy) = (@end.x - @start.x, @end.y - @start.y)
  along = ((point.x - @start.x) * dx + (point.y - @start.y) * dy) / max(dx * dx + dy * dy, 1.0)
  share = along.clamp(0.0, 1.0)
  @start.toward(@control, share).toward(@control.toward(@end, share), share).distance_to(point)
}

// The point that's about this far along some curves, and the heading there in degrees.
pub fn travel(way: [Curve], distance: F64) -> (Point, F64) {
  var left = distance
  for curve in way {
    if left < curve.span() {
      share = left / curve.span()
      (behind, ahead) =
        (curve.start.toward(curve.control, share), curve.control.toward(curve.end, share))
      return (
        behind.toward(ahead, share),
        (ahead.y - behind.y).atan2(ahead.x - behind.x).to_degrees(),
      )
    }

    left -= curve.span()
  }

  (way[way.size - 1].end, 0.0)
}

// The direction from a place, in radians, that's farthest from any of its roads. A label goes
// there.
pub fn clearest_direction(center: Point, neighbors: [Point]) -> F64 {
  var angles = neighbors.map(other => (other.y - center.y).atan2(other.x - center.x)).sorted()
  first = angles.first() else return 90.0.to_radians()
  angles.push(first + 360.0.to_radians())
  gaps = List.filled_by(angles.size - 1, i => (angles[i], angles[i + 1]))
  (from, to) = gaps.max_by(gap => gap.1 - gap.0) else panic("each road has a gap after it")
  (from + to) / 2.0
}

// Places the map so that all the points show in a frame of this size, with room for their labels
// and for the controls along its top and bottom.
pub fn fit(points: [Point], width: F64, height: F64) -> Placement {
  (xs, ys) = (points.map(point => point.x), points.map(point => point.y))
  (left, right) = ((xs.min() else 0.0) - 85.0, (xs.max() else 0.0) + 85.0)
  (top, bottom) = ((ys.min() else 0.0) - 70.0, (ys.max() else 0.0) + 60.0)

  // A map with next to nothing on it isn't enlarged, which leaves room to draw.
  most = if points.size < 4 { 1.0 } else { most_fitted_scale }

  // Labels stop shrinking with the map, so on a small one each side's margin is 36 pixels.
  across = min(width / (right - left), (width - 72.0) / max(right - left - 170.0, 1.0))
  scale = min(across, (height - 120.0) / (bottom - top)).clamp(tiny_scale, most)
  Placement {
    x: (width - (left + right) * scale) / 2.0,
    y: (height - (top + bottom) * scale) / 2.0 + 20.0,
    scale,
  }
}

pub const most_fitted_scale = 1.5

// This is small enough to fit any plan on a phone.
const tiny_scale = 0.0005

// How far the planner can zoom.
pub const least_scale = 0.05
pub const most_scale = 4.0
