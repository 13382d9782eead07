// Keeps track of which parts of the map already have something written on them.
import unicode
import ./geometry { Point }

// A rectangle that's turned about its center.
pub data Patch { center: Point, width: F64, height: F64, degrees: F64 = 0.0 }

// How far it reaches from its center, in a direction that's given in radians.
fn Patch.reach(self, direction: F64) -> F64 {
  angle = direction - @degrees.to_radians()
  (@width * angle.cos().abs() + @height * angle.sin().abs()) / 2.0
}

pub fn Patch.slid(self, along: F64) -> Patch {
  angle = @degrees.to_radians()
  Patch { ..self, center: @center.moved(along * angle.cos(), along * angle.sin()) }
}

// The upright rectangle that holds it, with a margin all round.
pub fn Patch.bounds(self, margin: F64 = 0.0) -> Patch {
  (across, down) = (@reach(0.0) + margin, @reach(90.0.to_radians()) + margin)
  Patch { center: @center, width: 2.0 * across, height: 2.0 * down }
}

// Two rectangles are apart if there's a gap between them along a side of either.
pub fn Patch.overlaps(self, other: Patch) -> Bool {
  (dx, dy) = (other.center.x - @center.x, other.center.y - @center.y)
  farthest = (@width + @height + other.width + other.height) / 2.0
  if dx * dx + dy * dy > farthest * farthest { return false }
  [@degrees, @degrees + 90.0, other.degrees, other.degrees + 90.0].all(degrees => {
    direction = degrees.to_radians()
    (dx * direction.cos() + dy * direction.sin()).abs() < @reach(direction) + other.reach(direction)
  })
}

// The patches are filed by the squares of a grid, so that each is compared only with those near it.
type Crowd { square_size: F64, squares: Map<(Int, Int), List<Patch>> }

fn Crowd.new(square_size: F64) -> Crowd { Crowd { square_size, squares: Map() } }

fn Crowd.has_room_for(self, patch: Patch) -> Bool {
  not @squares_under(patch)
    .any(square => @squares.get(square) is some(near) and near.any(other => other.overlaps(patch)))
}

fn Crowd.add(edit self, patch: Patch) {
  for square in @squares_under(patch) { @squares.get_or_insert(square, []).push(patch) }
}

fn Crowd.squares_under(self, patch: Patch) -> List<(Int, Int)> {
  (center, bounds) = (patch.center, patch.bounds())
  var found = List<(Int, Int)>()
  for x in @square_at(center.x - bounds.width / 2.0)..=@square_at(center.x + bounds.width / 2.0) {
    for y in @square_at(center.y - bounds.height / 2.0)..=@square_at(
      center.y + bounds.height / 2.0
    ) {
      found.push((x, y))
    }
  }

  found
}

fn Crowd.square_at(self, distance: F64) -> Int {
  (distance / @square_size).floor().to_int() else panic("the map has edges")
}

// What a label keeps clear of. None may touch another.
pub type Berth =
  | over_grounds  // It may lie on a stand or a mill.
  | off_grounds  // It may not.
  | wide  // Nor may this, and two of these have clear space between them, however they slant.

// What's taken on the map: its stands and mills, its labels, and the bounds of those with a wide
// berth.
pub type Space { grounds: Crowd, labels: Crowd, wide_bounds: Crowd, wide_margin: F64 }

// These are in pixels. A square is about as wide as a label.
const square_pixels = 80.0
const wide_margin_pixels = 1.0

pub fn Space.new(grounds: [Patch], scale: F64) -> Space {
  empty = Crowd(square_pixels / scale)
  var space = Space {
    grounds: empty,
    labels: empty,
    wide_bounds: empty,
    wide_margin: wide_margin_pixels / scale,
  }

  for patch in grounds { space.grounds.add(patch) }
  space
}

// Takes this patch for a label, or returns false if there's no room for it.
pub fn Space.reserve(edit self, patch: Patch, berth: Berth) -> Bool {
  if not @labels.has_room_for(patch) { return false }
  if berth is not :over_grounds and not @grounds.has_room_for(patch) { return false }
  if berth is :wide {
    bounds = patch.bounds(margin: @wide_margin)
    if not @wide_bounds.has_room_for(bounds) { return false }
    @wide_bounds.add(bounds)
  }

  @labels.add(patch)
  true
}

// About how wide some text is, in ems. The fonts vary from one device to the next, so this is meant
// to be a little too much.
pub fn ems(text: Str, is_bold: Bool) -> F64 {
  var total = 0.0
  for letter in text.chars {
    total += match letter {
      ' ' | '.' | ',' | '·' | 'i' | 'j' | 'l' => 0.28
      'f' | 'r' | 't' | 'I' => 0.4
      'm' | 'w' | 'M' => 0.87
      'W' | '@' | '%' | '…' | '—' => 1.0
      'a'..='z' | '0'..='9' => 0.56
      else => if unicode.char_width(letter) > 1 { 1.1 } else { 0.72 }
    }
  }

  if is_bold { total * 1.13 } else { total }
}
