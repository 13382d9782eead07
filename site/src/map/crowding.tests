fn patch(x: F64, y: F64, degrees: F64) -> Patch {
  Patch { center: Point { x, y }, width: 100.0, height: 10.0, degrees }
}

test "two slanting patches can be apart, though their bounds overlap" {
  (first, beside) = (patch(0.0, 0.0, 45.0), patch(20.0, 0.0, 45.0))
  expect not first.overlaps(beside) and first.bounds().overlaps(beside.bounds())
  expect first.overlaps(patch(10.0, 0.0, 45.0)) and first.overlaps(patch(20.0, 0.0, -45.0))
}

test "a crowd has room just where comparing every patch finds some" (spots: List<(i8, i8, i8)>) {
  var crowd = Crowd(30.0), earlier = List<Patch>()
  for (x, y, degrees) in spots {
    next = patch(F64(x) * 1.7, F64(y) * 1.3, F64(degrees))
    expect crowd.has_room_for(next) == not earlier.any(other => other.overlaps(next))
    crowd.add(next)
    earlier.push(next)
  }
}

test "a label's berth says whether it may lie on a ground, or close beside another" {
  (berth, may_be_on_ground, may_be_close) = each(
    (Berth.over_grounds, true, true),
    (Berth.off_grounds, false, true),
    (Berth.wide, false, false),
  )
  ground = patch(0.0, 500.0, 0.0)
  var space = Space([ground], 1.0)
  expect space.reserve(ground, berth) == may_be_on_ground
  expect space.reserve(patch(0.0, 0.0, 45.0), :wide)
  expect not space.reserve(patch(10.0, 0.0, 45.0), berth)
  expect space.reserve(patch(20.0, 0.0, 45.0), berth) == may_be_close
}
