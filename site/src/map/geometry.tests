test "a fitted map shows every point" (corners: List<(i8, i8)>) {
  points = corners.map(((x, y)) => Point { x: F64(x) * 20.0, y: F64(y) * 20.0 })
  placed = fit(points, 800.0, 600.0)
  for point in points {
    expect 0.0 < placed.x + point.x * placed.scale < 800.0
    expect 0.0 < placed.y + point.y * placed.scale < 600.0
  }
}

test "a road's name is upright whichever way it was drawn" {
  (west, east) = (Point { x: 0.0, y: 0.0 }, Point { x: 100.0, y: 100.0 })
  expect Curve(RoadId(1), west, east).degrees().round() == 45.0
  expect Curve(RoadId(1), east, west).degrees().round() == 45.0
}

test "a label goes in the widest gap between roads" {
  roads = [Point { x: 1.0, y: 0.0 }, Point { x: 0.0, y: -1.0 }, Point { x: -1.0, y: 0.0 }]
  expect clearest_direction(Point { x: 0.0, y: 0.0 }, roads).to_degrees().round() == 90.0
}

test "however far apart its places are, the whole plan fits on a phone" (spots: List<Spot>) {
  points = spots.map(spot => Point.at(spot))
  placed = fit(points, 320.0, 340.0)
  for point in points {
    expect 0.0 < placed.x + point.x * placed.scale < 320.0
    expect 0.0 < placed.y + point.y * placed.scale < 340.0
  }
}

test "a road's distance is from its nearest part, wherever its ends are" (
  from: Spot,
  to: Spot,
  share: u8,
  degrees: u8,
) {
  curve = Curve(RoadId(1), Point.at(from), Point.at(to))
  (on_it, _) = travel([curve], curve.span() * F64(share) / 255.0)
  angle = (2.0 * F64(degrees)).to_radians()
  expect curve.distance_to(on_it) < 0.01
  expect curve.distance_to(on_it.moved(15.0 * angle.cos(), 15.0 * angle.sin())) < 15.3
  expect curve.distance_to(curve.beside(0.0, 17.0)) > 16.9
  expect curve.distance_to(curve.beside(curve.span() / 2.0 + 17.0, 0.0)) > 16.9
}
