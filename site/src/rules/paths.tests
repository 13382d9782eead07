fn leg(from: Int, to: Int, cost: Size) -> Leg {
  Leg { road: RoadId(from * 10 + to), from: PlaceId(from), to: PlaceId(to), cost }
}

test "three cheap legs beat one dear one, in whatever order they're listed" {
  detour: List<Leg> = [leg(1, 2, 3), leg(2, 3, 3), leg(3, 4, 3)]
  var legs = [leg(1, 4, 10)] + detour
  if each(false, true) { legs.reverse() }
  expect cheapest_paths(legs, [PlaceId(4)])[PlaceId(1)] == Path { legs: detour, cost: 9 }
}

test "each place goes to the end that's cheapest for it" {
  legs = [leg(1, 8, 5), leg(1, 9, 6), leg(2, 8, 6), leg(2, 9, 5)]
  paths = cheapest_paths(legs, [PlaceId(8), PlaceId(9)])
  expect paths[PlaceId(1)].legs == [leg(1, 8, 5)] and paths[PlaceId(2)].legs == [leg(2, 9, 5)]
}

test "a place that's cut off has no path" {
  expect cheapest_paths([leg(1, 2, 1)], [PlaceId(3)]).keys() == [PlaceId(3)]
  expect cheapest_paths([leg(1, 2, 1)], []).is_empty()
}

test "a loop that costs nothing isn't driven" {
  legs = [leg(1, 2, 0), leg(2, 1, 0), leg(2, 3, 0), leg(3, 2, 0)]
  expect cheapest_paths(legs, [PlaceId(3)])[PlaceId(1)].legs == [leg(1, 2, 0), leg(2, 3, 0)]
}
