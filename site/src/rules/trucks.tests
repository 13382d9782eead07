const semi = Truck {
  name: "Semi",
  tare: 15,
  payload: 27.5,
  handling: 60,
  sealed_rate: 2.00,
  gravel_rate: 2.55,
  dirt_rate: 3.40,
}

expect semi.loaded_weight() == 42.5

test "loads are whole numbers, rounded up" {
  expect semi.loads_for(0) == 0
  expect semi.loads_for(1) == 1
  expect semi.loads_for(55) == 2
  expect semi.loads_for(56) == 3
}

test "a road is paid for both ways, at the rate for its surface" {
  expect semi.round_trip(10, :sealed) == 40_000
  expect semi.round_trip(0.1, :gravel) == 510
  expect semi.round_trip(2.5, :dirt) == 17_000
}

test "a haul is rounded once, to the nearest dollar" {
  // Three loads at $60.51 are $181.53, and at $60.16 they're $180.48.
  expect semi.haul_cost(56, 510) == 182
  expect semi.haul_cost(56, 160) == 180
}
