import ./outcome { Outcome }
import ./payback
import ./search/search

expect plantation().is_sound()

test "the example's hauls cost what they do when worked by hand" {
  // Each is its loads, times the handling and twice the cost of driving the route.
  expect Outcome.of(plantation()).dispatches.map(one => one.haul?.cost else 0) == [
    264_916,  // 643 × (70 + 2 × (9.5 × 4.40 + 18.5 × 3.20 + 28 × 2.50))
    198_290,  // 518 × (70 + 2 × (27 × 3.20 + 28 × 2.50))
    193_614,  // 1,172 × (45 + 2 × (19.5 × 2.40 + 7 × 1.90))
    0,        // Black Gully is cut in the rains, and has only a dirt track.
    66_787,   // 329 × (70 + 2 × (10 × 4.40 + 9 × 2.50))
    50_799,   // 210 × (110 + 2 × (9.5 × 4.10 + 9 × 3.00))
  ]
}

test "the example's best mix has an upgrade that saves nothing alone" {
  plan = plantation()
  best = search.best_mix(plan, () => {})
  names = best.upgrades.map(id => Text(plan.roads[id.road].name))
  expect names == ["Midland Track", "River Road", "Gully Track"]
  expect payback.appraise_all(plan).any(one => one.id == best.upgrades[0] and one.saving == 0)
}
