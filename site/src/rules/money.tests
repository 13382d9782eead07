import big { Integer }
import ./units { Tenths }

test "every factor is the exact quotient, rounded to four places" {
  set_time_limit(120s)
  for tenths in 0..=250 {
    var over = Integer.from_int(10_000), under = Integer.from_int(1)
    for year in 1..=30 {
      exact = over.div_rounded(under, :half_up)?.to_int()
      expect factor(Tenths.units(tenths), year).units == exact
      (over, under) = (over.mul_int(1000), under.mul_int(1000 + tenths))
    }
  }
}

test "half a dollar rounds up" {
  // At 8%, year 4's factor is 0.7938, so these come to 1,984.5 and 1,988.469.
  expect value_today(2500, 8, 4) == 1985 and value_today(2505, 8, 4) == 1988
}

expect value_today(Int.max_value(), 0, 30) == Int.max_value()

test "upkeep is paid from an upgrade's year through the last harvest, and rounded each year" {
  // At 25%, a dollar is worth 0.8, 0.64, 0.512 and 0.4096 in years 2 to 5.
  upgrade = Upgrade { work: :build, price: 100, year: 2, upkeep: 1 }
  costs = [0, 1, 2, 3, 4, 5].map(last_harvest => Terms { rate: 25, last_harvest }.cost_of(upgrade))
  expect costs == [80, 80, 81, 82, 83, 83]
}
