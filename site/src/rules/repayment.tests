import ./fixtures { add, connect, dated_plan, empty_plan, gully_gravel, random_plan, river_bridge }
import ./payback
import ./places { Harvest }
import ./plan { UpgradeId }
import ./search/mixes { Mix }
import ./search/search
import ./years

// Its saving, its cost and the year when it's repaid.
fn appraisal(plan: Plan, id: UpgradeId) -> (Int, Int, Year?) {
  one = payback.appraise_all(plan).first_where(one => one.id == id) else panic("it's proposed")
  (one.saving, one.cost, one.repaid)
}

test "River Road's bridge pays only if it's put off until it's needed" {
  var plan = dated_plan()
  expect appraisal(plan, river_bridge) == (75_801, 95_000, none)
  expect appraisal(plan, gully_gravel) == (103_019, 63_000, 3)
  expect search.best_mix(plan, () => {}).upgrades == [gully_gravel]

  plan.upgrade(river_bridge).year = 6
  expect appraisal(plan, river_bridge) == (75_801, 64_657, 9)
  expect search.best_mix(plan, () => {})
    == Mix { upgrades: [river_bridge, gully_gravel], total: 616_808 }
}

test "an upgrade isn't repaid while its upkeep could still take it below zero" {
  var plan = empty_plan()
  (fork, mill) = (add(edit plan, :junction), add(edit plan, :mill))
  for year in [2, 9] {
    pines = add(edit plan, :stand(Harvest { tonnes: 30, season: :dry, year }))
    connect(edit plan, pines, fork, 5)
  }

  // Each harvest saves $1,120. After the first, there are seven years of upkeep before the second.
  (price, expected) = each((1050, 2), (1051, 9))
  upgrade = Upgrade { work: :build, price, year: 2, upkeep: 10 }
  connect(edit plan, fork, mill, 5, upgrades: [upgrade])
  expect appraisal(plan, plan.upgrade_ids()[0]) == (2240, price + 80, expected)
}

fn total_through(year: Int, rows: [years.YearRow]) -> Int {
  rows.filter(row => row.year <= year).sum(row => row.value_today)
}

test "the year repaid is what comparing the two tables of years finds" (seed: u64) {
  set_time_limit(120s)
  plan = random_plan(seed)
  for one in payback.appraise_all(plan) {
    expect (one.repaid is not none) == (one.net() > 0)
    repaid = one.repaid else continue
    others = plan.switched_on().filter(id => id != one.id)
    (without, with_it) = (plan.with_only(others), plan.with_only(others + [one.id]))
    off = years.year_rows(without, Outcome.of(without))
    on = years.year_rows(with_it, Outcome.of(with_it))
    var first = 31
    while first > plan.upgrade(one.id).year
        and total_through(first - 1, on) <= total_through(first - 1, off) {
      first -= 1
    }

    expect repaid == first
  }
}
