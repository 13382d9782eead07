import ./example
import ./fixtures {
  add, connect, dated_plan_with, empty_plan, gully_gravel, random_estate, random_plan, river_bridge,
  stand,
}
import ./hauls
import ./payback
import ./places { Harvest }
import ./roads { Upgrade }
import ./units { PlaceId, Price, RoadId }

const saddle_gravel = UpgradeId { road: RoadId(1), position: 0 }
const midland_gravel = UpgradeId { road: RoadId(3), position: 0 }

fn costings(plan: Plan) -> List<Costing?> { cost_all(plan, Outcome.of(plan)) }

// Each stand's roading and its cost a tonne.
fn figures(plan: Plan) -> List<Text> {
  costings(plan).map(found => found.map(one => "{one.roading} {one.per_tonne}") else "none")
}

fn roadings(plan: Plan) -> List<Int> { costings(plan).map(found => found?.roading else 0) }

// The example's figures on today's roads, with some stand's in place of its own.
fn but_for(position: Size, changed: Str) -> List<Text> {
  var all: List<Text> = ["0 14.72", "0 13.68", "0 11.81", "none", "0 7.26", "0 5.77"]
  all[position] = changed
  all
}

fn change_harvest(edit plan: Plan, id: Int, make_change: fn(edit Harvest)) {
  if edit plan.places[PlaceId(id)].kind is :stand(harvest) { make_change(edit harvest) }
}

expect costings(empty_plan()) == []

test "with every switch off, a stand costs its haul, and a stranded one has no figures" {
  expect figures(example.plantation()) == but_for(3, "none")
}

test "a stand pays for all of an upgrade that it alone uses" {
  expect figures(example.plantation().toggled(gully_gravel)) == but_for(3, "63000 21.06")
}

test "a stand pays for both of two rival upgrades" {
  var plan = example.plantation().toggled(gully_gravel)
  seal = Upgrade { work: :resurface(:sealed), price: 100_000, is_on: true }
  plan.roads[gully_gravel.road].upgrades.push(seal)
  expect figures(plan) == but_for(3, "163000 44.90")
}

test "roading is a value today with its upkeep, and a tonne is in its own year's dollars" {
  expect figures(dated_plan_with(gully_gravel, 2, upkeep: 2000)) == but_for(3, "69826 25.56")
}

test "a stand pays nothing for an upgrade that's ready after its harvest" {
  var plan = example.plantation().toggled(saddle_gravel)
  expect figures(plan) == but_for(0, "42000 16.24")
  plan.upgrade(saddle_gravel).year = 2
  expect figures(plan) == but_for(3, "none") and Outcome.of(plan).upgrade_cost == 42_000
}

test "nobody pays for an upgrade that's on no route" {
  plan = example.plantation().toggled(midland_gravel)
  expect figures(plan) == but_for(3, "none") and Outcome.of(plan).total() == 975_906
}

test "a stand of 0 t has no figures" {
  var plan = example.plantation().toggled(gully_gravel)
  change_harvest(edit plan, 6, it => it.tonnes = 0)
  expect figures(plan) == but_for(3, "none") and Outcome.of(plan).total() == 837_406
}

test "stands divide an upgrade by their tonnes, leaving out any that's too early or empty" {
  // Of $95,000, 18,000 t would bear $49,709.30 and 16,400 t would bear $45,290.70.
  var plan = example.plantation().toggled(river_bridge)
  expect roadings(plan) == [49_709, 0, 45_291, 0, 0, 0]

  if each(false, true) {
    change_harvest(edit plan, 3, it => it.tonnes = 0)
  } else {
    plan.upgrade(river_bridge).year = 2
    change_harvest(edit plan, 5, it => it.year = 2)
  }

  expect roadings(plan) == [0, 0, 95_000, 0, 0, 0]
}

// Each stand has its own track to a fork, and they share one sealed road from there.
fn shared_road_plan(price: Price, harvests: [Tonnage]) -> Plan {
  var plan = empty_plan()
  (fork, mill) = (add(edit plan, :junction), add(edit plan, :mill))
  seal = Upgrade { work: :resurface(:sealed), price, is_on: true }
  connect(edit plan, fork, mill, 1, upgrades: [seal])
  for tonnes in harvests {
    here = add(edit plan, stand(tonnes))
    connect(edit plan, here, fork, 1)
  }

  plan
}

test "odd dollars are neither lost nor charged twice" {
  expect roadings(shared_road_plan(100, [7, 7, 7])) == [34, 33, 33]
  expect roadings(shared_road_plan(1, [0, 7, 7])) == [0, 1, 0]
  expect roadings(shared_road_plan(2, [1, 2, 2])) == [0, 1, 1]
}

test "an upgrade that's used is named, even if it costs the stand nothing" {
  expect costings(shared_road_plan(0, [7]))[0]?.shares.size == 1
}

test "a cost a tonne is rounded once, and halves round up" {
  expect per_tonne(1, 0, 1, 200) == 0.01 and per_tonne(1, 0, 1, 201) == 0

  // Rounding 1 ÷ 0.8573 to a dollar first would give 1.00.
  expect per_tonne(0, 1, 0.8573, 1) == 1.17
}

test "the dearest upgrades on the smallest, latest harvest give an exact figure" {
  var plan = Plan { ..shared_road_plan(1_000_000_000, [1]), interest: 25 }
  edit upgrades = plan.roads[RoadId(1)].upgrades
  upgrades = List.filled(2000, Upgrade { ..upgrades[0], upkeep: 0 })
  change_harvest(edit plan, 3, it => it.year = 30)

  // The haul is $16, and the factor is 0.0015.
  expect figures(plan) == ["2000000000000 1333333333333349.33"]
}

// A slow model, which hands out an upgrade's odd dollars one at a time.
fn model(plan: Plan) -> List<Costing?> {
  stands = hauls.dispatch_all(plan)
  var bills = List.filled(stands.size, List<Share>())
  for appraisal in payback.appraise_all(plan) {
    upgrade = plan.upgrade(appraisal.id)
    var users = List<(Int, Int)>()
    for at, one in stands {
      route = (one.haul?.route else []).map(leg => leg.road)
      if upgrade.is_on
          and route.has(appraisal.id.road)
          and upgrade.year <= one.harvest.year
          and one.harvest.tonnes > 0 {
        users.push((at, one.harvest.tonnes))
      }
    }

    whole = users.sum(user => user.1)
    var odd = appraisal.cost - users.sum(user => appraisal.cost * user.1 / whole)
    for (at, tonnes) in users.sorted_by(user => -(appraisal.cost * user.1 % whole)) {
      amount = appraisal.cost * tonnes / whole + Int(odd > 0)
      bills[at].push(Share { id: appraisal.id, amount })
      odd -= 1
    }
  }

  List.filled_by(stands.size, at => {
    (haul, harvest) = (try stands[at].haul, stands[at].harvest)
    roading = bills[at].sum(share => share.amount)
    factor = money.factor(plan.interest, harvest.year).units
    cents =
      try Cents.from_ratio(haul.cost * factor + roading * 10_000, factor * harvest.tonnes, :half_up)
    Costing { shares: bills[at], roading, per_tonne: cents }
  })
}

test "the figures are the slow model's, and never charge more than the totals do" (seed: u64) {
  for drawn in [random_plan(seed), random_estate(seed)] {
    for plan in [drawn, drawn.with_only(drawn.upgrade_ids())] {
      expect costings(plan) == model(plan)
      expect roadings(plan).sum() <= Outcome.of(plan).upgrade_cost
    }
  }
}
