import ./fixtures { connect, empty_plan, proposed, random_plan }
import ./outcome { Outcome }
import ./places { Spot }

test "the length, the prices and the upkeep are shared, and one part has the bridge" {
  var plan = empty_plan()
  west = plan.add_place(:junction, Spot { x: 0, y: 0 })
  east = plan.add_place(:mill, Spot { x: 400, y: 0 })
  upgrades = [
    Upgrade { work: :build, price: 1001, year: 4, upkeep: 41 },
    proposed(:strengthen(50), 70),
  ]
  id = connect(edit plan, west, east, 10, :dirt, bridge: 20, upgrades)
  middle = plan.add_place(:junction, Spot { x: 300, y: 0 })
  split(edit plan, id, middle, :from)
  expect plan.roads.values() == [
    Road {
      name: "Road 1",
      from: middle,
      to: west,
      length: 7.5,
      surface: :dirt,
      bridge: 20,
      upgrades: [
        Upgrade { work: :build, price: 751, year: 4, upkeep: 31 },
        proposed(:strengthen(50), 70),
      ],
    },
    Road {
      name: "Road 2",
      from: east,
      to: middle,
      length: 2.5,
      surface: :dirt,
      upgrades: [Upgrade { work: :build, price: 250, year: 4, upkeep: 10 }],
    },
  ]
}

test "a junction on a road changes no cost" (seed: u64, bridge_side: Side) {
  var plan = random_plan(seed)
  id = plan.roads.keys().first() else return
  (before, paid_before) = (Outcome.of(plan), Outcome.of(Plan { ..plan, interest: 0 }))
  junction = plan.add_place(:junction, Spot { x: 50, y: 0 })
  split(edit plan, id, junction, bridge_side)
  expect plan.is_sound()
  (after, paid_after) = (Outcome.of(plan), Outcome.of(Plan { ..plan, interest: 0 }))
  expect (after.haul_cost, after.timber_lost) == (before.haul_cost, before.timber_lost)

  // With interest, each part's payments are rounded by themselves.
  expect paid_after.total() == paid_before.total()
}

test "the shortest road isn't divided, and the next shortest is" {
  var plan = empty_plan()
  west = plan.add_place(:junction, Spot { x: 0, y: 0 })
  east = plan.add_place(:mill, Spot { x: 400, y: 0 })
  id = connect(edit plan, west, east, 0.1)
  middle = plan.add_place(:junction, Spot { x: each(0, 200, 400), y: 0 })
  before = copy plan
  expect split(edit plan, id, middle, :from) fails Refusal.too_short
  expect plan == before

  plan.roads[id].length = 0.2
  split(edit plan, id, middle, :from)
  expect plan.roads.values().map(road => road.length.units) == [1, 1]
}

test "a road isn't divided at a place that has a road to either of its ends" {
  var plan = empty_plan()
  west = plan.add_place(:junction, Spot { x: 0, y: 0 })
  east = plan.add_place(:mill, Spot { x: 400, y: 0 })
  id = connect(edit plan, west, east, 10)
  middle = plan.add_place(:junction, Spot { x: 200, y: 0 })
  end = each(west, east)
  connect(edit plan, middle, end, 1)
  before = copy plan
  expect split(edit plan, id, middle, each(Side.all)) fails Refusal.joined_to(end)
  expect plan == before
}
