// Plans for the tests of the rules.
import random
import ./example
import ./places { Harvest, Kind, Place, Spot }
import ./plan { Plan, UpgradeId }
import ./roads { Season, Surface, Upgrade, Work }
import ./trucks { Truck }
import ./units { Length, PlaceId, Price, RoadId, Tenths, Tonnage, Weight, Year }

// It weighs 20 t loaded, and a kilometer of gravel costs it $4 out and back.
pub const small = Truck {
  name: "Small",
  tare: 10,
  payload: 10,
  handling: 10,
  sealed_rate: 1,
  gravel_rate: 2,
  dirt_rate: 3,
}

// It weighs 50 t loaded, and a kilometer of gravel costs it $6 out and back.
pub const large = Truck {
  name: "Large",
  tare: 20,
  payload: 30,
  handling: 20,
  sealed_rate: 2,
  gravel_rate: 3,
  dirt_rate: 5,
}

pub fn empty_plan() -> Plan { Plan.blank([small, large], 40) }

pub fn add(edit plan: Plan, kind: Kind) -> PlaceId { plan.add_place(kind, Spot { x: 0, y: 0 }) }

pub fn stand(tonnes: Tonnage, season: Season = :dry, mill: PlaceId? = none) -> Kind {
  :stand(Harvest { tonnes, season, mill })
}

pub fn proposed(work: Work, price: Price) -> Upgrade { Upgrade { work, price } }

pub fn connect(
  edit plan: Plan,
  from: PlaceId,
  to: PlaceId,
  length: Length,
  surface: Surface = :gravel,
  bridge: Weight? = none,
  upgrades: List<Upgrade> = [],
) -> ignorable RoadId {
  id = plan.join(from, to, length) catch _ { panic("these places can't be joined") }
  edit road = plan.roads[id]
  (road.surface, road.bridge, road.upgrades) = (surface, bridge, upgrades)
  id
}

// Two mills, three stands and a junction, with about half of the possible roads. The numbers come
// from short lists, so that routes tie and trucks meet a bridge's limit exactly.
pub fn random_plan(seed: u64) -> Plan {
  var dice = random.new(seed), plan = empty_plan()
  mills: List<PlaceId?> = [add(edit plan, :mill), add(edit plan, :mill), none, none]
  _ = add(edit plan, :junction)
  for _ in 0..3 {
    tonnes = [0, 7, 30, 31, 500, 999][dice.below(6)]
    _ = add(edit plan, stand(tonnes, Season.all[dice.below(2)], mills[dice.below(4)]))
  }

  for from in plan.places.keys() {
    for to in plan.places.keys() {
      if Int(from) < Int(to) and dice.below(2) == 0 {
        add_random_road(edit plan, edit dice, from, to)
      }
    }
  }

  spread_over_years(edit plan, edit dice)
  plan
}

// Every mix of a whole random plan would take too long to try.
pub fn plan_with_few_upgrades(seed: u64) -> Plan {
  var plan = random_plan(seed), room = 5
  for _, edit road in plan.roads {
    road.upgrades.truncate(min(room, road.upgrades.size))
    room -= road.upgrades.size
  }

  plan
}

// A third of the plans keep their starting values. In the rest, years often tie.
fn spread_over_years(edit plan: Plan, edit dice: random.Rng) {
  if dice.below(3) == 0 { return }
  plan.interest = Tenths.units([0, 1, 80, 250][dice.below(4)])
  years: List<Year> = [1, 1, 2, 3, 3, 5, 30]
  for _, edit place in plan.places {
    if edit place.kind is :stand(harvest) { harvest.year = years[dice.below(years.size)] }
  }

  for _, edit road in plan.roads {
    for edit upgrade in road.upgrades {
      (upgrade.year, upgrade.upkeep) = (years[dice.below(years.size)], dice.below(3) * 7)
    }
  }
}

const some_bridges: List<Weight?> = [none, none, 19.9, 20, 49.9, 50]

const some_works: List<Work> = [
  :build, :resurface(:gravel), :resurface(:sealed), :strengthen(20), :strengthen(50),
]

fn add_random_road(edit plan: Plan, edit dice: random.Rng, from: PlaceId, to: PlaceId) {
  var upgrades = List<Upgrade>()
  for _ in 0..dice.below(3) {
    work = some_works[dice.below(some_works.size)]
    upgrades.push(Upgrade { work, price: dice.below(8) * 150, is_on: dice.below(2) == 0 })
  }

  length = Tenths.units(25 * (1 + dice.below(6)))
  (surface, bridge) = (Surface.all[dice.below(3)], some_bridges[dice.below(some_bridges.size)])
  connect(edit plan, from, to, length, surface, bridge, upgrades)
}

// Two stands of 100 t and 61 t reach the mill over one weak bridge, which $250 would strengthen.
// Each is 10 km of gravel from the mill. The second is cut in the rains.
pub fn shared_bridge_plan() -> Plan {
  var plan = empty_plan()
  (pines, gums) = (add(edit plan, stand(100)), add(edit plan, stand(61, :rains)))
  (fork, mill) = (add(edit plan, :junction), add(edit plan, :mill))
  connect(edit plan, pines, fork, 2)
  connect(edit plan, gums, fork, 2)
  connect(edit plan, fork, mill, 8, bridge: 20, upgrades: [proposed(:strengthen(50), 250)])
  plan
}

// A square grid of places, of which every third is a stand, with a mill at two corners.
pub fn grid_plan(side: Int, upgrade_count: Int) -> Plan {
  var plan = empty_plan(), dice = random.new(1)
  for n in 0..side * side {
    kind: Kind = if n == 0 or n == side * side - 1 {
      :mill
    } else if n % 3 == 0 {
      stand(5000, Season.all[dice.below(2)])
    } else {
      :junction
    }

    here = plan.add_place(kind, Spot { x: n % side * 240, y: n / side * 240 })
    if n % side > 0 {
      connect(edit plan, here, PlaceId(n), 4, Surface.all[dice.below(3)])
    }

    if n >= side {
      connect(edit plan, here, PlaceId(n + 1 - side), 3, bridge: some_bridges[dice.below(6)])
    }
  }

  for id in dice.sample(plan.roads.keys(), upgrade_count) {
    plan.roads[id].upgrades.push(proposed(:resurface(:sealed), 2000))
  }

  plan
}

// A stand could be reached by two new roads, or for much more by ten. With a cheap seal for the
// first road that's 13 upgrades, and the search settles on the ten.
pub fn two_ways_plan() -> Plan {
  var plan = empty_plan()
  (pines, fork, mill) =
    (add(edit plan, stand(300)), add(edit plan, :junction), add(edit plan, :mill))
  upgrades = [proposed(:build, 1000), proposed(:resurface(:sealed), 10)]
  connect(edit plan, pines, fork, 5, upgrades: upgrades)
  connect(edit plan, fork, mill, 5, upgrades: [proposed(:build, 100)])
  var here = pines
  for n in 1..=10 {
    next = if n == 10 { mill } else { add(edit plan, :junction) }
    connect(edit plan, here, next, 1, upgrades: [proposed(:build, 500)])
    here = next
  }

  plan
}

// Proposes a chain of gravel roads through new junctions, with one road for each price.
pub fn propose_way(edit plan: Plan, from: PlaceId, to: PlaceId, length: Length, prices: [Price]) {
  var here = from
  for n, price in prices {
    next = if n == prices.size - 1 { to } else { add(edit plan, :junction) }
    connect(edit plan, here, next, length, upgrades: [proposed(:build, price)])
    here = next
  }
}

// Each valley has one stand with two ways out: two roads for $25,000, or three for $45,000. They
// end at the mill, or else at a junction from which a trunk road to the mill is proposed.
pub fn forked_valleys(count: Int, has_trunk: Bool = false) -> Plan {
  var plan = Plan.blank(example.plantation().trucks, 35)
  mill = add(edit plan, :mill)
  end = if has_trunk { add(edit plan, :junction) } else { mill }
  if has_trunk { propose_way(edit plan, end, mill, 10, [50_000]) }
  for _ in 0..count {
    pines = add(edit plan, stand(4200))
    propose_way(edit plan, pines, end, 5, [20_000, 5000])
    propose_way(edit plan, pines, end, 3, [15_000, 15_000, 15_000])
  }

  plan
}

// Ten junctions lie in a line between two mills. From each that's listed, a chain of dirt roads
// runs through stands that are cut a year apart, and gravel is proposed for each road.
pub fn dated_chains(junctions: [Int], chain_length: Int = 12) -> Plan {
  var plan = Plan.blank(example.plantation().trucks, 35, interest: 7)
  for v in 0..=11 {
    here = plan.add_place(if v is 0 | 11 { :mill } else { :junction }, Spot { x: 200 * v, y: 0 })
    if v > 0 { connect(edit plan, PlaceId(v), here, 5, :sealed) }
  }

  for v in junctions {
    var last = PlaceId(v + 1)
    for k in 1..=chain_length {
      harvest = Harvest {
        tonnes: 1000 * v,
        season: if k % 2 == 0 { :rains } else { :dry },
        year: k,
      }

      next = plan.add_place(:stand(harvest), Spot { x: 200 * v, y: 150 * k })
      gravel = Upgrade { work: :resurface(:gravel), price: 10_000 * k, year: k }
      connect(edit plan, last, next, 4, :dirt, upgrades: [gravel])
      last = next
    }
  }

  plan
}

pub const all_ten: List<Int> = [1, 2, 3, 4, 5, 6, 7, 8, 9, 10]

// About nine places, each hung on an earlier one by a road, by two proposed ways or by nothing. So
// there are valleys side by side and inside each other, loops, more mills, and parts that are cut
// off.
pub fn random_estate(seed: u64) -> Plan {
  var dice = random.new(seed), plan = empty_plan()
  mills: List<PlaceId?> = [add(edit plan, :mill), none]
  while plan.places.size < 8 and plan.upgrade_ids().size < 6 {
    earlier = dice.sample(plan.places.keys(), min(2, plan.places.size))
    harvest = stand([31, 500][dice.below(2)], Season.all[dice.below(2)], mills[dice.below(2)])
    here = add(edit plan, if dice.below(8) == 0 { :mill } else { harvest })
    match dice.below(8) {
      0 => {}
      1 => for there in earlier { add_random_road(edit plan, edit dice, there, here) }
      2..=4 => add_random_road(edit plan, edit dice, earlier[0], here)
      else => for _ in 0..2 {
        propose_way(edit plan, here, earlier[0], 5, [dice.below(9) * 100, dice.below(9) * 100])
      }
    }
  }

  spread_over_years(edit plan, edit dice)
  plan
}

// The example at 8%, with its six stands cut in six different years.
pub fn dated_plan() -> Plan {
  var plan = Plan { ..example.plantation(), interest: 8 }
  years: List<Year> = [9, 4, 6, 3, 2, 1]
  for n, year in years {
    if edit plan.places[PlaceId(3 + n)].kind is :stand(harvest) { harvest.year = year }
  }

  plan
}

pub const river_bridge = UpgradeId { road: RoadId(6), position: 0 }
pub const gully_gravel = UpgradeId { road: RoadId(7), position: 0 }

// The dated plan, with one upgrade switched on.
pub fn dated_plan_with(id: UpgradeId, year: Year, upkeep: Price = 0) -> Plan {
  var plan = dated_plan()
  plan.upgrade(id) = Upgrade { ..plan.upgrade(id), is_on: true, year, upkeep }
  plan
}

// The example twice over, side by side, with seven more stands in a row below: 31 places.
pub fn crowded_plan() -> Plan {
  var plan = example.plantation()
  for id, place in example.plantation().places {
    spot = Spot { x: place.spot.x + 950, y: place.spot.y }
    plan.places[PlaceId(Int(id) + 12)] = Place { ..place, name: "Far {place.name}", spot }
  }

  for id, road in example.plantation().roads {
    (from, to) = (PlaceId(Int(road.from) + 12), PlaceId(Int(road.to) + 12))
    plan.roads[RoadId(Int(id) + 13)] = roads.Road { ..road, from, to, upgrades: [] }
  }

  var last = PlaceId(13)
  for n in 0..7 {
    next = plan.add_place(stand(3000), Spot { x: 1700 - 130 * n, y: 780 })
    connect(edit plan, last, next, 2)
    last = next
  }

  connect(edit plan, PlaceId(1), PlaceId(14), 8)
  plan
}
