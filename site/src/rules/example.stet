// The invented plantation that a first visit opens with.
import ./places { Harvest, Kind, Spot }
import ./plan { Plan }
import ./roads { Road, Season, Surface, Upgrade, Work }
import ./trucks { Truck }
import ./units { Length, Name, PlaceId, Price, RoadId, Tonnage, Weight }

const standard_trucks: List<Truck> = [
  Truck {
    name: "Rigid",
    tare: 10,
    payload: 14,
    handling: 45,
    sealed_rate: 1.90,
    gravel_rate: 2.40,
    dirt_rate: 3.00,
  },
  Truck {
    name: "Semi",
    tare: 15,
    payload: 28,
    handling: 70,
    sealed_rate: 2.50,
    gravel_rate: 3.20,
    dirt_rate: 4.40,
  },
  Truck {
    name: "B-double",
    tare: 21,
    payload: 42,
    handling: 110,
    sealed_rate: 3.00,
    gravel_rate: 4.10,
    dirt_rate: 7.60,
  },
]

pub fn plantation() -> Plan {
  var plan = Plan.blank(standard_trucks, 35)
  sawmill = place(edit plan, "Kestrel Sawmill", 860, 560, :mill)
  pulp_mill = place(edit plan, "Alder Pulp Mill", 110, 600, :mill)
  saddle = place(edit plan, "High Saddle", 130, 110, stand(18_000, :dry, sawmill))
  ridge = place(edit plan, "Cloud Ridge", 470, 70, stand(14_500, :rains, sawmill))
  spur = place(edit plan, "Owl Spur", 670, 90, stand(16_400, :dry, sawmill))
  gully = place(edit plan, "Black Gully", 890, 220, stand(4_100, :rains, none))
  hollow = place(edit plan, "Fern Hollow", 90, 350, stand(9_200, :dry, none))
  flat = place(edit plan, "Long Flat", 510, 590, stand(8_800, :rains, none))
  gate = place(edit plan, "Top Gate", 310, 260, :junction)
  three_ways = place(edit plan, "Three Ways", 550, 320, :junction)
  quarry = place(edit plan, "Quarry", 740, 430, :junction)
  camp = place(edit plan, "Old Camp", 300, 480, :junction)

  saddle_track = road(edit plan, "Saddle Track", saddle, gate, 9.5, :dirt)
  road(edit plan, "Ridge Road", ridge, gate, 8.5, :gravel)
  midland_track = road(edit plan, "Midland Track", gate, three_ways, 10, :dirt)
  skyline_link = road(edit plan, "Skyline Link", ridge, three_ways, 11.5, :gravel)
  road(edit plan, "Spur Road", spur, three_ways, 10.5, :gravel)
  river_road = road(edit plan, "River Road", three_ways, quarry, 9, :gravel, bridge: 25)
  gully_track = road(edit plan, "Gully Track", gully, quarry, 10.5, :dirt)
  road(edit plan, "Mill Road", quarry, sawmill, 7, :sealed)
  camp_road = road(edit plan, "Camp Road", gate, camp, 9, :gravel, bridge: 45)
  road(edit plan, "Fern Track", hollow, camp, 10, :dirt)
  road(edit plan, "Coast Road", camp, pulp_mill, 9, :sealed)
  road(edit plan, "Flat Road", camp, flat, 9.5, :gravel)
  road(edit plan, "Valley Highway", flat, sawmill, 28, :sealed)

  propose(edit plan, saddle_track, :resurface(:gravel), 42_000)
  propose(edit plan, midland_track, :resurface(:gravel), 58_000)
  propose(edit plan, skyline_link, :build, 64_000)
  propose(edit plan, river_road, :strengthen(65), 95_000)
  propose(edit plan, gully_track, :resurface(:gravel), 63_000)
  propose(edit plan, camp_road, :strengthen(65), 75_000)
  plan
}

fn place(edit plan: Plan, name: Name, x: Int, y: Int, kind: Kind) -> PlaceId {
  id = plan.add_place(kind, Spot { x, y })
  plan.places[id].name = name
  id
}

fn stand(tonnes: Tonnage, season: Season, mill: PlaceId?) -> Kind {
  :stand(Harvest { tonnes, season, mill })
}

fn road(
  edit plan: Plan,
  name: Name,
  from: PlaceId,
  to: PlaceId,
  length: Length,
  surface: Surface,
  bridge: Weight? = none,
) -> ignorable RoadId {
  id = RoadId(plan.roads.size + 1)
  plan.roads[id] = Road { name, from, to, length, surface, bridge }
  id
}

fn propose(edit plan: Plan, id: RoadId, work: Work, price: Price) {
  plan.roads[id].upgrades.push(Upgrade { work, price })
}
