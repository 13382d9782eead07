// The upgrades that could still be proposed for a road. Their prices are only rough starting
// points, for the planner to replace with real quotes.
import ./roads { Road, Upgrade }
import ./trucks { Truck }
import ./units { Weight }

const building_per_km = 6_000
const gravel_per_km = 5_000
const sealing_per_km = 20_000
const new_bridge = 90_000

pub fn open_to(road: Road, trucks: [Truck]) -> List<Upgrade> {
  var found: List<Upgrade> = [Upgrade { work: :build, price: along(road, building_per_km) }]
  if road.surface is :dirt {
    found.push(Upgrade { work: :resurface(:gravel), price: along(road, gravel_per_km) })
  }

  if road.surface is not :sealed {
    found.push(Upgrade { work: :resurface(:sealed), price: along(road, sealing_per_km) })
  }

  // A stronger bridge is of use only if it lets another of the trucks across.
  for weight in Set.of(trucks.filter_map(truck => Weight.of(truck.loaded_weight()))) {
    if road.bridge is some(limit) and weight > limit {
      found.push(Upgrade { work: :strengthen(weight), price: new_bridge })
    }
  }

  found.filter(new => road.upgrades.all(known => known.work != new.work))
}

fn along(road: Road, per_km: Int) -> Int { road.length.units * per_km / 10 }
