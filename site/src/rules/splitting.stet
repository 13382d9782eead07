// Cuts a road in two, at a place that has been put on it.
import ./plan { Plan }
import ./roads { Road, Upgrade }
import ./units { PlaceId, RoadId, Tenths }

// The two parts are as long as the road was, and their upgrades cost what its did. Returns false,
// and changes nothing, if the road is too short to divide.
pub fn split(edit plan: Plan, id: RoadId, at: PlaceId) -> Bool {
  whole = copy plan.roads[id]
  if whole.length < 0.2 { return false }

  spot = plan.places[at].spot
  before = spot.distance_to(plan.places[whole.from].spot)
  after = spot.distance_to(plan.places[whole.to].spot)
  (near, far) = if before <= after { (whole.from, whole.to) } else { (whole.to, whole.from) }
  fraction = if before == after { 0.5 } else { min(before, after) / (before + after) }
  tenths = whole.length.units
  length = Tenths.units((F64(tenths) * fraction).round().to_int_clamped(1, tenths / 2))
  new_id = plan.join(near, at, length) catch _ { panic("the place is new, so it has no roads") }

  // The longer part keeps the name, and the bridge, which was drawn near the road's middle.
  var longer = Road { ..whole, from: at, to: far, length: whole.length - length }
  edit shorter = plan.roads[new_id]
  shorter.surface = whole.surface
  for edit upgrade in longer.upgrades {
    if upgrade.work is :strengthen(_) { continue }
    share = upgrade.price * length.units / tenths
    upgrade.price -= share
    shorter.upgrades.push(Upgrade { ..upgrade, price: share })
  }

  plan.roads[id] = longer
  true
}
