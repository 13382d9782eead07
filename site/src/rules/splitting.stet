// Cuts a road in two, at a place that has been put on it.
import ./plan { Plan }
import ./roads { Road, Upgrade, charged, quoted }
import ./units { PlaceId, RoadId, Tenths }

// The two parts are as long as the road was, and their upgrades cost what its did. Returns false,
// and changes nothing, if the road is too short to divide.
pub fn split(edit plan: Plan, id: RoadId, at: PlaceId) -> Bool {
  spec is_new = every _, road in old plan.roads { road.from != at and road.to != at }
  claim if old plan.fits_together() and is_new { plan.fits_together() }
  claim result == ((old plan.roads).get(id) is some(road) and road.length >= 0.2)
  claim if not result { identical(plan, old plan) }

  // There's one new road, which with this one makes up the old, and no other road changes.
  claim if result { plan.roads.size == (old plan.roads).size + 1 }
  claim every other, road in old plan.roads { other == id or plan.roads.get(other) == road }
  claim every other, road in plan.roads {
    (old plan.roads).has(other) or are_parts_of((old plan.roads)[id], plan.roads[id], road)
  }

  whole = copy plan.roads[id]
  if whole.length < 0.2 { return false }

  spot = plan.places[at].spot
  before = spot.distance_to(plan.places[whole.from].spot)
  after = spot.distance_to(plan.places[whole.to].spot)
  (near, far) = if before <= after { (whole.from, whole.to) } else { (whole.to, whole.from) }
  fraction = if before == after { 0.5 } else { min(before, after) / (before + after) }
  tenths = whole.length.units
  length = Tenths.units((F64(tenths) * fraction).round().to_int_clamped(1, tenths / 2))
  new_id = plan.join(near, at, length) catch _ { panic("the place is new, so it has no roads") }

  // The longer part keeps the name, and the bridge, which was drawn near the road's middle.
  var longer = Road { ..whole, from: at, to: far, length: whole.length - length }
  edit shorter = plan.roads[new_id]
  shorter.surface = whole.surface
  shorter.upgrades = take_shares(edit longer.upgrades, length.units, tenths)
  plan.roads[id] = longer
  true
}

// Takes `part` of the `whole` out of each job that runs the length of the road.
fn take_shares(edit upgrades: List<Upgrade>, part: Int, whole: Int) -> List<Upgrade> {
  claim quoted(upgrades) + quoted(result) == quoted(old upgrades)
  claim charged(upgrades) + charged(result) == charged(old upgrades)

  var shares = List<Upgrade>()
  for edit upgrade in upgrades {
    invariant quoted(upgrades) + quoted(shares) == quoted(old upgrades)
    invariant charged(upgrades) + charged(shares) == charged(old upgrades)

    if upgrade.work is :strengthen(_) { continue }
    share = upgrade.price * part / whole
    upgrade.price -= share
    shares.push(Upgrade { ..upgrade, price: share })
  }

  shares
}

// No kilometer or bridge is lost, and no upgrade comes to be charged twice.
spec fn are_parts_of(whole: Road, longer: Road, shorter: Road) -> Bool {
  longer.length.units + shorter.length.units == whole.length.units
    and longer.surface == whole.surface
    and shorter.surface == whole.surface
    and longer.bridge == whole.bridge
    and shorter.bridge is none
    and charged(longer.upgrades) + charged(shorter.upgrades) == charged(whole.upgrades)
    and quoted(longer.upgrades) + quoted(shorter.upgrades) == quoted(whole.upgrades)
}
