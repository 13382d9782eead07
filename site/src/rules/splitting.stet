// Cuts a road in two, at a place that has been put on it.
import ./plan { Plan }
import ./roads { Road, Upgrade, Work, charged, quoted, upkeep_of }
import ./units { PlaceId, RoadId, Tenths, Year }

// One of a road's two parts, named for the end of the road that it keeps.
pub type Side = from | to

// Two places have one road between them at most, so neither end may have a road to the cut yet.
pub type Refusal = too_short | joined_to(end: PlaceId)

// The two parts are as long as the road was, and their upgrades cost what its did.
pub fn split(edit plan: Plan, id: RoadId, at: PlaceId, bridge_side: Side) {
  claim if old plan.fits_together() { plan.fits_together() }
  claim succeeds
    == ((old plan.roads).get(id) is some(road)
      and road.length >= 0.2
      and every _, other in old plan.roads {
        not other.joins(at, road.from) and not other.joins(at, road.to)
      })

  claim if fails { identical(plan, old plan) }

  // There's one new road, which with this one makes up the old, and no other road changes.
  claim if succeeds { plan.roads.size == (old plan.roads).size + 1 }
  claim every other, road in old plan.roads { other == id or plan.roads.get(other) == road }
  claim every other, road in plan.roads {
    (old plan.roads).has(other) or are_parts_of((old plan.roads)[id], plan.roads[id], road)
  }

  claim every other, road in plan.roads {
    (old plan.roads).has(other)
      or meet_at(at, (old plan.roads)[id], plan.roads[id], road, bridge_side)
  }

  claim identical(plan, Plan { ..old plan, roads: plan.roads })

  whole = copy plan.roads[id]
  if whole.length < 0.2 { fail Refusal.too_short }
  if plan.road_between(at, whole.from) is not none { fail Refusal.joined_to(whole.from) }
  if plan.road_between(at, whole.to) is not none { fail Refusal.joined_to(whole.to) }

  spot = plan.places[at].spot
  before = spot.distance_to(plan.places[whole.from].spot)
  after = spot.distance_to(plan.places[whole.to].spot)

  // The name stays with the bridge, or else with the longer part. The other part is a new road.
  keeps_from = if whole.bridge is none { before > after } else { bridge_side is :from }
  (kept_end, other_end, cut_off) = if keeps_from {
    (whole.from, whole.to, after)
  } else {
    (whole.to, whole.from, before)
  }

  fraction = if before == after { 0.5 } else { cut_off / (before + after) }
  tenths = whole.length.units
  length = Tenths.units((F64(tenths) * fraction).round().to_int_clamped(1, tenths - 1))
  new_id = plan.join(other_end, at, length) catch _ { panic("neither end has a road to the cut") }

  prove if old plan.fits_together() {
    at != kept_end and every _, road in plan.roads {
      not road.joins(at, kept_end) and not road.joins(kept_end, at)
    }
  }

  var kept = Road { ..whole, from: at, to: kept_end, length: whole.length - length }
  edit added = plan.roads[new_id]
  added.surface = whole.surface
  added.upgrades = take_shares(edit kept.upgrades, length.units, tenths)
  plan.roads[id] = kept
}

// Takes `part` of the `whole` out of each job that runs the length of the road.
fn take_shares(edit upgrades: List<Upgrade>, part: Int, whole: Int) -> List<Upgrade> {
  claim quoted(upgrades) + quoted(result) == quoted(old upgrades)
  claim charged(upgrades) + charged(result) == charged(old upgrades)
  claim upkeep_of(upgrades) + upkeep_of(result) == upkeep_of(old upgrades)
  claim share_the_jobs(old upgrades, upgrades, result)

  var shares = List<Upgrade>()
  for edit upgrade in upgrades {
    invariant quoted(upgrades) + quoted(shares) == quoted(old upgrades)
    invariant charged(upgrades) + charged(shares) == charged(old upgrades)
    invariant upkeep_of(upgrades) + upkeep_of(shares) == upkeep_of(old upgrades)

    if upgrade.work is :strengthen(_) { continue }
    (price, upkeep) = (upgrade.price * part / whole, upgrade.upkeep * part / whole)
    upgrade.price -= price
    upgrade.upkeep -= upkeep
    shares.push(Upgrade { ..upgrade, price, upkeep })
  }

  shares
}

// No kilometer or bridge is lost, and no upgrade comes to be charged twice.
spec fn are_parts_of(whole: Road, kept: Road, added: Road) -> Bool {
  kept.length.units + added.length.units == whole.length.units
    and kept.surface == whole.surface
    and added.surface == whole.surface
    and kept.bridge == whole.bridge
    and added.bridge is none
    and charged(kept.upgrades) + charged(added.upgrades) == charged(whole.upgrades)
    and quoted(kept.upgrades) + quoted(added.upgrades) == quoted(whole.upgrades)
    and upkeep_of(kept.upgrades) + upkeep_of(added.upgrades) == upkeep_of(whole.upgrades)
    and share_the_jobs(whole.upgrades, kept.upgrades, added.upgrades)
}

// Both parts need the work that the road did, in the same year, so neither comes to be built or
// resurfaced for nothing. Only a bridge's upgrades aren't shared.
spec fn share_the_jobs(whole: [Upgrade], kept: [Upgrade], added: [Upgrade]) -> Bool {
  jobs(kept) == jobs(whole)
    and jobs(added) == jobs(whole.filter(one => one.work is not :strengthen(_)))
}

spec fn jobs(upgrades: [Upgrade]) -> [(Work, Bool, Year)] {
  upgrades.map(one => (one.work, one.is_on, one.year))
}

// The parts lead from the cut to the road's two ends, with any bridge on the side that was given.
spec fn meet_at(cut: PlaceId, whole: Road, kept: Road, added: Road, bridge_side: Side) -> Bool {
  keeps_from = kept.joins(whole.from, cut) and added.joins(cut, whole.to)
  keeps_to = added.joins(whole.from, cut) and kept.joins(cut, whole.to)
  if whole.bridge is none { return keeps_from or keeps_to }
  if bridge_side is :from { keeps_from } else { keeps_to }
}
