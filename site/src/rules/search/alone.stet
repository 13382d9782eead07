// Searches one valley by itself, on just the part of the plan that its trucks could use.
import ../hauls
import ../lemmas { keep_their_order }
import ../money { Terms }
import ../outcome { bill, charge_today, stands_value }
import ../plan { Plan, UpgradeId }
import ../units { PlaceId }
import ./combinations { cheapest }
import ./proof/cutting_out {
  is_beside, is_clear_of, is_clear_of_a_road, is_served_by, keeps_its_stands,
}
import ./proof/settling { finds_the_least_subtotal, has_the_least_subtotal }
import ./valleys { Valley }

// Picks a valley's upgrades. Each try routes only its own stands, so the rest of the estate doesn't
// slow it.
pub fn settle(
  valley: Valley,
  plan: Plan,
  all: [Valley],
  start: [UpgradeId],
  pause: fn(),
) -> List<UpgradeId> {
  proved require valley.is_in(plan) and every other in all { other.is_in(plan) }
  claim every id in result { plan.proposes(id) and valley.has_road(plan.roads[id.road]) }
  claim has_the_least_subtotal(valley, result, start, plan)

  (part, terms, free) = (part_for(valley, plan, all), plan.terms(), valley.upgrade_ids(plan))
  fixed = part.upgrade_ids().filter(id => start.has(id) and not free.has(id))
  best = cheapest(free, chosen => cost_alone(valley, part, terms, fixed, chosen), pause)
  proof finds_the_least_subtotal(valley, plan, part, start, free, fixed, best.upgrades)
  best.upgrades
}

// The part of the plan that a valley's trucks could use. It has no other stand, and no road of
// another valley. A route needs only roads and mills, so it leaves out the junctions beyond too.
fn part_for(valley: Valley, plan: Plan, all: [Valley]) -> Plan {
  claim if valley.is_in(plan) and every other in all { other.is_in(plan) } {
    is_served_by(valley, result, plan)
  }

  var elsewhere = Set<PlaceId>()
  for other in all {
    invariant every id in elsewhere { is_beside(valley, id, all) }

    if not valley.is_apart_from(other) { continue }
    prove every id in other.places { is_beside(valley, id, all) }
    for id in other.places {
      invariant every one in elsewhere { is_beside(valley, one, all) }

      _ = elsewhere.add(id)
    }
  }

  var part = copy plan
  part.places.retain((id, place) => valley.places.has(id) or place.kind is :mill)
  part.roads.retain((_, road) => not elsewhere.has(road.from) and not elsewhere.has(road.to))
  proof keep_their_order(plan.places, part.places)
  proof keep_their_order(plan.roads, part.roads)
  proof keeps_its_stands(valley, plan, part)
  prove every id, road in plan.roads {
    if valley.is_in(plan)
        and (every other in all { other.is_in(plan) })
        and not part.roads.has(id) {
      is_clear_of(valley, road, plan)
    }
  } by {
    is_clear_of_a_road(valley, plan, all, id)
  }

  part
}

// The valley's subtotal, where the `fixed` upgrades beyond it stay on. The `terms` are the whole
// plan's, since upkeep runs until its last harvest, wherever that is.
pub fn cost_alone(
  valley: Valley,
  part: Plan,
  terms: Terms,
  fixed: [UpgradeId],
  chosen: [UpgradeId],
) -> Int {
  spec tried = with_both(part, fixed, chosen)
  claim result
    == hauls.dispatch_all(tried).sum(one => charge_today(one, part))
      + tried.roads.values()
        .sum(road => if valley.has_road(road) { terms.worth_of_chosen(road) } else { 0 })

  switched = with_both(part, fixed, chosen)
  stands_value(hauls.dispatch_all(switched), part)
    + switched.roads.values().sum(road => if valley.has_road(road) { bill(road, terms) } else { 0 })
}

// The plan with just the `fixed` upgrades and the `chosen` ones switched on.
pub fn with_both(plan: Plan, fixed: [UpgradeId], chosen: [UpgradeId]) -> Plan {
  claim result.is_like(plan)
  claim every id: UpgradeId {
    result.is_on(id) == (plan.proposes(id) and (fixed.has(id) or chosen.has(id)))
  }

  plan.with_only(fixed + chosen)
}
