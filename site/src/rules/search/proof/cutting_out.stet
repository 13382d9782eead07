// Step 3 of OUTLINE.md: a valley has the same subtotal on its own part of the plan as on the whole.
import ../../hauls { Dispatch }
import ../../lemmas { filter_then_map, filters_agree, sums_agree }
import ../../money { Terms }
import ../../outcome { charge_today }
import ../../plan { Plan }
import ../../roads { Road }
import ../../units { PlaceId, RoadId }
import ../valleys { Valley }
import ./independence { costs_the_same, differ_away_from, is_cut_from }
import ./subtotals { are_best_for, subtotal }

// All that the proof of the search needs to know about a valley's part of the plan.
pub spec fn is_served_by(valley: Valley, part: Plan, plan: Plan) -> Bool {
  identical(part, Plan { ..plan, places: part.places, roads: part.roads })
    and (every id: PlaceId {
      is_kept = valley.places.has(id) or plan.places.get(id)?.kind == :mill
      part.places.get(id) == if is_kept { plan.places.get(id) } else { none }
    })
    and part.stands() == plan.stands().filter(id => valley.places.has(id))
    and part.roads.keys() == plan.roads.keys().filter(id => part.roads.has(id))
    and (every id, road in part.roads { plan.roads.get(id) == road })
    and every id, road in plan.roads { part.roads.has(id) or is_clear_of(valley, road, plan) }
}

// The road is another valley's, and not this one's.
pub spec fn is_clear_of(valley: Valley, road: Road, plan: Plan) -> Bool {
  not valley.has_road(road) and any other: Valley {
    other.is_in(plan)
      and other.has_road(road)
      and every id in other.places { not valley.places.has(id) }
  }
}

// The place is in another valley, which lies apart from this one.
pub spec fn is_beside(valley: Valley, id: PlaceId, all: [Valley]) -> Bool {
  any other in all {
    other.places.has(id)
      and not other.places.has(valley.mouth)
      and every one in other.places { not valley.places.has(one) }
  }
}

pub proof fn is_clear_of_a_road(valley: Valley, plan: Plan, all: [Valley], id: RoadId) {
  require valley.is_in(plan) and plan.roads.has(id) and every other in all { other.is_in(plan) }
  require is_beside(valley, plan.roads[id].from, all) or is_beside(valley, plan.roads[id].to, all)
  claim is_clear_of(valley, plan.roads[id], plan)
}

pub proof fn keeps_its_stands(valley: Valley, plan: Plan, part: Plan) {
  require part.places.keys() == plan.places.keys().filter(id => part.places.has(id))
  require every id, place in part.places { plan.places.get(id) == place }
  require every id, place in plan.places {
    if place.kind is :stand(_) { part.places.has(id) == valley.places.has(id) }
  }

  claim part.stands() == plan.stands().filter(id => valley.places.has(id))

  filters_agree(
    plan.places.keys(),
    id => part.places.has(id),
    id => is_stand(part, id),
    id => is_stand(plan, id),
    id => valley.places.has(id),
  )
}

spec fn is_stand(plan: Plan, id: PlaceId) -> Bool { plan.places.get(id)?.kind is some(:stand(_)) }

// A valley's subtotal can be worked out on its own part of the plan.
pub proof fn has_the_same_subtotal(
  valley: Valley,
  plan: Plan,
  part: Plan,
  a: Plan,
  b: Plan,
  in_a: [Dispatch],
  in_b: [Dispatch],
) {
  require is_served_by(valley, part, plan)
  require are_best_for(a, in_a, plan) and are_best_for(b, in_b, part)
  require every id, road in part.roads {
    a.roads.get(id) == b.roads.get(id) or is_clear_of(valley, road, plan)
  }

  claim subtotal(valley, a, in_a, plan) == subtotal(valley, b, in_b, plan)

  prove is_cut_from(a, plan) and is_cut_from(b, plan)
  prove every id, road in plan.roads {
    a.roads.get(id) == b.roads.get(id) or is_clear_of(valley, road, plan)
  }

  stands_cost_the_same(valley, plan, a, b, in_a, in_b)
  filter_same(plan.roads.keys(), id => part.roads.has(id), id => b.roads.has(id))
  roads_cost_the_same(valley, plan.terms(), a, b)
}

proof fn stands_cost_the_same(
  valley: Valley,
  plan: Plan,
  a: Plan,
  b: Plan,
  in_a: [Dispatch],
  in_b: [Dispatch],
) {
  require is_cut_from(a, plan) and is_cut_from(b, plan)
  require every id, road in plan.roads {
    a.roads.get(id) == b.roads.get(id) or is_clear_of(valley, road, plan)
  }

  require in_b.map(one => one.stand)
    == in_a.map(one => one.stand).filter(id => valley.places.has(id))
  require every one in in_a {
    one.is_best(a) and plan.places.get(one.stand)?.kind == :stand(one.harvest)
  }

  require every one in in_b {
    one.is_best(b) and plan.places.get(one.stand)?.kind == :stand(one.harvest)
  }

  claim in_a.sum(one => if valley.places.has(one.stand) { charge_today(one, plan) } else { 0 })
    == in_b.sum(one => if valley.places.has(one.stand) { charge_today(one, plan) } else { 0 })

  own = in_a.filter(one => valley.places.has(one.stand))
  filter_then_map(in_a, one => one.stand, id => valley.places.has(id))
  prove every i in 0..own.size {
    own[i].stand == in_b[i].stand and charge_today(own[i], plan) == charge_today(in_b[i], plan)
  } by {
    prove own[i].stand == in_b[i].stand and valley.places.has(own[i].stand)
    prove differ_away_from(own[i].stand, plan, a, b)
    costs_the_same(plan, a, b, own[i], in_b[i])
  }

  sums_agree(
    own,
    in_b,
    one => charge_today(one, plan),
    one => if valley.places.has(one.stand) { charge_today(one, plan) } else { 0 },
  )
}

proof fn roads_cost_the_same(valley: Valley, terms: Terms, a: Plan, b: Plan) {
  require b.roads.keys() == a.roads.keys().filter(id => b.roads.has(id))
  require every id, road in a.roads {
    if valley.has_road(road) { b.roads.get(id) == road }
  }

  require every id, road in b.roads {
    if valley.has_road(road) { a.roads.get(id) == road }
  }

  claim a.roads.values()
      .sum(road => if valley.has_road(road) { terms.worth_of_chosen(road) } else { 0 })
    == b.roads.values()
      .sum(road => if valley.has_road(road) { terms.worth_of_chosen(road) } else { 0 })

  prove a.roads.values()
      .sum(road => if valley.has_road(road) { terms.worth_of_chosen(road) } else { 0 })
    == a.roads.keys().sum(id => bill_in(valley, terms, a, id))
  prove b.roads.values()
      .sum(road => if valley.has_road(road) { terms.worth_of_chosen(road) } else { 0 })
    == b.roads.keys().sum(id => bill_in(valley, terms, b, id))

  sum_same(
    a.roads.keys(),
    id => bill_in(valley, terms, a, id),
    id => if b.roads.has(id) { bill_in(valley, terms, b, id) } else { 0 },
  )
}

spec fn bill_in(valley: Valley, terms: Terms, plan: Plan, id: RoadId) -> Int {
  if plan.roads.get(id) is some(road) and valley.has_road(road) {
    terms.worth_of_chosen(road)
  } else {
    0
  }
}
