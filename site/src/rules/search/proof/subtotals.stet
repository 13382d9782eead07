// Step 2 of OUTLINE.md: a plan's total is its valleys' subtotals, and a remainder that their
// switches don't change.
import ../../hauls { Dispatch }
import ../../lemmas { sums_add, sums_agree }
import ../../outcome { Outcome, adds_up_by_stand, charge_today, total_of }
import ../../plan { Plan }
import ../../units { PlaceId }
import ../valleys { Valley, are_separate, have_road }
import ./independence { costs_the_same, differ_away_from, is_cut_from }

// These are the dispatches of `switched`, which is the plan with its switches set in some way.
pub spec fn are_best_for(switched: Plan, dispatches: [Dispatch], plan: Plan) -> Bool {
  switched.is_like(plan)
    and dispatches.map(one => one.stand) == plan.stands()
    and every one in dispatches {
      one.is_best(switched) and plan.places.get(one.stand)?.kind == :stand(one.harvest)
    }
}

// What a valley's stands and upgrades add to the plan's total.
pub spec fn subtotal(valley: Valley, switched: Plan, dispatches: [Dispatch], plan: Plan) -> Int {
  dispatches.sum(one => if valley.places.has(one.stand) { charge_today(one, plan) } else { 0 })
    + switched.roads.values()
      .sum(road => if valley.has_road(road) { plan.terms().worth_of_chosen(road) } else { 0 })
}

// What's left of the total without these valleys' subtotals.
spec fn remainder(found: [Valley], switched: Plan, dispatches: [Dispatch], plan: Plan) -> Int {
  dispatches.sum(one => if have_place(found, one.stand) { 0 } else { charge_today(one, plan) })
    + switched.roads.values()
      .sum(road => if have_road(found, road) { 0 } else { plan.terms().worth_of_chosen(road) })
}

spec fn have_place(found: [Valley], id: PlaceId) -> Bool {
  any valley in found { valley.places.has(id) }
}

// The valleys' subtotals are separate parts of the total.
proof fn takes_off_a_subtotal(plan: Plan, found: [Valley], at: Size, a: Plan, in_a: [Dispatch]) {
  require are_separate(found, plan) and at < found.size and a.is_like(plan)
  claim remainder(found[..at], a, in_a, plan)
    == subtotal(found[at], a, in_a, plan) + remainder(found[..at + 1], a, in_a, plan)

  (before, valley, after) = (found[..at], found[at], found[..at + 1])
  prove every id: PlaceId {
    have_place(after, id) == (have_place(before, id) or valley.places.has(id))
      and not (have_place(before, id) and valley.places.has(id))
  }

  prove every _, road in a.roads {
    have_road(after, road) == (have_road(before, road) or valley.has_road(road))
      and not (have_road(before, road) and valley.has_road(road))
  }

  sums_add(
    a.roads.values(),
    road => if have_road(before, road) { 0 } else { plan.terms().worth_of_chosen(road) },
    road => if valley.has_road(road) { plan.terms().worth_of_chosen(road) } else { 0 },
    road => if have_road(after, road) { 0 } else { plan.terms().worth_of_chosen(road) },
  )
}

// The valleys' switches make no difference to what's left.
proof fn have_the_same_remainder(
  plan: Plan,
  found: [Valley],
  a: Plan,
  b: Plan,
  in_a: [Dispatch],
  in_b: [Dispatch],
) {
  require are_separate(found, plan) and are_best_for(a, in_a, plan) and are_best_for(b, in_b, plan)
  require every id, road in plan.roads {
    a.roads.get(id) == b.roads.get(id) or have_road(found, road)
  }

  claim remainder(found, a, in_a, plan) == remainder(found, b, in_b, plan)

  prove is_cut_from(a, plan) and is_cut_from(b, plan)
  prove every i in 0..in_a.size {
    in_a[i].stand == plan.stands()[i] and in_b[i].stand == plan.stands()[i]
  }

  prove every i in 0..in_a.size {
    if not have_place(found, in_a[i].stand) {
      charge_today(in_a[i], plan) == charge_today(in_b[i], plan)
    }
  } by {
    prove differ_away_from(in_a[i].stand, plan, a, b)
    costs_the_same(plan, a, b, in_a[i], in_b[i])
  }

  prove every i, id in plan.roads.keys() {
    a.roads.values()[i] == a.roads[id] and b.roads.values()[i] == b.roads[id]
  }

  sums_agree(
    in_a,
    in_b,
    one => if have_place(found, one.stand) { 0 } else { charge_today(one, plan) },
    one => if have_place(found, one.stand) { 0 } else { charge_today(one, plan) },
  )
  sums_agree(
    a.roads.values(),
    b.roads.values(),
    road => if have_road(found, road) { 0 } else { plan.terms().worth_of_chosen(road) },
    road => if have_road(found, road) { 0 } else { plan.terms().worth_of_chosen(road) },
  )
}

// So if no valley's subtotal is larger, the total isn't. This adds them back, from the last to
// `at`.
proof fn subtotals_add_up(
  plan: Plan,
  found: [Valley],
  at: Size,
  a: Plan,
  b: Plan,
  in_a: [Dispatch],
  in_b: [Dispatch],
) {
  require are_separate(found, plan) and a.is_like(plan) and b.is_like(plan) and at <= found.size
  require remainder(found, a, in_a, plan) == remainder(found, b, in_b, plan)
  require every valley in found {
    subtotal(valley, a, in_a, plan) <= subtotal(valley, b, in_b, plan)
  }

  claim remainder(found[..at], a, in_a, plan) <= remainder(found[..at], b, in_b, plan)
  decreases found.size - at

  // Each side gets this valley's subtotal back.
  if at < found.size {
    subtotals_add_up(plan, found, at + 1, a, b, in_a, in_b)
    takes_off_a_subtotal(plan, found, at, a, in_a)
    takes_off_a_subtotal(plan, found, at, b, in_b)
  }
}

pub proof fn is_no_dearer_in_all(plan: Plan, found: [Valley], a: Plan, b: Plan) {
  require are_separate(found, plan) and a.is_like(plan) and b.is_like(plan)
  require Outcome.of(a) returns _ and Outcome.of(b) returns _
  require every id, road in plan.roads {
    a.roads.get(id) == b.roads.get(id) or have_road(found, road)
  }

  require every valley in found {
    subtotal(valley, a, Outcome.of(a).dispatches, plan)
      <= subtotal(valley, b, Outcome.of(b).dispatches, plan)
  }

  claim total_of(a) <= total_of(b)

  (in_a, in_b) = (Outcome.of(a).dispatches, Outcome.of(b).dispatches)
  have_the_same_remainder(plan, found, a, b, in_a, in_b)
  subtotals_add_up(plan, found, 0, a, b, in_a, in_b)
  is_all_left(plan, found[..0], a)
  is_all_left(plan, found[..0], b)
}

proof fn is_all_left(plan: Plan, found: [Valley], a: Plan) {
  require found.is_empty() and a.is_like(plan) and Outcome.of(a) returns _
  claim total_of(a) == remainder(found, a, Outcome.of(a).dispatches, plan)

  adds_up_by_stand(a)
  sum_same(
    Outcome.of(a).dispatches,
    one => charge_today(one, a),
    one => if have_place(found, one.stand) { 0 } else { charge_today(one, plan) },
  )
  sum_same(
    a.roads.values(),
    road => a.terms().worth_of_chosen(road),
    road => if have_road(found, road) { 0 } else { plan.terms().worth_of_chosen(road) },
  )
}
