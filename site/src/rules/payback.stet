// Which upgrades pay for themselves, one at a time and together.
import ./independence
import ./outcome { Outcome, loss }
import ./plan { Plan, UpgradeId, switches_settle_the_plan }
import ./repayment { is_repaid_in, year_repaid }
import ./units { PlaceId, Rate, Year }
import ./valleys { Valley }

part settling

// What one upgrade is worth, with all the others left as they're switched. `cost` is its price and
// its upkeep, and like `saving` it's a value today. `stands` are those whose cost it changes. It
// has a year when it's repaid only if it gains.
pub data Appraisal {
  key id: UpgradeId,
  cost: Int,
  saving: Int,
  repaid: Year?,
  stands: List<PlaceId>,
}

pub fn Appraisal.net(self) -> Int {
  claim result + @cost == @saving

  @saving - @cost
}

// The saving is the fall in haul cost and lost timber, and the gain that's promised is just what
// the switch does to the total. `now` is the plan's outcome, and `flipped` has this switch flipped.
spec fn Appraisal.is_right(self, plan: Plan, now: Outcome, flipped: Outcome) -> Bool {
  (off, on) = if plan.is_on(@id) { (flipped, now) } else { (now, flipped) }
  plan.proposes(@id)
    and @cost == plan.terms().worth(plan.roads[@id.road].upgrades[@id.position])
    and @saving == (off.haul_cost + off.timber_lost) - (on.haul_cost + on.timber_lost)
    and @cost == on.upgrade_cost - off.upgrade_cost
    and if @repaid is some(year) {
      @saving > @cost
        and is_repaid_in(year, plan, plan.roads[@id.road].upgrades[@id.position], off, on)
    }
}

pub fn appraise_all(plan: Plan) -> List<Appraisal> {
  claim result.map(one => one.id) == plan.upgrade_ids()
  claim every one in result {
    one.is_right(plan, Outcome.of(plan), Outcome.of(plan.toggled(one.id)))
  }

  now = Outcome.of(plan)
  plan.upgrade_ids().map(id => appraise(plan, id, now))
}

fn appraise(plan: Plan, id: UpgradeId, now: Outcome) -> Appraisal {
  proved require plan.proposes(id) and now.upgrade_cost == plan.cost_of_chosen()
  claim result.id == id and result.is_right(plan, now, Outcome.of(plan.toggled(id)))

  flipped = Outcome.of(plan.toggled(id))
  if plan.upgrade(id).is_on {
    compare(plan, id, flipped, now)
  } else {
    compare(plan, id, now, flipped)
  }
}

fn compare(plan: Plan, id: UpgradeId, off: Outcome, on: Outcome) -> Appraisal {
  (before, after) = (stand_costs(off, plan.timber_value), stand_costs(on, plan.timber_value))
  cost = plan.terms().cost_of(plan.upgrade(id))
  saving = (off.haul_cost - on.haul_cost) + (off.timber_lost - on.timber_lost)
  Appraisal {
    id,
    cost,
    saving,
    repaid: if saving > cost { year_repaid(plan, plan.upgrade(id), off, on) } else { none },
    stands: before.keys().filter(stand => before[stand] != after[stand]),
  }
}

fn stand_costs(outcome: Outcome, timber_value: Rate) -> Map<PlaceId, Int> {
  Map.of(outcome.dispatches, one => (one.stand, one.haul?.cost else loss(one, timber_value)))
}

// Some upgrades, and the plan's total with just those switched on.
pub data Mix { upgrades: List<UpgradeId>, total: Int }

fn total_with(plan: Plan, chosen: [UpgradeId]) -> Int {
  // The claims below call this too, so it has to be tied to the plan's real costs.
  spec costs = Outcome.of(plan.with_only(chosen))
  claim result == costs.haul_cost + costs.timber_lost + costs.upgrade_cost

  Outcome.of(plan.with_only(chosen)).total()
}

// It names only upgrades that are proposed, and using it gives the total that it promises.
spec fn Mix.is_true_of(self, plan: Plan) -> Bool {
  total_with(plan, @upgrades) returns _
    and total_with(plan, @upgrades) == @total
    and every id in @upgrades { plan.proposes(id) }
}

spec fn Mix.is_no_dearer_than(self, chosen: [UpgradeId], plan: Plan) -> Bool {
  if total_with(plan, chosen) returns total { @total <= total }
}

// Of the plan's other switches, the two choices turn on the same ones.
spec fn differ_only_in(ids: [UpgradeId], a: [UpgradeId], b: [UpgradeId], plan: Plan) -> Bool {
  every id: UpgradeId {
    if plan.proposes(id) and not ids.has(id) { a.has(id) == b.has(id) }
  }
}

// No other setting of these valleys' switches is cheaper, with the rest as they are.
spec fn Mix.is_best_within(self, found: [Valley], plan: Plan) -> Bool {
  every chosen: List<UpgradeId> {
    if differ_only_within(found, chosen, @upgrades, plan) { @is_no_dearer_than(chosen, plan) }
  }
}

spec fn differ_only_within(found: [Valley], a: [UpgradeId], b: [UpgradeId], plan: Plan) -> Bool {
  every id: UpgradeId {
    if plan.proposes(id) and a.has(id) != b.has(id) {
      any valley in found { valley.has_road(plan.roads[id.road]) }
    }
  }
}

// No setting of the switches has a total that's too large to work out.
spec fn never_overflows(plan: Plan) -> Bool {
  every chosen: List<UpgradeId> { total_with(plan, chosen) returns _ }
}

// Each further upgrade doubles the number of mixes, and this many make 4,096.
pub const most_tried_in_full = 12

// Whether `best_mix` is sure to find the best that there is.
pub fn is_exact(plan: Plan, limit: Int = most_tried_in_full) -> Bool {
  plan.upgrade_ids().size <= limit or valleys.hold_every_upgrade(plan, limit)
}

// Upgrades can need each other or replace each other, so the ones that pay alone may not be the
// best mix. This tries every mix of a plan or a valley that has at most `limit` upgrades. Outside
// those, it only makes sure that no single switch helps. It calls `pause` before each try, so that
// a page can stay responsive.
pub fn best_mix(plan: Plan, pause: fn(), limit: Int = most_tried_in_full) -> Mix {
  claim result.is_true_of(plan)
  claim if plan.upgrade_ids().size <= limit
      or (is_exact(plan, limit: limit) and never_overflows(plan)) {
    every chosen: List<UpgradeId> { result.is_no_dearer_than(chosen, plan) }
  }

  claim if never_overflows(plan) { result.is_best_within(valleys.outermost(plan, limit), plan) }

  // However many upgrades there are, the advice is never worse than building nothing.
  claim result.is_no_dearer_than([], plan)

  ids = plan.upgrade_ids()
  if ids.size <= limit { return try_every_mix(plan, ids, [], pause) }
  if is_exact(plan, limit: limit) {
    return settle_valleys(plan, try_mix(plan, [], pause), pause, limit)
  }

  // Starting with everything on finds the upgrades that pay only as a pair.
  (from_none, from_all) = (descend(plan, [], pause), descend(plan, ids, pause))
  refine(plan, if from_all.beats(from_none) { from_all } else { from_none }, pause, limit: limit)
}

// Improves a mix until neither a single switch nor any setting of a small valley would help.
pub fn refine(plan: Plan, start: Mix, pause: fn(), limit: Int = most_tried_in_full) -> Mix {
  claim if start.is_true_of(plan) { result.is_true_of(plan) and result.total <= start.total }
  claim if start.is_true_of(plan) and never_overflows(plan) {
    result.is_best_within(valleys.outermost(plan, limit), plan)
  }

  var best = copy start
  loop {
    settled = settle_valleys(plan, best, pause, limit)
    best = descend(plan, settled.upgrades, pause)
    if not best.beats(settled) { return settled }
  }
}

// No truck drives into a valley, so one valley's switches make no difference to the next one's, and
// a single pass finds the best for them all.
fn settle_valleys(plan: Plan, start: Mix, pause: fn(), limit: Int) -> Mix {
  claim if start.is_true_of(plan) { result.is_true_of(plan) and result.total <= start.total }
  claim if start.is_true_of(plan) and never_overflows(plan) {
    result.is_best_within(valleys.outermost(plan, limit), plan)
  }

  var best = copy start
  found = valleys.outermost(plan, limit)
  proof is_best_within_none(plan, start)
  for at, valley in found {
    // The valleys so far are at their best together, and not just one at a time.
    invariant if start.is_true_of(plan) and never_overflows(plan) {
      best.is_best_within(found[..at], plan)
    }

    free = valley.upgrade_ids(plan)
    next = try_every_mix(plan, free, best.upgrades, pause)
    prove if start.is_true_of(plan) and never_overflows(plan) {
      next.is_best_within(found[..at + 1], plan)
    } by {
      settles_one_more(plan, found, at, free, best, next)
    }

    best = next
  }

  best
}

// A search that isn't exact may have missed the planner's own mix, or one that's a single switch
// away from it. This is the best of those and the one that it found.
pub fn best_known(plan: Plan, appraisals: [Appraisal], found: Mix) -> Mix {
  claim result.total <= found.total
  claim result == found or result.is_true_of(plan)

  best = appraisals.max_by(one => if plan.upgrade(one.id).is_on { -one.net() } else { one.net() })
    else return found
  own = try_mix(plan, plan.switched_on(), () => {})
  nearby = try_mix(plan, plan.toggled(best.id).switched_on(), () => {})
  rival = if nearby.beats(own) { nearby } else { own }
  if rival.beats(found) { rival } else { found }
}

// Of two mixes that cost the same, the one with less to build is better.
fn Mix.beats(self, other: Mix) -> Bool {
  (@total, @upgrades.size) < (other.total, other.upgrades.size)
}

fn try_mix(plan: Plan, take upgrades: List<UpgradeId>, pause: fn()) -> Mix {
  claim result.upgrades == old upgrades
  claim if result.upgrades.all(id => plan.proposes(id)) { result.is_true_of(plan) }

  pause()
  total = total_with(plan, upgrades)
  Mix { upgrades, total }
}

// Tries every setting of the `free` switches, with the rest as they are in `start`.
fn try_every_mix(plan: Plan, free: [UpgradeId], start: [UpgradeId], pause: fn()) -> Mix {
  claim result.is_true_of(plan) and differ_only_in(free, result.upgrades, start, plan)
  claim every chosen: List<UpgradeId> {
    if differ_only_in(free, chosen, start, plan) { result.is_no_dearer_than(chosen, plan) }
  }

  ids = plan.upgrade_ids().filter(id => free.has(id))
  rest = plan.upgrade_ids().filter(id => start.has(id) and not free.has(id))
  var best = try_mix(plan, rest, pause)
  proof stands_for_its_bits(plan, ids, start, 0, best)
  for bits in 1..(1 << ids.size) {
    invariant every chosen: List<UpgradeId> {
      if differ_only_in(ids, chosen, start, plan) and bits_of(ids, chosen) < bits {
        best.is_no_dearer_than(chosen, plan)
      }
    }

    mix = try_mix(plan, rest + pick(ids, bits), pause)
    proof stands_for_its_bits(plan, ids, start, bits, mix)
    if mix.beats(best) { best = mix }
  }

  best
}

fn pick(ids: [UpgradeId], bits: Int) -> List<UpgradeId> {
  claim every id in result { ids.has(id) }
  claim if ids.all_distinct(id => id) {
    every position, id in ids { result.has(id) == has_bit(bits, position) }
  }

  var chosen = List<UpgradeId>()
  for position, id in ids {
    invariant if ids.all_distinct(one => one) {
      every i, one in ids { chosen.has(one) == (i < position and has_bit(bits, i)) }
    }

    if (bits >> position) & 1 == 1 { chosen.push(id) }
  }

  chosen
}

spec fn has_bit(bits: Int, position: Size) -> Bool { (bits >> position) & 1 == 1 }

// The number at which the search reaches this choice of upgrades.
spec fn bits_of(ids: [UpgradeId], chosen: [UpgradeId]) -> Int {
  claim 0 <= result < 1 << ids.size
  claim every position, id in ids { has_bit(result, position) == chosen.has(id) }

  first = ids.first() else return 0
  Int(chosen.has(first)) + 2 * bits_of(ids[1..], chosen)
}

// Trying one mix settles every list of the same upgrades, whatever its order or repeats.
proof fn stands_for_its_bits(
  plan: Plan,
  ids: [UpgradeId],
  start: [UpgradeId],
  bits: Int,
  mix: Mix,
) {
  require mix.is_true_of(plan)
  require differ_only_in(ids, mix.upgrades, start, plan)
  require every position, id in ids { mix.upgrades.has(id) == has_bit(bits, position) }
  claim every chosen: List<UpgradeId> {
    if differ_only_in(ids, chosen, start, plan) and bits_of(ids, chosen) == bits {
      mix.is_no_dearer_than(chosen, plan)
    }
  } by {
    same_switches_cost_the_same(plan, mix, chosen)
  }
}

proof fn same_switches_cost_the_same(plan: Plan, mix: Mix, chosen: [UpgradeId]) {
  require mix.is_true_of(plan)
  require every id: UpgradeId {
    if plan.proposes(id) { mix.upgrades.has(id) == chosen.has(id) }
  }

  claim mix.is_no_dearer_than(chosen, plan)

  if total_with(plan, chosen) returns _ {
    switches_settle_the_plan(plan, plan.with_only(mix.upgrades), plan.with_only(chosen))
  }
}

// Keeps making the one switch that helps most, until none helps.
fn descend(plan: Plan, start: [UpgradeId], pause: fn()) -> Mix {
  spec is_proposed = every id in start { plan.proposes(id) }
  claim if is_proposed {
    result.is_true_of(plan) and result.is_no_dearer_than(start, plan)
  }

  ids = plan.upgrade_ids()
  var best = try_mix(plan, start, pause)
  loop {
    current = copy best.upgrades
    for switched in ids {
      mix = try_mix(plan, ids.filter(id => current.has(id) != (id == switched)), pause)
      if mix.beats(best) { best = mix }
    }

    if best.upgrades == current { return best }
  }
}
