// Which upgrades pay for themselves, one at a time and together.
import ./outcome { Outcome, loss }
import ./plan { Plan, UpgradeId }
import ./units { PlaceId }
import ./hauls

// What one upgrade is worth, with all the others left as they're switched. `stands` are those whose
// cost it changes.
pub data Appraisal { key id: UpgradeId, price: Int, saving: Int, stands: List<PlaceId> }

pub fn Appraisal.net(self) -> Int { @saving - @price }

pub fn appraise_all(plan: Plan) -> List<Appraisal> {
  as_switched = stand_costs(plan)
  plan.upgrade_ids().map(id => {
    var flipped = copy plan
    flipped.toggle(id)
    upgrade = plan.upgrade(id)
    if upgrade.is_on {
      compare(id, upgrade.price, stand_costs(flipped), as_switched)
    } else {
      compare(id, upgrade.price, as_switched, stand_costs(flipped))
    }
  })
}

fn compare(
  id: UpgradeId,
  price: Int,
  before: Map<PlaceId, Int>,
  after: Map<PlaceId, Int>,
) -> Appraisal {
  saving = before.values().sum() - after.values().sum()
  Appraisal {
    id,
    price,
    saving,
    stands: before.keys().filter(stand => before[stand] != after[stand]),
  }
}

fn stand_costs(plan: Plan) -> Map<PlaceId, Int> {
  Map.of(
    hauls.dispatch_all(plan),
    one => (one.stand, one.haul?.cost else loss(one, plan.timber_value)),
  )
}

// Some upgrades, and the plan's total with just those switched on.
pub data Mix { upgrades: List<UpgradeId>, total: Int }

// Each further upgrade doubles the number of mixes, and this many make 4,096.
pub const most_tried_in_full = 12

// Upgrades can need each other or replace each other, so the ones that pay alone may not be the
// best mix. This tries every mix if there are at most `limit` upgrades. With more, it finds a mix
// that no single switch improves. It calls `pause` before each try, so that a page can stay
// responsive.
pub fn best_mix(plan: Plan, pause: fn(), limit: Int = most_tried_in_full) -> Mix {
  ids = plan.upgrade_ids()
  if ids.size <= limit { return try_every_mix(plan, pause) }

  // Starting with everything on finds the upgrades that pay only as a pair.
  (from_none, from_all) = (descend(plan, [], pause), descend(plan, ids, pause))
  if from_all.beats(from_none) { from_all } else { from_none }
}

// Of two mixes that cost the same, the one with less to build is better.
fn Mix.beats(self, other: Mix) -> Bool {
  (@total, @upgrades.size) < (other.total, other.upgrades.size)
}

fn try_mix(plan: Plan, take upgrades: List<UpgradeId>, pause: fn()) -> Mix {
  pause()
  total = Outcome.of(plan.with_only(upgrades)).total()
  Mix { upgrades, total }
}

fn try_every_mix(plan: Plan, pause: fn()) -> Mix {
  ids = plan.upgrade_ids()
  var best = try_mix(plan, [], pause)
  for bits in 1..(1 << ids.size) {
    var chosen = List<UpgradeId>()
    for position, id in ids {
      if (bits >> position) & 1 == 1 { chosen.push(id) }
    }

    mix = try_mix(plan, chosen, pause)
    if mix.beats(best) { best = mix }
  }

  best
}

// Keeps making the one switch that helps most, until none helps.
fn descend(plan: Plan, start: [UpgradeId], pause: fn()) -> Mix {
  ids = plan.upgrade_ids()
  var best = try_mix(plan, start, pause)
  loop {
    current = copy best.upgrades
    for switched in ids {
      mix = try_mix(plan, ids.filter(id => current.has(id) != (id == switched)), pause)
      if mix.beats(best) { best = mix }
    }

    if best.upgrades == current { return best }
  }
}
