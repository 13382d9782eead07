// What each upgrade is worth by itself. Choosing among them together is the job of search/.
import ./outcome { Outcome, loss }
import ./plan { Plan, UpgradeId }
import ./repayment { is_repaid_in, year_repaid }
import ./units { PlaceId, Rate, Year }

// What one upgrade is worth, with all the others left as they're switched. `cost` is its price and
// its upkeep, and like `saving` it's a value today. `stands` are those whose cost it changes. It
// has a year when it's repaid only if it gains.
pub data Appraisal {
  key id: UpgradeId,
  cost: Int,
  saving: Int,
  repaid: Year?,
  stands: List<PlaceId>,
}

pub fn Appraisal.net(self) -> Int {
  claim result + @cost == @saving

  @saving - @cost
}

// The saving is the fall in haul cost and lost timber, and the gain that's promised is just what
// the switch does to the total. `now` is the plan's outcome, and `flipped` has this switch flipped.
spec fn Appraisal.is_right(self, plan: Plan, now: Outcome, flipped: Outcome) -> Bool {
  (off, on) = if plan.is_on(@id) { (flipped, now) } else { (now, flipped) }
  plan.proposes(@id)
    and @cost == plan.terms().worth(plan.roads[@id.road].upgrades[@id.position])
    and @saving == (off.haul_cost + off.timber_lost) - (on.haul_cost + on.timber_lost)
    and @cost == on.upgrade_cost - off.upgrade_cost
    and if @repaid is some(year) {
      @saving > @cost
        and is_repaid_in(year, plan, plan.roads[@id.road].upgrades[@id.position], off, on)
    }
}

pub fn appraise_all(plan: Plan) -> List<Appraisal> {
  claim result.map(one => one.id) == plan.upgrade_ids()
  claim every one in result {
    one.is_right(plan, Outcome.of(plan), Outcome.of(plan.toggled(one.id)))
  }

  now = Outcome.of(plan)
  plan.upgrade_ids().map(id => appraise(plan, id, now))
}

fn appraise(plan: Plan, id: UpgradeId, now: Outcome) -> Appraisal {
  proved require plan.proposes(id) and now.upgrade_cost == plan.cost_of_chosen()
  claim result.id == id and result.is_right(plan, now, Outcome.of(plan.toggled(id)))

  flipped = Outcome.of(plan.toggled(id))
  if plan.upgrade(id).is_on {
    compare(plan, id, flipped, now)
  } else {
    compare(plan, id, now, flipped)
  }
}

fn compare(plan: Plan, id: UpgradeId, off: Outcome, on: Outcome) -> Appraisal {
  (before, after) = (stand_costs(off, plan.timber_value), stand_costs(on, plan.timber_value))
  cost = plan.terms().cost_of(plan.upgrade(id))
  saving = (off.haul_cost - on.haul_cost) + (off.timber_lost - on.timber_lost)
  Appraisal {
    id,
    cost,
    saving,
    repaid: if saving > cost { year_repaid(plan, plan.upgrade(id), off, on) } else { none },
    stands: before.keys().filter(stand => before[stand] != after[stand]),
  }
}

fn stand_costs(outcome: Outcome, timber_value: Rate) -> Map<PlaceId, Int> {
  Map.of(outcome.dispatches, one => (one.stand, one.haul?.cost else loss(one, timber_value)))
}
