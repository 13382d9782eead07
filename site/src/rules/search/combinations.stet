// Tries every choice among some upgrades. The choices are numbered, with a bit for each upgrade.
import ../plan { UpgradeId }

// Some upgrades, and whatever cost the caller gave them.
pub data Choice { upgrades: List<UpgradeId>, cost: Int }

// The lower rank is the better. Of two choices that cost the same, that's the one with less to
// build.
pub fn rank(upgrades: [UpgradeId], cost: Int) -> (Int, Size) { (cost, upgrades.size) }

// It calls `pause` before each try.
pub fn cheapest(ids: [UpgradeId], cost_of: pure fn([UpgradeId]) -> Int, pause: fn()) -> Choice {
  claim every id in result.upgrades { ids.has(id) }
  claim costed(result.upgrades, cost_of) returns _
    and costed(result.upgrades, cost_of) == result.cost
  claim every bits in 0..(1 << ids.size) {
    pick(ids, bits) returns _
      and costed(pick(ids, bits), cost_of) returns _
      and result.cost <= costed(pick(ids, bits), cost_of)
  }

  pause()
  var best = pick(ids, 0), least = costed(best, cost_of)
  for bits in 1..(1 << ids.size) {
    invariant every id in best { ids.has(id) }
    invariant costed(best, cost_of) returns _ and costed(best, cost_of) == least
    invariant every earlier in 0..bits {
      pick(ids, earlier) returns _
        and costed(pick(ids, earlier), cost_of) returns _
        and least <= costed(pick(ids, earlier), cost_of)
    }

    pause()
    upgrades = pick(ids, bits)
    cost = costed(upgrades, cost_of)
    if rank(upgrades, cost) < rank(best, least) { (best, least) = (upgrades, cost) }
  }

  Choice { upgrades: best, cost: least }
}

pub fn pick(ids: [UpgradeId], bits: Int) -> List<UpgradeId> {
  claim every id in result { ids.has(id) }
  claim if ids.all_distinct(id => id) {
    every position, id in ids { result.has(id) == has_bit(bits, position) }
  }

  var chosen = List<UpgradeId>()
  for position, id in ids {
    invariant if ids.all_distinct(one => one) {
      every i, one in ids { chosen.has(one) == (i < position and has_bit(bits, i)) }
    }

    if (bits >> position) & 1 == 1 { chosen.push(id) }
  }

  chosen
}

spec fn has_bit(bits: Int, position: Size) -> Bool { (bits >> position) & 1 == 1 }

// The number at which `cheapest` reaches this choice of upgrades.
pub spec fn bits_of(ids: [UpgradeId], chosen: [UpgradeId]) -> Int {
  claim 0 <= result < 1 << ids.size
  claim every position, id in ids { has_bit(result, position) == chosen.has(id) }

  first = ids.first() else return 0
  Int(chosen.has(first)) + 2 * bits_of(ids[1..], chosen)
}

// A claim can say that a named function returns, but can't say that of a closure.
fn costed(upgrades: [UpgradeId], cost_of: pure fn([UpgradeId]) -> Int) -> Int { cost_of(upgrades) }
