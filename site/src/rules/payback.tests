import ./fixtures {
  add, connect, empty_plan, plan_with_few_upgrades, proposed, shared_bridge_plan, stand,
}

test "a shared bridge pays from both stands' savings, whether it's on or off" {
  var plan = shared_bridge_plan()
  id = plan.upgrade_ids()[0]
  if each(false, true) { plan.toggle(id) }

  // The stands save $180 and $110, so neither would pay the $250 alone.
  expect appraise_all(plan)
    == [Appraisal { id, cost: 250, saving: 290, repaid: 1, stands: [PlaceId(1), PlaceId(2)] }]
}

test "reaching a stranded stand saves its timber, less the cost of hauling it" {
  var plan = empty_plan()
  (pines, mill) = (add(edit plan, stand(30)), add(edit plan, :mill))
  connect(edit plan, pines, mill, 10, upgrades: [proposed(:build, 1000)])
  expect appraise_all(plan).map(one => (one.saving, one.net())) == [(1200 - 80, 120)]
}

test "an appraisal matches what flipping its switch does" (seed: u64) {
  plan = plan_with_few_upgrades(seed)
  for one in appraise_all(plan) {
    others = plan.switched_on().filter(id => id != one.id)
    off = Outcome.of(plan.with_only(others))
    on = Outcome.of(plan.with_only(others + [one.id]))
    expect one.net() == off.total() - on.total()

    // Timber is worth $40 a tonne in these plans.
    for i, before in off.dispatches {
      worth = before.harvest.tonnes * 40
      is_changed = (before.haul?.cost else worth) != (on.dispatches[i].haul?.cost else worth)
      expect one.stands.has(before.stand) == is_changed
    }
  }
}
