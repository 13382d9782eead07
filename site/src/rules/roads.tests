fn road(surface: Surface, bridge: Weight? = none, upgrades: List<Upgrade> = []) -> Road {
  Road { name: "Road", from: PlaceId(1), to: PlaceId(2), length: 5, surface, bridge, upgrades }
}

fn on(work: Work) -> Upgrade { Upgrade { work, price: 100, is_on: true } }
fn off(work: Work) -> Upgrade { Upgrade { work, price: 100 } }

test "only dirt closes, and only in the rains" {
  expect road(:dirt).admits(40, :dry, 1)
  expect not road(:dirt).admits(40, :rains, 1)
  expect road(each(Surface.gravel, Surface.sealed)).admits(40, :rains, 1)
}

test "a bridge holds exactly its limit" {
  expect road(:sealed, bridge: 42.5).admits(42.5, :dry, 1)
  expect not road(:sealed, bridge: 42.5).admits(42.6, :dry, 1)
}

test "an upgrade counts only while it's switched on" {
  expect not road(:gravel, upgrades: [off(:build)]).admits(40, :dry, 1)
  expect road(:gravel, upgrades: [on(:build)]).admits(40, :dry, 1)
  expect not road(:dirt, upgrades: [off(:resurface(:gravel))]).admits(40, :rains, 1)
  expect road(:dirt, upgrades: [on(:resurface(:gravel))]).admits(40, :rains, 1)
  expect not road(:dirt, bridge: 20, upgrades: [off(:strengthen(50))]).admits(40, :dry, 1)
  expect road(:dirt, bridge: 20, upgrades: [on(:strengthen(50))]).admits(40, :dry, 1)
}

test "of several upgrades the best counts, and none makes a road worse" {
  both = road(:dirt, bridge: 20, upgrades: [on(:strengthen(60)), on(:strengthen(45))])
  expect both.planned_limit(1) == 60
  expect road(:dirt, bridge: 20, upgrades: [on(:strengthen(10))]).planned_limit(1) == 20
  expect road(:dirt, upgrades: [on(:strengthen(10))]).planned_limit(1) is none
  expect road(:sealed, upgrades: [on(:resurface(:gravel))]).planned_surface(1) == :sealed
}

test "an upgrade counts from the start of its year" {
  year = each(1, 3, 4, 5, 30)
  (surface, bridge, work) = each(
    (Surface.gravel, Weight(40), Work.build),
    (Surface.dirt, Weight(40), Work.resurface(:gravel)),
    (Surface.gravel, Weight(20), Work.strengthen(50)),
  )
  expect road(surface, bridge, [Upgrade { ..on(work), year: 4 }]).admits(40, :rains, year)
    == (year >= 4)
}
