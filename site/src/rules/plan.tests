import ./fixtures { add, connect, empty_plan, proposed, random_plan, stand }

test "new places get names that aren't taken" {
  var plan = empty_plan()
  first = add(edit plan, :junction)
  _ = add(edit plan, :junction)
  _ = add(edit plan, :mill)
  plan.remove_place(first)
  _ = add(edit plan, :junction)
  expect plan.places.values().map(place => Text(place.name))
    == ["Junction 2", "Mill 1", "Junction 1"]
}

test "a road needs two different places that aren't joined yet" {
  var plan = empty_plan()
  (a, b) = (add(edit plan, :junction), add(edit plan, :mill))
  connect(edit plan, a, b, 1)
  expect plan.join(a, a, 1) fails JoinRefusal.same_place
  expect plan.join(b, a, 1) fails JoinRefusal.already_joined
  expect plan.join(a, PlaceId(9), 1) fails JoinRefusal.unknown_place
  expect plan.roads.size == 1
}

test "removing a mill removes its roads and frees its stands" {
  var plan = empty_plan()
  (mill, other) = (add(edit plan, :mill), add(edit plan, :mill))
  pines = add(edit plan, stand(10, mill: mill))
  gums = add(edit plan, stand(10, mill: other))
  connect(edit plan, pines, mill, 1)
  kept = connect(edit plan, pines, other, 1)
  plan.remove_place(mill)
  expect plan.roads.keys() == [kept]
  expect plan.places[pines].kind == stand(10) and plan.places[gums].kind == stand(10, mill: other)
}

test "with_only switches the others off" {
  var plan = empty_plan()
  (a, b) = (add(edit plan, :junction), add(edit plan, :mill))
  connect(edit plan, a, b, 1, upgrades: [proposed(:build, 1), proposed(:resurface(:sealed), 2)])
  ids = plan.upgrade_ids()
  plan.toggle(ids[0])
  expect plan.switched_on() == [ids[0]]
  expect plan.with_only([ids[1]]).switched_on() == [ids[1]]
}

test "a plan stays sound when a place is removed" (seed: u64) {
  var plan = random_plan(seed)
  expect plan.is_sound()
  plan.remove_place(PlaceId(1 + Int(seed % 6)))
  expect plan.is_sound()
}

test "a plan whose parts don't fit isn't sound" {
  var plan = empty_plan()
  (a, b) = (add(edit plan, :junction), add(edit plan, :mill))
  id = connect(edit plan, a, b, 1)
  match each(0..5) {
    0 => plan.roads[id].to = PlaceId(9)
    1 => plan.roads[id].to = a
    2 => plan.roads[RoadId(9)] = plan.roads[id]
    3 => plan.roads[RoadId(9)] = Road { ..plan.roads[id], from: b, to: a }
    else => _ = add(edit plan, stand(10, mill: a))
  }

  expect not plan.is_sound()
}
