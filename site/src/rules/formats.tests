import ./fixtures { random_plan, shared_bridge_plan }
import ./units { PlaceId, RoadId }

test "a plan reads back as it was written" (seed: u64) {
  plan = random_plan(seed)
  expect read_plan(write_plan(plan)) == plan
}

test "a damaged plan isn't read" {
  var plan = shared_bridge_plan()
  expect read_plan(write_plan(plan).replace(`"tonnes":100`, `"tonnes":-100`)) is none
  plan.roads[RoadId(1)].to = PlaceId(99)
  expect read_plan(write_plan(plan)) is none
  expect read_plan(each("", `{}`, "[1]")) is none
}

test "the spreadsheet has the stands, the roads, the upgrades and the totals" {
  var plan = shared_bridge_plan()
  plan.toggle(plan.upgrade_ids()[0])
  plan.roads[RoadId(2)].surface = :dirt
  lines = write_result(plan).replace("\"", "").replace("\u{feff}", "").replace("\r", "")
  expect lines.trim() == """
    Stand,Tonnes,Season,Truck,Mill,Route,Distance (km),Loads,Cost ($)
    Stand 1,100,dry,Large,Mill 1,Road 1 > Road 3,10.0,4,320
    Stand 2,61,rains,No route,,,,0,

    Road,Length (km),Surface,Bridge (t),Dry,Rains,Loads
    Road 1,2.0,Gravel,,4,0,4
    Road 2,2.0,Dirt,,0,0,0
    Road 3,8.0,Gravel,50.0,4,0,4

    Upgrade,Switch,Saves ($),Costs ($)
    50 t bridge on Road 3,on,180,250

    Haul cost ($),Upgrades ($),Timber lost ($),Total ($)
    320,250,2440,3010
    """
}
