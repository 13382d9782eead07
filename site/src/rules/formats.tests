import ./example
import ./fixtures { random_plan, shared_bridge_plan }
import ./units { PlaceId, RoadId }

test "a plan reads back as it was written" (seed: u64) {
  plan = random_plan(seed)
  expect read_plan(write_plan(plan)) == plan
}

// A round trip wouldn't notice a change of format, which would shut out the files that people have.
test "a downloaded file with every part of the format is read" {
  file = [
    `{"places":[[1,{"name":"Mill","spot":{"x":860,"y":560},"kind":"mill"}],`,
    `[2,{"name":"Fork","spot":{"x":-10,"y":0},"kind":"junction"}],`,
    `[3,{"name":"Tōtara","spot":{"x":130,"y":110},`,
    `"kind":{"stand":{"tonnes":61,"season":"rains","mill":1}}}]],`,
    `"roads":[[1,{"name":"Track","from":3,"to":2,"length":9.5,"surface":"dirt","upgrades":[`,
    `{"work":"build","price":100,"is_on":true},`,
    `{"work":{"resurface":"gravel"},"price":20,"is_on":true}]}],`,
    `[2,{"name":"Road","from":2,"to":1,"length":0.5,"surface":"sealed","bridge":24.0,`,
    `"upgrades":[{"work":{"strengthen":65.0},"price":3,"is_on":false}]}]],`,
    `"trucks":[{"name":"Rigid","tare":10.0,"payload":14.0,"handling":45.00,`,
    `"sealed_rate":1.90,"gravel_rate":2.40,"dirt_rate":3.00}],"timber_value":35.00}`,
  ].join("")

  // Five loads cost 45 + 2 × (9.5 × 2.40 + 0.5 × 1.90) each.
  costs = read_plan(file).map(plan => Outcome.of(plan))
  expect costs?.haul_cost == 463 and costs?.upgrade_cost == 120
}

test "a damaged plan isn't read" {
  var plan = shared_bridge_plan()
  expect read_plan(write_plan(plan).replace(`"tonnes":100`, `"tonnes":-100`)) is none
  plan.roads[RoadId(1)].to = PlaceId(99)
  expect read_plan(write_plan(plan)) is none
  expect read_plan(each("", `{}`, "[1]")) is none
}

test "a file isn't read if a year, an upkeep or the rate is out of range" {
  file = write_plan(fixtures.dated_plan_with(fixtures.river_bridge, 7, upkeep: 5))
  (good, bad) = each(
    (`"year":9`, `"year":31`),
    (`"year":9`, `"year":0`),
    (`"year":7`, `"year":31`),
    (`"upkeep":5`, `"upkeep":-5`),
    (`"upkeep":5`, `"upkeep":1000000001`),
    (`"interest":8.0`, `"interest":25.1`),
    (`"interest":8.0`, `"interest":-0.1`),
  )
  expect read_plan(file) is not none and read_plan(file.replace(good, bad)) is none
}

test "the spreadsheet has the stands, the roads, the upgrades, the totals and the years" {
  var plan = shared_bridge_plan()
  plan.toggle(plan.upgrade_ids()[0])
  plan.roads[RoadId(2)].surface = :dirt
  lines = write_result(plan).replace("\"", "").replace("\u{feff}", "").replace("\r", "")
  expect lines.trim() == """
    Stand,Tonnes,Season,Truck,Mill,Route,Distance (km),Loads,Cost ($),Year,Roading today ($),Cost a tonne ($)
    Stand 1,100,dry,Large,Mill 1,Road 1 > Road 3,10.0,4,320,1,250,5.70
    Stand 2,61,rains,No route,,,,0,,1,,

    Road,Length (km),Surface,Bridge (t),Dry,Rains,Loads
    Road 1,2.0,Gravel,,4,0,4
    Road 2,2.0,Dirt,,0,0,0
    Road 3,8.0,Gravel,50.0,4,0,4

    Upgrade,Switch,Saves ($),Costs ($),Year ready,Upkeep ($ a year),Year repaid
    50 t bridge on Road 3,on,180,250,1,0,

    Haul cost ($),Upgrades ($),Timber lost ($),Total ($)
    320,250,2440,3010

    Year,Tonnes hauled,Loads,Haul as paid ($),Upgrades as paid ($),Timber lost as paid ($),Factor,Value today ($)
    1,100,4,320,250,2440,1.0000,3010
    """
}

test "a stand's row ends with its roading and its cost a tonne, or with blanks if it has none" {
  var plan = example.plantation()
  expect stand_line(plan, "High Saddle").ends_with(",264916,1,0,14.72")
  expect stand_line(plan, "Black Gully").ends_with(",0,,1,,")
  plan.toggle(fixtures.gully_gravel)
  expect stand_line(plan, "Black Gully").ends_with(",23334,1,63000,21.06")
  plan.places[PlaceId(6)].kind = fixtures.stand(0, :rains)
  expect stand_line(plan, "Black Gully").ends_with(",0,0,1,,")
}

fn stand_line(plan: Plan, name: Str) -> Text {
  lines = write_result(plan).replace("\"", "").lines().map(line => Text(line.trim()))
  lines.first_where(line => line.starts_with(name)) else panic("each stand has a row")
}

test "a dated plan's spreadsheet has its years and upkeep, and says which figures are values today" {
  plan = fixtures.dated_plan_with(fixtures.gully_gravel, 2, upkeep: 2000)
  lines = write_result(plan).replace("\"", "").lines().map(line => Text(line.trim()))
  for line in [
    "Black Gully,4100,rains,B-double,Kestrel Sawmill,Gully Track > Mill Road,17.5,98,23334,3,69826,25.56",
    "Gravel Gully Track,on,103019,69826,2,2000,3",
    "Haul cost ($),Upgrades ($),Timber lost ($),Total ($),These totals are values today, at 8% interest",
    "564952,69826,0,634778",
    "5,0,0,0,2000,0,0.7350,1470",
  ] {
    expect lines.has(line)
  }

  expect lines.any(
    line => line.ends_with("Year repaid,Savings and costs are values today, at 8% interest")
  )
  expect lines.last() == "9,18000,643,264916,2000,0,0.5403,144215"
}
