import ./fixtures {
  dated_plan, dated_plan_with, empty_plan, gully_gravel, random_plan, river_bridge,
}
import ./hauls

fn rows_of(plan: Plan) -> List<YearRow> { year_rows(plan, Outcome.of(plan)) }

expect rows_of(empty_plan()) == []

test "each harvest year has a row, with its factor and its value today" {
  expect rows_of(dated_plan()).map(row => "{row.year} {row.factor} {row.value_today}") == [
    "1 1.0000 50799", "2 0.9259 61838", "3 0.8573 123023", "4 0.7938 157403", "6 0.6806 131774",
    "9 0.5403 143134",
  ]
}

test "a price after the last harvest adds just its own row, and a price of nothing adds none" {
  var plan = dated_plan_with(river_bridge, 12, upkeep: 2000)
  expect rows_of(plan)[..6] == rows_of(dated_plan())
  expect rows_of(plan)[6..].map(row => (row.year, row.upgrades, row.value_today))
    == [(12, 95_000, 40_746)]
  plan.upgrade(river_bridge).price = 0
  expect rows_of(plan) == rows_of(dated_plan())
}

test "upkeep gives every year a row, through the last harvest" {
  rows = rows_of(dated_plan_with(gully_gravel, 2, upkeep: 2000))
  expect rows.map(row => row.upgrades) == [0, 65_000, 2000, 2000, 2000, 2000, 2000, 2000, 2000]
  expect rows[4].year == 5 and rows[4].value_today == 1470
}

// A slow model, which writes each payment into a book. Timber is worth $40 a tonne in these plans.
fn model_rows(plan: Plan) -> List<YearRow> {
  var book = List.filled_by(31, year => YearRow {
    year,
    tonnes: 0,
    loads: 0,
    haul: 0,
    upgrades: 0,
    timber_lost: 0,
    value_today: 0,
    factor: money.factor(plan.interest, max(year, 1)),
  })

  var payments = List<(Int, Int)>(), last_harvest = 0
  for one in hauls.dispatch_all(plan) {
    edit row = book[one.harvest.year]
    last_harvest = max(last_harvest, row.year)
    payments.push((row.year, one.haul?.cost else (one.harvest.tonnes * 40)))
    if one.haul is some(haul) {
      row.tonnes += one.harvest.tonnes
      row.loads += haul.loads
      row.haul += haul.cost
    } else {
      row.timber_lost += one.harvest.tonnes * 40
    }
  }

  for id in plan.switched_on() {
    upgrade = plan.upgrade(id)
    var bills: List<(Int, Int)> = [(upgrade.year, upgrade.price)]
    for year in upgrade.year..=last_harvest { bills.push((year, upgrade.upkeep)) }
    for (year, amount) in bills.filter(bill => bill.1 > 0) {
      book[year].upgrades += amount
      payments.push((year, amount))
    }
  }

  for (year, amount) in payments {
    book[year].value_today += Factor.units(amount * book[year].factor.units).to_int(:half_up)
  }

  book.filter(row => payments.any(payment => payment.0 == row.year))
}

test "the rows are what writing down each payment finds, and add up to the total" (seed: u64) {
  plan = random_plan(seed)
  expect rows_of(plan) == model_rows(plan)
  expect rows_of(plan).sum(row => row.value_today) == Outcome.of(plan).total()
}
