// A plan as a file, and its result as a spreadsheet.
import csv
import json
import ./outcome { Outcome }
import ./payback
import ./plan { Plan }
import ./report
import ./units { Tenths }
import ./years
import ../words

pub fn write_plan(plan: Plan) -> Text { json.encode(plan) }

pub fn read_plan(text: Str) -> Plan? {
  claim if result is some(plan) { plan.fits_together() }

  // A truck is added by copying another, so a planner who had none could never haul anything.
  claim if result is some(plan) { plan.trucks.size >= 1 }

  plan = try json.try_decode<Plan>(text)
  if plan.is_sound() { plan } else { none }
}

// Whether a text that `read_plan` refused is a plan with no trucks.
pub fn lacks_trucks(text: Str) -> Bool {
  json.try_decode<Plan>(text) is some(plan) and plan.trucks.is_empty()
}

// Five tables, one under another. The mark at the start tells Excel that the text is UTF-8.
pub fn write_result(plan: Plan) -> Text {
  outcome = Outcome.of(plan)
  var sheet = csv.Writer.for_people(',', [:words])
  write_stands(edit sheet, plan, outcome)
  sheet.write_row([""])
  write_roads(edit sheet, plan, outcome)
  sheet.write_row([""])
  write_upgrades(edit sheet, plan)
  sheet.write_row([""])
  sheet.write_row(
    ["Haul cost ($)", "Upgrades ($)", "Timber lost ($)", "Total ($)"] + basis("These totals", plan)
  )
  sheet.write_row(
    [outcome.haul_cost, outcome.upgrade_cost, outcome.timber_lost, outcome.total()].map(
      amount => "{amount}"
    )
  )
  sheet.write_row([""])
  write_years(edit sheet, plan, outcome)
  "\u{feff}{sheet.take_text()}"
}

fn write_stands(edit sheet: csv.Writer, plan: Plan, outcome: Outcome) {
  sheet.write_row([
    "Stand", "Tonnes", "Season", "Truck", "Mill", "Route", "Distance (km)", "Loads", "Cost ($)",
    "Year", "Roading today ($)", "Cost a tonne ($)",
  ])
  for row in report.stand_rows(plan, outcome) {
    sheet.write_row([
      row.name,
      "{row.tonnes}",
      row.season,
      row.truck else "No route",
      row.mill else "",
      row.route,
      or_blank(row.distance),
      "{row.loads}",
      row.cost.map(cost => "{cost}") else "",
      "{row.year}",
      row.roading.map(cost => "{cost}") else "",
      row.per_tonne.map(cost => "{cost}") else "",
    ])
  }
}

fn write_roads(edit sheet: csv.Writer, plan: Plan, outcome: Outcome) {
  sheet.write_row(["Road", "Length (km)", "Surface", "Bridge (t)", "Dry", "Rains", "Loads"])
  for row in report.road_rows(plan, outcome) {
    sheet.write_row([
      row.name,
      "{row.length}",
      row.surface,
      or_blank(row.bridge),
      "{row.dry}",
      "{row.rains}",
      "{row.loads}",
    ])
  }
}

fn write_upgrades(edit sheet: csv.Writer, plan: Plan) {
  sheet.write_row(
    [
      "Upgrade", "Switch", "Saves ($)", "Costs ($)", "Year ready", "Upkeep ($ a year)",
      "Year repaid",
    ] + basis("Savings and costs", plan)
  )
  for one in payback.appraise_all(plan) {
    upgrade = plan.upgrade(one.id)
    title = words.upgrade(upgrade.work, plan.roads[one.id.road].name)
    sheet.write_row([
      title,
      if upgrade.is_on { "on" } else { "off" },
      "{one.saving}",
      "{one.cost}",
      "{upgrade.year}",
      "{upgrade.upkeep}",
      one.repaid.map(year => "{year}") else "",
    ])
  }
}

fn write_years(edit sheet: csv.Writer, plan: Plan, outcome: Outcome) {
  sheet.write_row([
    "Year",
    "Tonnes hauled",
    "Loads",
    "Haul as paid ($)",
    "Upgrades as paid ($)",
    "Timber lost as paid ($)",
    "Factor",
    "Value today ($)",
  ])
  for row in years.year_rows(plan, outcome) {
    figures = [row.year, row.tonnes, row.loads, row.haul, row.upgrades, row.timber_lost]
    sheet.write_row(figures.map(figure => "{figure}") + ["{row.factor}", "{row.value_today}"])
  }
}

// A note to go on the right of a table's headings.
fn basis(subject: Str, plan: Plan) -> List<Text> {
  if plan.interest == 0 { [] } else { ["{subject} are {words.values_today(plan.interest)}"] }
}

fn or_blank(amount: Tenths?) -> Text { amount.map(known => "{known}") else "" }
