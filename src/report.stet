// Writes a plan out for the engineer and the driver.
import time
import unicode
import zone
import ./district { Break }
import ./order { Order }
import ./plan { Plan }
import ./risk { Risk }
import ./schedule { Stop }
import ./tank { liter, plan_days, watched_days }

fn day_name(start: time.Date, day: Int) -> Text {
  date = start.plus_days(day) else panic("the command refuses a start that's too late")
  zone.format("%a %-d %b", date.start_of_day())
}

// Joins neighboring days, as in "Thu 7 Jan to Sat 9 Jan, Mon 11 Jan".
fn day_ranges(start: time.Date, days: [Int]) -> Text {
  var text = ""
  for day in days {
    if not days.has(day - 1) {
      text += "{if text.is_empty() { "" } else { ", " }}{day_name(start, day)}"
    } else if not days.has(day + 1) {
      text += " to {day_name(start, day)}"
    }
  }

  text
}

pub fn clock(minute: Int) -> Text { "{(minute / 60).zero_pad(2)}:{(minute % 60).zero_pad(2)}" }

fn break_line(driver_break: Break?) -> Text {
  Break { begins, ends } = driver_break else return ""
  "The driver's break is {clock(begins)}-{clock(ends)} each day.\n"
}

fn purpose(stop: Stop) -> Text {
  needed = stop.needed()
  if stop.top_up == 0 { return "needed" }
  if needed == 0 { return "top-up" }
  "{needed.with_commas()} needed + {stop.top_up.with_commas()} top-up"
}

fn runs_table(plan: Plan, start: time.Date) -> Text {
  var rows: List<List<Text>> = [["Run", "Day", "Time", "Place", "Liters"]]
  for index, run in plan.runs {
    if index > 0 { rows.push([]) }
    day = day_name(start, run.day)
    rows.push(["{index + 1}", day, clock(run.starts), "depot", run.loaded.with_commas(), "loaded"])
    for visit in run.visits {
      stop = visit.stop
      name = plan.district.towers[stop.tower].name
      rows.push(["", "", clock(visit.arrives), name, stop.liters.with_commas(), purpose(stop)])
    }

    rows.push(["", "", clock(run.ends), "depot", run.returned.with_commas(), "returned"])
  }

  unicode.format_table(rows, [:right, :left, :left, :left, :right])
}

fn fuel_totals(plan: Plan, start: time.Date) -> Text {
  loaded = plan.runs.sum(run => run.loaded)
  delivered = plan.runs.sum(run => run.delivered())
  returned = plan.runs.sum(run => run.returned)
  var text = "Loaded {loaded.with_commas()} L = delivered {delivered.with_commas()} L"
    + " + returned {returned.with_commas()} L.\n"
  for day, liters in plan.district.restocks {
    if liters > 0 {
      text += "The depot gets {liters.with_commas()} L on {day_name(start, day)}.\n"
    }
  }

  if plan.district.supply(plan_days - 1) is some(supply) {
    text += "The depot has {(supply - delivered).with_commas()} L left of {supply.with_commas()} L.\n"
  }

  text
}

fn order_lines(order: Order?, start: time.Date) -> Text {
  Order { day, liters } = order else return ""
  "Order {liters.with_commas()} L more, to be at the depot by the start of {day_name(start, day)}.\n"
    + "Plan again now with that as a --restock, since it may change the runs from the first day.\n"
}

// Levels are rounded down and burns up, so that no tank looks safer than it is.
fn tanks_table(plan: Plan, start: time.Date) -> Text {
  var rows: List<List<Text>> = [
    ["Tower", "Relays for", "Burn/day", "Reserve", "Start", "Delivered", "End", "Low if left"],
  ]
  for index, tower in plan.district.towers {
    tank = tower.tank
    delivered = plan.deliveries(index)
    figures = [
      tower.behind.size,
      tank.daily_burn.ceil_div(liter),
      tank.reserve,
      tank.opening / liter,
      delivered.sum(),
      tank.mornings(delivered)[plan_days].least / liter,
    ]

    due = tank.mornings(List.filled(plan_days, 0)).find_where(morning => tank.is_at_risk(morning))
    var row: List<Text> = [tower.name]
    row.append(figures.map(figure => figure.with_commas()))
    row.push(if due is some(day) { day_name(start, day) } else { "-" })
    rows.push(row)
  }

  unicode.format_table(rows, [:left, :right, :right, :right, :right, :right, :right])
}

fn risk_entry(plan: Plan, risk: Risk, start: time.Date) -> Text {
  towers = plan.district.towers
  tower = towers[risk.tower]
  var text = "{tower.name} may be at or below its reserve: {day_ranges(start, risk.low_days)}.\n"
  if not risk.dry_days.is_empty() {
    text += "  It may run dry: {day_ranges(start, risk.dry_days)}.\n"
  }

  for cause in risk.causes { text += "  {cause.text}\n" }
  if not tower.behind.is_empty() {
    text += "  It relays for {tower.behind.map(behind => towers[behind].name).join(", ")}.\n"
  }

  text
}

pub fn text(plan: Plan, risks: [Risk], order: Order?, start: time.Date) -> Text {
  tanker = plan.district.tanker
  ready = if tanker.starts_late() { " at {clock(tanker.ready_minute)}" } else { "" }
  var sections: List<Text> = [
    "RUNS from {day_name(start, 0)} {start.year}{ready} to {day_name(start, plan_days - 1)}\n"
      + break_line(tanker.driver_break),
    if plan.runs.is_empty() { "None.\n" } else { runs_table(plan, start) },
    fuel_totals(plan, start) + order_lines(order, start),
    "TANKS, in liters\n",
    tanks_table(plan, start),
    "AT RISK through {day_name(start, watched_days - 1)}\n",
  ]

  for risk in risks { sections.push(risk_entry(plan, risk, start)) }
  if risks.is_empty() { sections.push("None.\n") }
  junctions = plan.district.roads.junctions
  if not junctions.is_empty() {
    sections.push("Taken as junctions, with no tank: {junctions.join(", ")}.\n")
  }

  sections.join("\n")
}
