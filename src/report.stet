// Writes a plan out for the engineer and the driver.
import time
import unicode
import zone
import ./plan { Plan }
import ./tank { plan_days }

fn day_name(start: time.Date, day: Int) -> Text {
  date = start.plus_days(day) else panic("the command refuses a start that's too late")
  zone.format("%a %-d %b", date.start_of_day())
}

pub fn clock(minute: Int) -> Text { "{(minute / 60).zero_pad(2)}:{(minute % 60).zero_pad(2)}" }

fn runs_table(plan: Plan, start: time.Date) -> Text {
  var rows: List<List<Text>> = [["Run", "Day", "Time", "Place", "Liters"]]
  for index, run in plan.runs {
    if index > 0 { rows.push([]) }
    day = day_name(start, run.day)
    rows.push(["{index + 1}", day, clock(run.starts), "depot", run.loaded.with_commas(), "loaded"])
    for visit in run.visits {
      name = plan.district.towers[visit.stop.tower].name
      rows.push(["", "", clock(visit.arrives), name, visit.stop.liters.with_commas(), "needed"])
    }

    rows.push(["", "", clock(run.ends), "depot", run.returned.with_commas(), "returned"])
  }

  unicode.format_table(rows, [:right, :left, :left, :left, :right])
}

fn fuel_totals(plan: Plan) -> Text {
  loaded = plan.runs.sum(run => run.loaded)
  delivered = plan.runs.sum(run => run.delivered())
  returned = plan.runs.sum(run => run.returned)
  var text = "Loaded {loaded.with_commas()} L = delivered {delivered.with_commas()} L"
    + " + returned {returned.with_commas()} L.\n"
  if plan.district.stock is some(stock) {
    text += "The depot has {(stock - delivered).with_commas()} L left of {stock.with_commas()} L.\n"
  }

  text
}

pub fn text(plan: Plan, start: time.Date) -> Text {
  title = "RUNS from {day_name(start, 0)} {start.year} to {day_name(start, plan_days - 1)}\n"
  runs = if plan.runs.is_empty() { "None.\n" } else { runs_table(plan, start) }
  [title, runs, fuel_totals(plan)].join("\n")
}
