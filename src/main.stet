// The command itself, and the only module that reads or prints.
import cli
import io
import system
import time
import ./district { District, MinuteOfDay }
import ./options { Options, minute_of }
import ./order
import ./planner
import ./report
import ./risk
import ./roads
import ./sheet { Mistake }
import ./towers

data BadSheet { file: Text, mistake: Mistake }

// Nigeria is an hour ahead of UTC all year. The clock is read once, so that the date and the time
// can't be from either side of midnight.
fn now_in_nigeria() -> (time.Date, MinuteOfDay) {
  now = Clock.now() + 1h
  (time.date(now), minute_of(time.time_of_day(now)))
}

fn read_district(options: Options, start: time.Date, earliest: MinuteOfDay) -> District {
  all = towers.read(io.read_text(options.towers.path()), start) catch Mistake(mistake) {
    fail BadSheet { file: "{options.towers}", mistake }
  }

  names = all.map(tower => tower.name)
  network = roads.read(io.read_text(options.roads.path()), names) catch Mistake(mistake) {
    fail BadSheet { file: "{options.roads}", mistake }
  }

  tanker = options.to_tanker(earliest)
  restocks = options.restocks_by_day(start)
  District { towers: all, roads: network, tanker, stock: options.stock, restocks }
}

fn report_error(exit_code: u8, message: Str) -> u8 {
  io.report(exit_code, "diesel-runs: {system.unquoted_line(message)}")
}

fn main() -> u8 {
  // The report is given the plan's whole list of risks.
  claim before report.text(shown, listed, _, _) { listed == risk.all(shown) }

  // It's also given the order that those risks call for.
  claim before report.text(shown, listed, ordered, _) {
    ordered == order.needed(shown.district, listed)
  }

  options = cli.read<Options>("diesel-runs") catch e { return cli.report(e) }
  (start, earliest) = if options.start is some(day) { (day, 0) } else { now_in_nigeria() }
  if options.refusal(Env.args(), start) is some(reason) {
    return cli.report(cli.invalid("diesel-runs", reason))
  }

  district = read_district(options, start, earliest) catch e {
    return report_error(2, match e {
      BadSheet(bad) => "{bad.file}, line {bad.mistake.line}: {bad.mistake.message}"
      io.Error(unread) => "{unread.unquoted()}"
    })
  }

  plan = planner.plan_runs(district)
  risks = risk.all(plan)
  to_order = order.needed(plan.district, risks)
  io.with_stdout(add => add(report.text(plan, risks, to_order, start))) catch e {
    return report_error(3, "the plan is incomplete: {e.text()}")
  }

  if risks.is_empty() { 0 } else { 1 }
}
