// The command line, and the only module that reads or prints.
import cli
import io
import system
import time
import ./district {
  Break, DetourMinutes, District, JobMinutes, MinuteOfDay, Restocks, Tanker, TankerLiters,
}
import ./order
import ./planner
import ./report
import ./risk
import ./roads
import ./sheet { Mistake }
import ./tank { Liters, plan_days, watched_days }
import ./towers

// Plans two weeks of tanker runs to the generators of cell towers.
data Options {
  towers: cli.File,  // a CSV sheet of towers and their tanks
  roads: cli.File,  // a CSV sheet of road times
  tanker: TankerLiters,  // what the tanker holds
  stock: Liters?,  // what the depot starts with, if it's limited
  restocks: List<Restock>,  // more fuel, from the start of that day
  start: Start?,  // the first day, if it isn't today in Nigeria
  ready: Ready?,  // when loading can begin on the first day; with no --start, it's now
  daylight: Daylight = Daylight { first: 7 * 60, last: 18 * 60 },  // when the tanker may work
  driver_break: BreakHours?,  // the driver's break on each day
  load_minutes: JobMinutes = 30,  // the time to load before each run
  stop_minutes: JobMinutes = 30,  // the time at each tower
  nearby_minutes: DetourMinutes = 30,  // the most driving that a top-up may add
}

Options is cli.Cli {
  towers as "TOWERS"
  roads as "ROADS"
  tanker as "--tanker LITERS"
  stock as "--stock LITERS"
  restocks as "--restock YYYY-MM-DD:LITERS"
  start as "--start YYYY-MM-DD"
  ready as "--ready HH:MM"
  daylight as "--daylight HH:MM-HH:MM"
  driver_break as "--break HH:MM-HH:MM"
}

type Start = time.Date where it.plus_days(watched_days) is not none, "is too far in the future"

data Restock { date: time.Date, liters: Liters }

Restock is Shown {
  fn text(self) -> Text { "{@date}:{@liters}" }
}

Restock is FromText {
  misfit = "must be a date and whole liters from 1 to a billion, such as 2027-01-14:5000"

  fn read(text: Str) -> Restock? {
    (date, some(digits)) = text.cut(':') else return none
    liters = try Liters.of(try digits.to_u64())
    if liters > 0 { Restock { date: try time.Date.parse(date), liters } } else { none }
  }
}

fn restocks_by_day(options: Options, start: time.Date) -> Restocks {
  var liters: Restocks = [0; plan_days]
  for restock in options.restocks {
    if options.stock is none { fail cli.invalid("diesel-runs", "--restock needs --stock") }
    day = restock.date.day_number() - start.day_number()
    if day < 0 {
      fail cli.invalid("diesel-runs", "--restock {restock} is before the first day, {start}")
    }

    if day < plan_days { liters[day] += restock.liters }
  }

  liters
}

data Ready { minute: MinuteOfDay }

Ready is Shown {
  fn text(self) -> Text { report.clock(@minute) }
}

Ready is FromText {
  misfit = "must be a time, such as 15:00"

  fn read(text: Str) -> Ready? { Ready { minute: try read_minute(text) } }
}

data Daylight { first: MinuteOfDay, last: MinuteOfDay }

Daylight is Shown {
  fn text(self) -> Text { "{report.clock(@first)}-{report.clock(@last)}" }
}

Daylight is FromText {
  misfit = "must be two times in order, such as 07:00-18:00"

  fn read(text: Str) -> Daylight? {
    (first, last) = try read_span(text)
    Daylight { first, last }
  }
}

data BreakHours { pause: Break }

BreakHours is Shown {
  fn text(self) -> Text { "{report.clock(@pause.begins)}-{report.clock(@pause.ends)}" }
}

BreakHours is FromText {
  misfit = "must be two times in order, such as 13:00-14:00"

  fn read(text: Str) -> BreakHours? {
    (begins, ends) = try read_span(text)
    BreakHours { pause: Break { begins, ends } }
  }
}

// cli can only refuse repeats of every option, and its help would say that a List can be repeated.
fn refuse_second_break() {
  var count = 0
  for arg in Env.args() {
    if arg == "--" { break }
    if arg == "--break" or arg.starts_with("--break=") { count += 1 }
  }

  if count > 1 {
    fail cli.invalid("diesel-runs", "--break can only be given once")
  }
}

// A break at night is likely to be meant for the afternoon, as 01:00 for 1 pm.
fn refuse_night_break(options: Options) {
  hours = options.driver_break else return
  daylight = options.daylight
  if hours.pause.ends <= daylight.first or daylight.last <= hours.pause.begins {
    message: LogLine = "--break {hours} has no minute within the daylight hours, {daylight}"
    fail cli.invalid("diesel-runs", message)
  }
}

fn read_span(text: Str) -> (MinuteOfDay, MinuteOfDay)? {
  (from, to) = text.cut('-')
  (first, last) = (try read_minute(from), try read_minute(try to))
  if first < last { (first, last) } else { none }
}

fn read_minute(text: Str) -> MinuteOfDay? {
  clock = try time.TimeOfDay.parse(text)
  if clock.second > 0 or clock.ms > 0 { return none }
  minute_of(clock)
}

fn minute_of(clock: time.TimeOfDay) -> MinuteOfDay { Int(clock.hour) * 60 + clock.minute }

data BadSheet { file: Text, mistake: Mistake }

// Nigeria is an hour ahead of UTC all year. The clock is read once, so that the date and the time
// can't be from either side of midnight.
fn now_in_nigeria() -> (time.Date, MinuteOfDay) {
  now = Clock.now() + 1h
  (time.date(now), minute_of(time.time_of_day(now)))
}

fn read_district(
  options: Options,
  start: time.Date,
  ready_minute: MinuteOfDay,
  restocks: Restocks,
) -> District {
  all = towers.read(io.read_text(options.towers.path()), start) catch Mistake(mistake) {
    fail BadSheet { file: "{options.towers}", mistake }
  }

  names = all.map(tower => tower.name)
  network = roads.read(io.read_text(options.roads.path()), names) catch Mistake(mistake) {
    fail BadSheet { file: "{options.roads}", mistake }
  }

  tanker = Tanker {
    capacity: options.tanker,
    first_minute: options.daylight.first,
    last_minute: options.daylight.last,
    ready_minute,
    load_minutes: options.load_minutes,
    stop_minutes: options.stop_minutes,
    nearby_minutes: options.nearby_minutes,
    driver_break: options.driver_break?.pause,
  }

  District { towers: all, roads: network, tanker, stock: options.stock, restocks }
}

fn report_error(exit_code: u8, message: Str) -> u8 {
  io.report(exit_code, "diesel-runs: {system.unquoted_line(message)}")
}

fn main() -> u8 {
  // The report is given the plan's whole list of risks.
  claim before report.text(shown, listed, _, _) { listed == risk.all(shown) }

  // It's also given the order that those risks call for.
  claim before report.text(shown, listed, ordered, _) {
    ordered == order.needed(shown.district, listed)
  }

  options = cli.read<Options>("diesel-runs") catch e { return cli.report(e) }
  refuse_second_break() catch e { return cli.report(e) }
  refuse_night_break(options) catch e { return cli.report(e) }
  (start, earliest) = if options.start is some(day) { (day, 0) } else { now_in_nigeria() }
  ready_minute = options.ready?.minute else earliest
  restocks = restocks_by_day(options, start) catch e { return cli.report(e) }
  district = read_district(options, start, ready_minute, restocks) catch e {
    return report_error(2, match e {
      BadSheet(bad) => "{bad.file}, line {bad.mistake.line}: {bad.mistake.message}"
      io.Error(unread) => "{unread.unquoted()}"
    })
  }

  plan = planner.plan_runs(district)
  risks = risk.all(plan)
  to_order = order.needed(plan.district, risks)
  io.with_stdout(add => add(report.text(plan, risks, to_order, start))) catch e {
    return report_error(3, "the plan is incomplete: {e.text()}")
  }

  if risks.is_empty() { 0 } else { 1 }
}
