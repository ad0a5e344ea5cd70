// The command's options: how each is written, and which are refused together.
import cli
import system { Setting }
import time
import ./district { Break, DetourMinutes, JobMinutes, MinuteOfDay, Restocks, Tanker, TankerLiters }
import ./report
import ./tank { Liters, plan_days, watched_days }

// Plans two weeks of tanker runs to the generators of cell towers.
pub data Options {
  towers: cli.File,  // a CSV sheet of towers and their tanks
  roads: cli.File,  // a CSV sheet of road times
  tanker: TankerLiters,  // what the tanker holds
  stock: Liters?,  // what the depot starts with, if it's limited
  restocks: List<Restock>,  // more fuel, from the start of that day
  start: Start?,  // the first day, if it isn't today in Nigeria
  ready: Ready?,  // when loading can begin on the first day; with no --start, it's now
  daylight: Hours<Daylight> = Hours { begins: 7 * 60, ends: 18 * 60 },  // when the tanker may work
  driver_break: Hours<DriverBreak>?,  // the driver's break on each day
  load_minutes: JobMinutes = 30,  // the time to load before each run
  stop_minutes: JobMinutes = 30,  // the time at each tower
  nearby_minutes: DetourMinutes = 30,  // the most driving that a top-up may add
}

Options is cli.Cli {
  towers as "TOWERS"
  roads as "ROADS"
  tanker as "--tanker LITERS"
  stock as "--stock LITERS"
  restocks as "--restock YYYY-MM-DD:LITERS"
  start as "--start YYYY-MM-DD"
  ready as "--ready HH:MM"
  daylight as "--daylight HH:MM-HH:MM"
  driver_break as "--break HH:MM-HH:MM"
}

// Why these options can't be used together, or none if they can. `args` is what they were read
// from, and `start` is the plan's first day.
pub fn Options.refusal(self, args: [Setting], start: time.Date) -> LogLine? {
  // cli can only refuse repeats of every option, and its help would say that a List can be
  // repeated.
  if times_given("--break", args) > 1 { return "--break can only be given once" }

  // A break at night is likely to be meant for the afternoon, as 01:00 for 1 pm.
  if @driver_break is some(pause) {
    if pause.ends <= @daylight.begins or @daylight.ends <= pause.begins {
      return "--break {pause} has no minute within the daylight hours, {@daylight}"
    }
  }

  if @stock is none and not @restocks.is_empty() { return "--restock needs --stock" }
  if @restocks.first_where(restock => restock.date < start) is some(early) {
    return "--restock {early} is before the first day, {start}"
  }

  none
}

fn times_given(option: Str, args: [Setting]) -> Int {
  end = args.find_where(arg => arg == "--") else args.size
  args[..end].count(arg => arg == option or arg.starts_with("{option}="))
}

// `earliest` is when the tanker is ready if there's no --ready.
pub fn Options.to_tanker(self, earliest: MinuteOfDay) -> Tanker {
  Tanker {
    capacity: @tanker,
    first_minute: @daylight.begins,
    last_minute: @daylight.ends,
    ready_minute: @ready?.minute else earliest,
    load_minutes: @load_minutes,
    stop_minutes: @stop_minutes,
    nearby_minutes: @nearby_minutes,
    driver_break: @driver_break.map(hours => Break { begins: hours.begins, ends: hours.ends }),
  }
}

pub fn Options.restocks_by_day(self, start: time.Date) -> Restocks {
  require @restocks.all(restock => restock.date >= start)

  var liters: Restocks = [0; plan_days]
  for restock in @restocks {
    day = restock.date.day_number() - start.day_number()
    if day < plan_days { liters[day] += restock.liters }
  }

  liters
}

type Start = time.Date where it.plus_days(watched_days) is not none, "is too far in the future"

pub data Restock { date: time.Date, liters: Liters }

Restock is Shown {
  fn text(self) -> Text { "{@date}:{@liters}" }
}

pub Restock is FromText {
  misfit = "must be a date and whole liters from 1 to a billion, such as 2027-01-14:5000"

  fn read(text: Str) -> Restock? {
    (date, some(digits)) = text.cut(':') else return none
    liters = try Liters.of(try digits.to_u64())
    if liters > 0 { Restock { date: try time.Date.parse(date), liters } } else { none }
  }
}

pub data Ready { minute: MinuteOfDay }

Ready is Shown {
  fn text(self) -> Text { report.clock(@minute) }
}

pub Ready is FromText {
  misfit = "must be a time, such as 15:00"

  fn read(text: Str) -> Ready? { Ready { minute: try read_minute(text) } }
}

// Part of a day. Its kind only chooses the example that's shown when it can't be read.
pub data Hours<Kind: HoursKind> { begins: MinuteOfDay, ends: MinuteOfDay }

pub trait HoursKind { const misfit: Str }

pub type Daylight {}
pub Daylight is HoursKind { misfit = "must be two times in order, such as 07:00-18:00" }

pub type DriverBreak {}
pub DriverBreak is HoursKind { misfit = "must be two times in order, such as 13:00-14:00" }

Hours<Kind: HoursKind> is Shown {
  fn text(self) -> Text { "{report.clock(@begins)}-{report.clock(@ends)}" }
}

pub Hours<Kind: HoursKind> is FromText {
  misfit = Kind.misfit

  fn read(text: Str) -> Hours<Kind>? {
    (from, to) = text.cut('-')
    (begins, ends) = (try read_minute(from), try read_minute(try to))
    if begins < ends { Hours { begins, ends } } else { none }
  }
}

fn read_minute(text: Str) -> MinuteOfDay? {
  clock = try time.TimeOfDay.parse(text)
  if clock.second > 0 or clock.ms > 0 { return none }
  minute_of(clock)
}

pub fn minute_of(clock: time.TimeOfDay) -> MinuteOfDay { Int(clock.hour) * 60 + clock.minute }
