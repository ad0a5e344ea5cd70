// Everything that a plan is made from.
import ./roads { Roads }
import ./tank { Liters, max_liters, plan_days }
import ./towers { Tower }

pub const minutes_per_day = 24 * 60

pub type MinuteOfDay = Int where 0 <= it < minutes_per_day
pub type JobMinutes = Int where 1 <= it <= minutes_per_day
pub type DetourMinutes = Int where 0 <= it <= minutes_per_day
pub type TankerLiters = Int where 1 <= it <= max_liters

// The driver stops work at `begins` on every day, and goes on at `ends`.
pub data Break { begins: MinuteOfDay, ends: MinuteOfDay } where begins < ends

pub data Tanker {
  capacity: TankerLiters,
  first_minute: MinuteOfDay,
  last_minute: MinuteOfDay,
  ready_minute: MinuteOfDay,      // the earliest that loading can begin on the first day
  load_minutes: JobMinutes,       // at the depot, before each run
  stop_minutes: JobMinutes,       // at each tower
  nearby_minutes: DetourMinutes,  // the most driving that a top-up may add
  driver_break: Break? = none,
}

// The liters that reach the depot by the start of each day, since the day before.
pub type Restocks = [Size; plan_days]

pub data District {
  towers: List<Tower>,
  roads: Roads,
  tanker: Tanker,
  stock: Liters?,  // what the depot starts with, or none if there's as much as is wanted
  restocks: Restocks = [0; plan_days],
}
  // A relay outranks every tower behind it.
  where every relay in towers {
    every tower in relay.behind {
      0 <= tower < towers.size and towers[tower].behind.size < relay.behind.size
    }
  }

// A higher rank is protected first.
pub fn District.rank(self, tower: Int) -> Int { @towers[tower].behind.size }

// Groups the towers by rank, highest first. A relay always comes before a tower behind it, since it
// has all of that tower's dependents and one more.
pub fn District.ranks(self) -> List<List<Int>> {
  var by_rank = List.filled(@towers.size, List<Int>())
  for tower in 0..@towers.size { by_rank[@rank(tower)].push(tower) }
  by_rank.filter(rank => not rank.is_empty()).reversed()
}

// All the fuel that has reached the depot by the start of this day, or none if there's no limit.
pub fn District.supply(self, day: Int) -> Int? {
  claim if @stock is some(stock) {
    result is some(liters) and liters == stock + @restocked_by(day)
  }

  (try @stock) + @restocks[..day + 1].sum()
}

pub spec fn District.restocked_by(self, day: Int) -> Int {
  if 0 <= day < plan_days { @restocks[..day + 1].sum() } else { 0 }
}

// Whether this is the last day before a restock, or of the plan. The depot is at its lowest on
// these days, so fuel that isn't missed on any of them isn't missed at all.
pub fn District.is_low_point(self, day: Int) -> Bool {
  day == plan_days - 1 or @restocks[day + 1] > 0
}

// Whether the minute that begins at this time is part of the break.
pub spec fn Tanker.is_break(self, minute: Int) -> Bool {
  @driver_break is some(pause) and pause.begins <= minute < pause.ends
}

// Counts the minutes between two times, one by one, and leaves out those of the break.
pub spec fn Tanker.minutes_worked(self, from: Int, to: Int) -> Int {
  decreases max(to - from, 0)
  claim result
    == max(to - from, 0)
      - if @driver_break is some(pause) {
        max(min(pause.ends, to) - max(pause.begins, from), 0)
      } else {
        0
      }

  if to <= from { return 0 }
  @minutes_worked(from, to - 1) + if @is_break(to - 1) { 0 } else { 1 }
}

// The first time, from this one on, at which the driver isn't on the break.
pub fn Tanker.next_start(self, minute: Int) -> Int {
  pause = @driver_break else return minute
  if pause.begins <= minute < pause.ends { pause.ends } else { minute }
}

// When this much work is done, if it pauses for the break.
pub fn Tanker.done_at(self, from: Int, minutes: Int) -> Int {
  require minutes > 0
  claim @minutes_worked(from, result) == minutes and not @is_break(result - 1)

  starts = @next_start(from)
  done = starts + minutes
  pause = @driver_break else return done
  if starts < pause.begins < done { done + pause.ends - pause.begins } else { done }
}

// The time for work from this minute until dark.
fn Tanker.minutes_left(self, from: Int) -> Int {
  claim result == @minutes_worked(from, @last_minute)

  left = max(@last_minute - from, 0)
  pause = @driver_break else return left
  left - max(min(pause.ends, @last_minute) - max(pause.begins, from), 0)
}

// The time for work in a whole day.
pub fn Tanker.whole_day_working_minutes(self) -> Int { @minutes_left(@first_minute) }

// Whether some of the first day's daylight is gone before the tanker is ready.
pub fn Tanker.starts_late(self) -> Bool { @ready_minute > @first_minute }

pub fn Tanker.first_minute_on(self, day: Int) -> Int {
  if day == 0 and @starts_late() { @ready_minute } else { @first_minute }
}

// A day has none if the tanker is only ready after dark.
pub fn Tanker.working_minutes(self, day: Int) -> Int { @minutes_left(@first_minute_on(day)) }

// The minutes of work in a run to just this tower, or none if no road leads there.
pub fn District.round_trip_minutes(self, tower: Int) -> Int? {
  if not @roads.is_connected(tower) { return none }
  driving = @roads.drive(:depot, :tower(tower)) + @roads.drive(:tower(tower), :depot)
  @tanker.load_minutes + driving + @tanker.stop_minutes
}
