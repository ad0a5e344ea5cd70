// Everything that a plan is made from.
import ./roads { Roads }
import ./tank { Liters, max_liters, plan_days }
import ./towers { Tower }

pub const minutes_per_day = 24 * 60

pub type MinuteOfDay = Int where 0 <= it < minutes_per_day
pub type JobMinutes = Int where 1 <= it <= minutes_per_day
pub type DetourMinutes = Int where 0 <= it <= minutes_per_day
pub type TankerLiters = Int where 1 <= it <= max_liters

pub data Tanker {
  capacity: TankerLiters,
  first_minute: MinuteOfDay,
  last_minute: MinuteOfDay,
  ready_minute: MinuteOfDay,      // the earliest that loading can begin on the first day
  load_minutes: JobMinutes,       // at the depot, before each run
  stop_minutes: JobMinutes,       // at each tower
  nearby_minutes: DetourMinutes,  // the most driving that a top-up may add
}

// The liters that reach the depot by the start of each day, since the day before.
pub type Restocks = [Size; plan_days]

pub data District {
  towers: List<Tower>,
  roads: Roads,
  tanker: Tanker,
  stock: Liters?,  // what the depot starts with, or none if there's as much as is wanted
  restocks: Restocks = [0; plan_days],
}
  // A relay outranks every tower behind it.
  where every relay in towers {
    every tower in relay.behind {
      0 <= tower < towers.size and towers[tower].behind.size < relay.behind.size
    }
  }

// A higher rank is protected first.
pub fn District.rank(self, tower: Int) -> Int { @towers[tower].behind.size }

// All the fuel that has reached the depot by the start of this day, or none if there's no limit.
pub fn District.supply(self, day: Int) -> Int? {
  claim if @stock is some(stock) {
    result is some(liters) and liters == stock + @restocked_by(day)
  }

  (try @stock) + @restocks[..day + 1].sum()
}

pub spec fn District.restocked_by(self, day: Int) -> Int {
  if 0 <= day < plan_days { @restocks[..day + 1].sum() } else { 0 }
}

// Whether this is the last day before a restock, or of the plan. The depot is at its lowest on
// these days, so fuel that isn't missed on any of them isn't missed at all.
pub fn District.is_low_point(self, day: Int) -> Bool {
  day == plan_days - 1 or @restocks[day + 1] > 0
}

pub fn Tanker.daylight_minutes(self) -> Int { @last_minute - @first_minute }

// Whether some of the first day's daylight is gone before the tanker is ready.
pub fn Tanker.starts_late(self) -> Bool { @ready_minute > @first_minute }

pub fn Tanker.first_minute_on(self, day: Int) -> Int {
  if day == 0 and @starts_late() { @ready_minute } else { @first_minute }
}

// A day has none if the tanker is only ready after dark.
pub fn Tanker.working_minutes(self, day: Int) -> Int {
  max(@last_minute - @first_minute_on(day), 0)
}

// How long a run to just this tower takes, or none if no road leads there.
pub fn District.round_trip_minutes(self, tower: Int) -> Int? {
  if not @roads.is_connected(tower) { return none }
  driving = @roads.drive(:depot, :tower(tower)) + @roads.drive(:tower(tower), :depot)
  @tanker.load_minutes + driving + @tanker.stop_minutes
}
