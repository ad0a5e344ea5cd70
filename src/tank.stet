// Projects one tank, a day at a time. Nobody knows when in a day the grid will fail, so a level is
// a range that covers every timing.

// Runs are planned for this many days, which are numbered from 0.
pub const plan_days = 14

// A delivery only protects the days after it, so the next plan can't protect its own first day.
// This plan watches that day too.
pub const watched_days = plan_days + 1

// A Volume counts ten-thousandths of a liter, which makes a burn rate times an outage exact.
pub const liter = 10_000

// The limit is far above any real tank or depot, and only keeps the sums from overflowing.
pub const max_liters = 1_000_000_000

pub type Liters = Int where 0 <= it <= max_liters
pub type Volume = Int where 0 <= it <= max_liters * liter

// `opening` is what the tank holds at the start of day 0.
pub data Tank { capacity: Liters, reserve: Liters, daily_burn: Volume, opening: Volume }
  where reserve < capacity and opening <= capacity * liter

// What a tank holds at the start of a day. The two only differ once it may have run dry, since a
// generator that has stopped burns nothing.
pub data Level { least: Int, most: Int }

pub fn Tank.next_morning(self, morning: Level, delivered: Int) -> Level {
  Level {
    least: max(morning.least + delivered * liter - @daily_burn, 0),
    most: max(morning.most - @daily_burn, 0) + delivered * liter,
  }
}

// Returns the level on each morning, given the liters that are delivered on each day. That includes
// the morning after the last day.
pub fn Tank.mornings(self, delivered: [Int]) -> List<Level> {
  claim result.size == delivered.size + 1
  claim result[0].least == @opening and result[0].most == @opening
  claim every day in 0..delivered.size {
    result[day + 1] == @next_morning(result[day], delivered[day])
  }

  var levels: List<Level> = [Level { least: @opening, most: @opening }]
  levels.reserve(delivered.size)
  for day, liters in delivered { levels.push(@next_morning(levels[day], liters)) }
  levels
}

// Whether the tank reaches its reserve on this day, if the whole outage comes before any tanker.
pub fn Tank.is_at_risk(self, morning: Level) -> Bool {
  morning.least - @daily_burn <= @reserve * liter
}

pub fn Tank.may_run_dry(self, morning: Level) -> Bool { morning.least <= @daily_burn }

pub fn Tank.days_to_burn(self, volume: Int) -> F64 {
  if @daily_burn == 0 { F64.infinity() } else { F64(volume) / F64(@daily_burn) }
}

// The whole liters that fit on this day, even if the tanker comes before any outage.
pub fn Tank.room(self, morning: Level) -> Int {
  (@capacity * liter - morning.most).floor_div(liter)
}

// Whether every day's delivery fits.
pub fn Tank.holds(self, delivered: [Int]) -> Bool {
  levels = @mornings(delivered)
  for day, liters in delivered {
    if liters > @room(levels[day]) { return false }
  }

  true
}

// How many more liters fit on this day, leaving room for the deliveries after it.
pub fn Tank.extra_room(self, delivered: [Int], day: Int) -> Int {
  levels = @mornings(delivered)
  var room = @room(levels[day]) - delivered[day]
  for later in day + 1..delivered.size {
    if delivered[later] > 0 { room = min(room, @room(levels[later]) - delivered[later]) }
  }

  room
}

// How many more liters the tank needs on `day` to stay above its reserve all through `due`.
pub fn Tank.lacking(self, delivered: [Int], day: Int, due: Int) -> Int {
  require day < due

  levels = @mornings(delivered)
  if not @is_at_risk(levels[due]) { return 0 }
  left = levels[day].least + delivered[day..due].sum() * liter - (due - day + 1) * @daily_burn
  (@reserve * liter - left) / liter + 1
}

// How many of the liters that come on `day` can come on `later`, with the tank safe until then.
pub fn Tank.can_wait(self, delivered: [Int], day: Int, later: Int) -> Int {
  var liters = delivered[day]
  for morning in @mornings(delivered)[day + 1..later + 1] {
    if @is_at_risk(morning) { return 0 }
    liters = min(liters, (morning.least - @daily_burn - @reserve * liter - 1) / liter)
  }

  liters
}

// Whether the tank may run dry on `due`, and these liters on `day` would prevent that.
pub fn Tank.is_kept_running(self, delivered: [Int], day: Int, due: Int, liters: Int) -> Bool {
  @may_run_dry(@mornings(delivered)[due]) and liters >= @lacking(delivered, day, due) - @reserve
}

// How far the tank is from being safe on this day, which is 0 if it's safe.
pub fn Tank.shortfall(self, morning: Level) -> Int {
  claim (result > 0) == @is_at_risk(morning)

  max(@reserve * liter + @daily_burn + 1 - morning.least, 0)
}

// The first day on which `delivered` leaves the tank further from safe than `other` does. Fuel that
// a dry tank burns at once doesn't show in its level, so less fuel is also worse if it ends at
// risk.
pub fn Tank.first_deeper_shortfall(self, delivered: [Int], other: [Int]) -> Int? {
  levels = @mornings(delivered)
  others = @mornings(other)
  for day, morning in levels {
    if @shortfall(morning) > @shortfall(others[day]) { return day }
  }

  last = delivered.size
  if @is_at_risk(levels[last]) and delivered.sum() < other.sum() { last } else { none }
}

// Whether `delivered` leaves the tank low or dry on a day when `other` doesn't. A day that's only
// further from safe doesn't count.
pub fn Tank.has_new_low_or_dry_day(self, delivered: [Int], other: [Int]) -> Bool {
  others = @mornings(other)
  for day, morning in @mornings(delivered) {
    if @is_at_risk(morning) and not @is_at_risk(others[day]) { return true }
    if @may_run_dry(morning) and not @may_run_dry(others[day]) { return true }
  }

  false
}
