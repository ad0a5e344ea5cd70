// Proves that the projection is safe whenever in each day the grid fails. This model of a real tank
// shares no arithmetic with the projection.
import ./tank { Tank, liter }

// `early` is how much of each day's burn comes before that day's delivery.
spec fn is_timing(tank: Tank, delivered: [Int], early: [Int]) -> Bool {
  early.size == delivered.size
    and (every burned in early { 0 <= burned <= tank.daily_burn })
    and (every liters in delivered { liters >= 0 })
}

spec fn after_burning(level: Int, burned: Int) -> Int {
  if burned > level { 0 } else { level - burned }
}

// What the tank really holds at the start of a day.
spec fn real_morning(tank: Tank, delivered: [Int], early: [Int], day: Int) -> Int {
  if day <= 0 or day > delivered.size or day > early.size { return tank.opening }
  on_arrival = after_burning(real_morning(tank, delivered, early, day - 1), early[day - 1])
  after_burning(on_arrival + delivered[day - 1] * liter, tank.daily_burn - early[day - 1])
}

proof fn projection_covers_real_level(tank: Tank, delivered: [Int], early: [Int], day: Int) {
  require is_timing(tank, delivered, early), 0 <= day <= delivered.size
  claim 0 <= tank.mornings(delivered)[day].least <= real_morning(tank, delivered, early, day)
  claim real_morning(tank, delivered, early, day) <= tank.mornings(delivered)[day].most

  if day > 0 {
    projection_covers_real_level(tank, delivered, early, day - 1)
  }
}

// Deliveries that `holds` accepts never spill.
pub proof fn never_spills(tank: Tank, delivered: [Int], early: [Int], day: Int) {
  require is_timing(tank, delivered, early), 0 <= day < delivered.size
  claim if tank.holds(delivered) {
    after_burning(real_morning(tank, delivered, early, day), early[day]) + delivered[day] * liter
      <= tank.capacity * liter
  }

  projection_covers_real_level(tank, delivered, early, day)
}

// On a day that isn't called at risk, the tank stays above its reserve, even with no delivery.
pub proof fn stays_above_reserve(tank: Tank, delivered: [Int], early: [Int], day: Int) {
  require is_timing(tank, delivered, early), 0 <= day <= delivered.size
  claim if not tank.is_at_risk(tank.mornings(delivered)[day]) {
    after_burning(real_morning(tank, delivered, early, day), tank.daily_burn) > tank.reserve * liter
  }

  projection_covers_real_level(tank, delivered, early, day)
}
