// Brings forward the stops at towers that may reach their reserve on that very day, when hours
// count.
import ./district { District }
import ./schedule { Route, Schedule, Slot }
import ./tank { plan_days }

// Only the order within a day changes.
pub fn rescue_first(edit schedule: Schedule, district: District) {
  for day in 0..plan_days {
    waiting = waiting_towers(schedule, district, day)
    schedule.days[day].sort_by(
      route => waiting.find_where(tower => route.visits(tower)) else waiting.size
    )
    for index in 0..schedule.days[day].size {
      free_minutes = district.tanker.working_minutes(day) - schedule.minutes_on(district, day)
      edit route = schedule.days[day][index]
      route = reordered(route, district, waiting, free_minutes)
    }
  }
}

// Whether a new stop in this slot would make the tanker later for a tower that's waiting.
pub fn is_delayed_by(schedule: Schedule, district: District, slot: Slot) -> Bool {
  :new_stop(route, position) = slot.place else return false
  routes = schedule.days[slot.day]
  later = routes[route].stops[position..] + routes[route + 1..].flat_map(next => next.stops)
  waiting = waiting_towers(schedule, district, slot.day)
  later.any(stop => waiting.has(stop.tower))
}

// The day's towers that are at risk on it. Relays come first, and then those that will run dry
// first.
fn waiting_towers(schedule: Schedule, district: District, day: Int) -> List<Int> {
  var waiting = List<(Int, F64, Int)>()
  for stop in schedule.days[day].flat_map(route => route.stops) {
    tank = district.towers[stop.tower].tank
    morning = tank.mornings(schedule.deliveries(stop.tower))[day]
    if tank.is_at_risk(morning) {
      _ = waiting.push_unique(
        (-district.rank(stop.tower), tank.days_to_burn(morning.least), stop.tower)
      )
    }
  }

  waiting.sorted_by(entry => entry).map(entry => entry.2)
}

// Moves as many of the waiting towers to the front as there's time for.
fn reordered(route: Route, district: District, waiting: [Int], free_minutes: Int) -> Route {
  pressing = waiting
    .filter_map(tower => route.stops.find_where(stop => stop.tower == tower))
    .map(position => route.stops[position])
  most_minutes = route.minutes(district) + free_minutes
  for count in reverse 1..=pressing.size {
    first = pressing[..count]
    rest = route.stops.filter(stop => not first.has(stop))
    onward = Route { stops: first + rest }
    backward = Route { stops: first + rest.reversed() }
    shorter = if backward.minutes(district) < onward.minutes(district) { backward } else { onward }
    if shorter.minutes(district) <= most_minutes { return shorter }
  }

  route
}
