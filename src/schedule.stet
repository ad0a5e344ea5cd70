// A draft of the runs, which the planner edits. It says where the tanker goes, and not when.
import ./district { District }
import ./roads { Site }
import ./tank { plan_days }

// `top_up` is the part of `liters` that the tower doesn't need yet.
pub data Stop { tower: Int, liters: Int, top_up: Int = 0 }

// The stops of one run, which starts and ends at the depot.
pub data Route { stops: List<Stop> }

pub data Schedule { days: List<List<Route>> }

// A place for a delivery. It adds `minutes` to its day, and the tanker can take `spare` more
// liters.
pub data Slot { day: Int, place: Place, minutes: Int, spare: Int }

pub type Place =
  | existing_stop(route: Int, position: Int)
  | new_stop(route: Int, position: Int)
  | new_route

// A slot, and the liters that a tower would get in it.
pub data Offer { slot: Slot, liters: Int }

pub fn Stop.needed(self) -> Int { @liters - @top_up }

pub spec data NeededStop { tower: Int, liters: Int }

spec fn needed_stops(stops: [Stop]) -> [NeededStop] {
  stops
    .filter(stop => stop.liters != stop.top_up)
    .map(stop => NeededStop { tower: stop.tower, liters: stop.liters - stop.top_up })
}

// Whether both have the same runs, with the same stops in the same order and the same liters, once
// the top-ups are left out.
pub spec fn Schedule.has_same_needs(self, other: Schedule) -> Bool {
  @days.size == other.days.size and every day, routes in @days {
    routes.size == other.days[day].size and every at, route in routes {
      needed_stops(route.stops) == needed_stops(other.days[day][at].stops)
    }
  }
}

pub fn Route.liters(self) -> Int { @stops.sum(stop => stop.liters) }

pub fn Route.visits(self, tower: Int) -> Bool { @stops.any(stop => stop.tower == tower) }

// The site at this position, where the depot comes before the first stop and after the last.
fn Route.site(self, position: Int) -> Site {
  if @stops.get(position) is some(stop) { :tower(stop.tower) } else { :depot }
}

pub fn Route.minutes(self, district: District) -> Int {
  var total = district.tanker.load_minutes + @stops.size * district.tanker.stop_minutes
  for position in 0..=@stops.size {
    total += district.roads.drive(@site(position - 1), @site(position))
  }

  total
}

// Returns the position where a new stop adds the least driving, and how many minutes that is. In a
// tie the new stop comes later, since the stops that were placed first are the more pressing.
fn Route.shortest_detour(self, district: District, tower: Int) -> (Int, Int) {
  var best = (0, Int.max_value())
  for position in 0..=@stops.size {
    (before, after) = (@site(position - 1), @site(position))
    detour = district.roads.drive(before, :tower(tower))
      + district.roads.drive(:tower(tower), after)
      - district.roads.drive(before, after)
    if detour <= best.1 { best = (position, detour) }
  }

  best
}

pub fn Schedule.new() -> Schedule { Schedule { days: List.filled(plan_days, List<Route>()) } }

pub fn Schedule.minutes_on(self, district: District, day: Int) -> Int {
  @days[day].sum(route => route.minutes(district))
}

pub fn Schedule.minutes(self, district: District) -> Int {
  @days.sum(routes => routes.sum(route => route.minutes(district)))
}

// The liters that this tower gets on each day.
pub fn Schedule.deliveries(self, tower: Int) -> List<Int> {
  @days.map(routes => routes.sum(route => {
    route.stops.sum(stop => if stop.tower == tower { stop.liters } else { 0 })
  }))
}

// The same for every tower that gets any, in one pass.
pub fn Schedule.deliveries_by_tower(self) -> Map<Int, [Int; plan_days]> {
  var by_tower = Map<Int, [Int; plan_days]>()
  for day, routes in @days {
    for route in routes {
      for stop in route.stops {
        by_tower.get_or_insert(stop.tower, [0; plan_days])[day] += stop.liters
      }
    }
  }

  by_tower
}

// The first day after this one that has a delivery.
pub fn next_delivery(delivered: [Int], day: Int) -> Int? {
  day + 1 + try delivered[day + 1..].find_where(liters => liters > 0)
}

// The day and the tower of each stop of a lower rank, with the lowest and the latest first.
pub fn Schedule.lower_stops(self, district: District, tower: Int) -> List<(Int, Int)> {
  var found = List<(Int, Int)>()
  for day, routes in @days {
    for stop in routes.flat_map(route => route.stops) {
      if district.rank(stop.tower) < district.rank(tower) { found.push((day, stop.tower)) }
    }
  }

  found.sorted_by(((day, lower)) => (district.rank(lower), -day))
}

// What the depot has left at the end of this day, or none if there's no limit.
pub fn Schedule.left_after(self, district: District, day: Int) -> Int? {
  (try district.supply(day)) - @days[..day + 1].sum(routes => routes.sum(route => route.liters()))
}

// As much of `wanted` as the depot has on this day, and can do without on every later one.
pub fn Schedule.in_stock(self, district: District, day: Int, wanted: Int) -> Int {
  @in_stock_until(district, day, plan_days, wanted)
}

// The same, for fuel that's only missing from the depot until the day `until`.
pub fn Schedule.in_stock_until(self, district: District, day: Int, until: Int, wanted: Int) -> Int {
  if district.stock is none { return wanted }
  var liters = wanted
  for later in day..until {
    if district.is_low_point(later) and @left_after(district, later) is some(left) {
      liters = min(liters, left)
    }
  }

  liters
}

// The best slot in each of the day's runs, and a run of its own, wherever there's time and room.
pub fn Schedule.slots(self, district: District, day: Int, tower: Int) -> List<Slot> {
  round_trip = district.round_trip_minutes(tower) else return []
  var slots = List<Slot>()
  for index, route in @days[day] {
    spare = district.tanker.capacity - route.liters()
    if route.stops.find_where(stop => stop.tower == tower) is some(position) {
      slots.push(Slot { day, place: :existing_stop(index, position), minutes: 0, spare })
    } else {
      (position, detour) = route.shortest_detour(district, tower)
      minutes = detour + district.tanker.stop_minutes
      slots.push(Slot { day, place: :new_stop(index, position), minutes, spare })
    }
  }

  slots.push(Slot { day, place: :new_route, minutes: round_trip, spare: district.tanker.capacity })
  free_minutes = district.tanker.working_minutes(day) - @minutes_on(district, day)
  slots.retain(slot => slot.spare > 0 and slot.minutes <= free_minutes)
  slots
}

// The slot has to come from the schedule as it is now.
pub fn Schedule.deliver(edit self, slot: Slot, stop: Stop) {
  require 0 < stop.liters <= slot.spare
  claim if stop.top_up == stop.liters and slot.place is not :new_route { @has_same_needs(old self) }

  edit routes = @days[slot.day]
  match slot.place {
    :existing_stop(route, position) => {
      edit planned = routes[route].stops[position]
      planned.liters += stop.liters
      planned.top_up += stop.top_up
    }
    :new_stop(route, position) => routes[route].stops.insert(position, stop)
    :new_route => routes.push(Route { stops: [stop] })
  }
}

// Delivers as much of `wanted` as this day has time for, in as few stops as it can.
pub fn Schedule.squeeze_in(edit self, district: District, day: Int, wanted: Stop) {
  var left = wanted.liters
  while left > 0 {
    slots = @slots(district, day, wanted.tower)
    best = slots.min_by(slot => (-min(slot.spare, left), slot.minutes)) else return
    liters = min(best.spare, left)
    @deliver(best, Stop { ..wanted, liters })
    left -= liters
  }
}

// Adds to a tower's stop on this day. If that overloads the run, it tries moving the stop to
// another.
pub fn Schedule.enlarge(edit self, district: District, day: Int, extra: Stop) {
  existing = @slots(district, day, extra.tower)
    .filter(slot => slot.place is :existing_stop(_, _) and slot.spare >= extra.liters)
  if existing.first() is some(slot) { return @deliver(slot, extra) }

  whole = Stop { ..extra, liters: @deliveries(extra.tower)[day] + extra.liters }
  routes_before = copy @days[day]
  @cancel(day, extra.tower)
  roomy = @slots(district, day, extra.tower).filter(slot => slot.spare >= whole.liters)
  if roomy.min_by(slot => slot.minutes) is some(slot) {
    @deliver(slot, whole)
  } else {
    @days[day] = routes_before
  }
}

// This never makes a day longer, since each drive takes the quickest way.
pub fn Schedule.cancel(edit self, day: Int, tower: Int) {
  for edit route in @days[day] { route.stops.retain(stop => stop.tower != tower) }
  @drop_empty_routes(day)
}

// Cancels just this stop, and leaves any other that its tower has on that day.
pub fn Schedule.cancel_stop(edit self, day: Int, route: Int, position: Int) {
  _ = @days[day][route].stops.remove(position)
  @drop_empty_routes(day)
}

// Takes these liters off the tower's stops on this day, and cancels any that are left with none.
pub fn Schedule.take_back(edit self, day: Int, tower: Int, liters: Int) {
  var left = liters
  for edit route in @days[day] {
    for edit stop in route.stops {
      taken = if stop.tower == tower { min(left, stop.liters) } else { 0 }
      stop.liters -= taken
      left -= taken
    }

    route.stops.retain(stop => stop.liters > 0)
  }

  @drop_empty_routes(day)
}

fn Schedule.drop_empty_routes(edit self, day: Int) {
  @days[day].retain(route => not route.stops.is_empty())
}
