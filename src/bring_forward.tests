import ./give_way { first_passed_over }
import ./planner { plan_runs }
import ./samples { crowded_district, long_roads, stop, without_top_ups }
import ./schedule { Route }

// Every way to add a stop to this day that the tanker has the time and the room for.
fn ways_to_add(schedule: Schedule, district: District, day: Int, extra: Stop) -> List<Schedule> {
  var ways = List<Schedule>()
  for index, route in schedule.days[day] + [Route { stops: [] }] {
    for position in 0..=route.stops.size {
      var way = copy schedule
      way.days[day].grow_to(index + 1, route)
      way.days[day][index].stops.insert(position, extra)
      fits = route.liters() + extra.liters <= district.tanker.capacity
        and way.minutes_on(district, day) <= district.tanker.working_minutes(day)
      if fits and extra.liters > 0 { ways.push(way) }
    }
  }

  ways
}

// Every way to bring one of this day's stops forward, with its tower no closer to harm. What the
// tank has no room for yet comes on a later day.
fn ways_forward(schedule: Schedule, district: District, day: Int) -> List<Schedule> {
  var found = List<Schedule>()
  for index, route in schedule.days[day] {
    for position, Stop { tower, liters, .. } in route.stops {
      var rest = copy schedule, ways = List<Schedule>()
      _ = rest.days[day][index].stops.remove(position)
      rest.days[day].retain(left => not left.stops.is_empty())
      tank = district.towers[tower].tank
      for earlier in 0..day {
        early = min(liters, tank.extra_room(rest.deliveries(tower), earlier))
        for way in ways_to_add(rest, district, earlier, stop(tower, early)) {
          ways.push(way)
          for later in day + 1..plan_days {
            ways.append(ways_to_add(way, district, later, stop(tower, liters - early)))
          }
        }
      }

      found.append(ways.filter(way => {
        tank.holds(way.deliveries(tower))
          and tank.first_deeper_shortfall(way.deliveries(tower), schedule.deliveries(tower)) is none
      }))
    }
  }

  found
}

// Whether a higher rank that's at risk could use the time, and so has the first right to it.
fn is_owed(schedule: Schedule, district: District, tower: Int) -> Bool {
  all = List.filled_by(district.towers.size, other => other)
  higher = all.filter(other => district.rank(other) > district.rank(tower))
  first_passed_over(schedule, district, higher) is not none
}

// Each tower at risk, with a day on which bringing a stop forward would make time to save it.
fn missed_saves(district: District) -> List<(Int, Int)> {
  schedule = without_top_ups(plan_runs(district))
  var missed = List<(Int, Int)>()
  for index, tower in district.towers {
    delivered = schedule.deliveries(index)
    mornings = tower.tank.mornings(delivered)
    for day in 0..plan_days {
      wait = mornings[day + 1..].find_where(morning => tower.tank.is_at_risk(morning)) else break
      saving = stop(index, tower.tank.lacking(delivered, day, day + 1 + wait))
      if saving.liters > tower.tank.extra_room(delivered, day) { continue }
      saves = ways_forward(schedule, district, day)
        .filter(way => way.deliveries(index) == delivered)
        .flat_map(way => ways_to_add(way, district, day, saving))
      if saves.any(saved => not is_owed(saved, district, index)) { missed.push((index, day)) }
    }
  }

  missed
}

test "no tower is left at risk on a day that bringing a stop forward would save" (seed: u64) {
  for next in 0..10 {
    expect missed_saves(long_roads(seed *% 10 +% u64(next))) == []
  }

  expect missed_saves(District { ..crowded_district(seed), stock: none }) == []
}

test "a move whose time a relay takes doesn't hide one that works" {
  expect missed_saves(District { ..crowded_district(3812502951260359957), stock: none }) == []
}
