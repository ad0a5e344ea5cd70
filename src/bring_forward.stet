// Makes time for a tower at risk, by bringing another tower's stop forward onto an earlier run.
// That can add to the time on the road, so shortening doesn't find it.
import ./district { District }
import ./give_way { first_passed_over, give_way }
import ./harm { Harm, gains_a_day, harm_to, loses_a_day }
import ./moves { Move, try_move }
import ./priority { Need, chances }
import ./schedule { Offer, Schedule, Stop, next_delivery }
import ./tank { plan_days }
import ./tidy { finish, tidied }
import ./timetable { runs_of }
import ./urgent

// `drafts` has the schedule as it was after each rank was drafted.
pub fn bring_stops_forward(
  edit schedule: Schedule,
  district: District,
  ranks: [List<Int>],
  drafts: [Schedule],
) {
  make_time_for_relays(edit schedule, district, ranks, drafts)
  make_time_for_all(edit schedule, district, ranks)
}

// A lower tower's stops mustn't stand in the way of time for a relay. They only give up their
// places if that saves the relay's rank more days.
fn make_time_for_relays(
  edit schedule: Schedule,
  district: District,
  ranks: [List<Int>],
  drafts: [Schedule],
) {
  var has_changed = false
  for at, rank in ranks[..ranks.size - 1] {
    if harm_to(rank, district, schedule) == Harm {} { continue }
    var trials = List<Schedule>()
    if after_all_moves(schedule, district, ranks, at) is some(trial) { trials.push(trial) }

    // The rank's own draft has runs that no lower tower shaped, but lacks what higher ranks gained.
    lower = schedule.lower_stops(district, rank[0])
    if not lower.is_empty() {
      var alone = if has_changed { copy schedule } else { copy drafts[at] }
      for (day, tower) in lower { alone.cancel(day, tower) }
      if after_displacing_lower(schedule, district, ranks, at, alone) is some(trial) {
        trials.push(trial)
      }
    }

    // Only days count, since a smaller shortfall isn't worth a lower tower's place. A tie goes to
    // the first trial, which didn't displace them.
    schedule = copy trials.min_by(trial => harm_to(rank, district, trial).bad_days()) else continue
    has_changed = true
  }
}

fn make_time_for_all(edit schedule: Schedule, district: District, ranks: [List<Int>]) {
  // This ends, because each change saves a rank a day, and only a lower rank can lose one.
  loop {
    before = copy schedule
    for at in 0..ranks.size {
      schedule = after_all_moves(schedule, district, ranks, at) else continue
    }

    if schedule == before { return }
  }
}

// Makes the moves for the rank `at` in `alone`, which has no stops of a lower rank. The lower stops
// of `schedule` then get back as much as still fits. Returns none unless that's a gain.
fn after_displacing_lower(
  schedule: Schedule,
  district: District,
  ranks: [List<Int>],
  at: Int,
  alone: Schedule,
) -> Schedule? {
  upper_ranks = ranks[..at + 1]
  var moved = try after_all_moves(tidied(alone, district, upper_ranks), district, upper_ranks, at)
  for (day, tower) in reverse schedule.lower_stops(district, ranks[at][0]) {
    lost = schedule.deliveries(tower)[day] - moved.deliveries(tower)[day]
    liters = moved.in_stock(district, day, lost)
    moved.squeeze_in(district, day, Stop { tower, liters })
  }

  trial = tidied(moved, district, ranks)
  if is_gain(district, upper_ranks, before: schedule, after: trial) { trial } else { none }
}

// Brings stops forward for as long as the rank `at` gains by it, or returns none if it never does.
// A move is judged once it's finished, since a higher rank has the first right to the time.
fn after_all_moves(
  schedule: Schedule,
  district: District,
  ranks: [List<Int>],
  at: Int,
) -> Schedule? {
  var moved = try after_one_move(schedule, district, ranks[at], (edit trial) => {
    finish(edit trial, district, ranks)
    is_gain(district, ranks[..at + 1], before: schedule, after: trial)
  })

  // The tower that gained may no longer need its later stop.
  tidy = tidied(moved, district, ranks)
  if not any_loses(district, ranks, before: moved, after: tidy) { moved = tidy }
  after_all_moves(moved, district, ranks, at) else moved
}

// Whether the change saves the last of these ranks a day, and costs none of them one.
fn is_gain(district: District, ranks: [List<Int>], before: Schedule, after: Schedule) -> Bool {
  ranks[ranks.size - 1].any(tower => gains_a_day(district, tower, before, after))
    and not any_loses(district, ranks, before, after)
}

fn any_loses(district: District, ranks: [List<Int>], before: Schedule, after: Schedule) -> Bool {
  ranks.any(rank => rank.any(tower => loses_a_day(district, tower, before, after)))
}

// Looks for one stop whose move saves a tower of this rank a low or a dry day. Each such schedule
// is passed to `accept`, which may tidy it, and the first that it accepts is returned.
fn after_one_move(
  schedule: Schedule,
  district: District,
  rank: [Int],
  accept: fn(edit Schedule) -> Bool,
) -> Schedule? {
  runs = runs_of(district, schedule)
  needs = rank
    .flat_map(tower => chances(district, runs, tower))
    .filter(chance => chance.has_fuel)
    .map(chance => chance.need)
    .sorted_by(need => need.due)
  for day in 0..plan_days {
    waiting = needs.filter(need => need.day == day)
    if waiting.is_empty() { continue }
    for movable in movable_stops(schedule, district, day) {
      helped = waiting.filter(need => {
        need.tower != movable.tower and has_slot(movable.rest, district, need)
      })

      for offer in movable.offers {
        var moved = copy movable.rest
        moved.deliver(offer.slot, Stop { tower: movable.tower, liters: offer.liters })
        for need in helped {
          var trial = copy moved
          if not use_time(edit trial, district, need, movable.tower, before: schedule) { continue }
          is_owed = is_owed_higher(trial, district, need.tower)
          if accept(edit trial) { return trial }

          // The higher rank would take the time from the next tower too, and each try is slow.
          if is_owed { break }
        }
      }
    }
  }

  none
}

fn has_slot(schedule: Schedule, district: District, need: Need) -> Bool {
  not schedule.slots(district, need.day, need.tower).is_empty()
}

// Whether a higher rank than this tower's is at risk, and could use time that's free or lower
// ranks'.
fn is_owed_higher(schedule: Schedule, district: District, tower: Int) -> Bool {
  all = List.filled_by(district.towers.size, other => other)
  higher = all.filter(other => district.rank(other) > district.rank(tower))
  first_passed_over(schedule, district, higher) is not none
}

// A stop at this tower that an earlier run could make. `rest` is the schedule without it.
data Movable { tower: Int, rest: Schedule, offers: List<Offer> }

fn movable_stops(schedule: Schedule, district: District, day: Int) -> List<Movable> {
  var found = List<Movable>()
  for index, route in schedule.days[day] {
    for position, stop in route.stops {
      var rest = copy schedule
      rest.cancel_stop(day, index, position)
      offers = offers_before(rest, district, day, index, stop)
      if offers.is_empty() { continue }
      found.push(Movable { tower: stop.tower, rest, offers })

      // The run may only be saved if the stops that rode along with this one go too.
      riders = route.stops.filter(other => other.tower != stop.tower)
      if join_next_deliveries(edit rest, district, day, riders) {
        found.push(Movable {
          tower: stop.tower,
          rest,
          offers: offers_before(rest, district, day, index, stop),
        })
      }
    }
  }

  found
}

// Has each of these stops join its tower's next delivery, if it can safely. Returns whether any
// did.
fn join_next_deliveries(
  edit schedule: Schedule,
  district: District,
  day: Int,
  stops: [Stop],
) -> Bool {
  var has_joined = false
  for Stop { tower, liters, .. } in stops {
    to = next_delivery(schedule.deliveries(tower), day) else continue
    if try_move(edit schedule, district, Move { tower, from: day, to, liters }) {
      has_joined = true
    }
  }

  has_joined
}

// Each slot before this run of this day, with as much of the stop as it can take. The largest come
// first, and then the quickest.
fn offers_before(
  rest: Schedule,
  district: District,
  day: Int,
  run: Int,
  stop: Stop,
) -> List<Offer> {
  tank = district.towers[stop.tower].tank
  delivered = rest.deliveries(stop.tower)
  var offers = List<Offer>()
  for earlier in reverse 0..=day {
    liters = rest.in_stock(district, earlier, min(stop.liters, tank.extra_room(delivered, earlier)))
    if liters == 0 { continue }
    for slot in rest.slots(district, earlier, stop.tower) {
      index = match slot.place {
        :existing_stop(route, _) | :new_stop(route, _) => route
        :new_route => rest.days[earlier].size
      }

      if (earlier, index) < (day, run) {
        offers.push(Offer { slot, liters: min(liters, slot.spare) })
      }
    }
  }

  offers.sorted_by(offer => (-offer.liters, offer.slot.minutes))
}

// Meets the need, and brings the `moved` tower whatever didn't fit on the earlier run. Returns
// whether that one is as safe as it was `before`, and the tower in need is safer.
fn use_time(
  edit trial: Schedule,
  district: District,
  need: Need,
  moved: Int,
  before: Schedule,
) -> Bool {
  if not has_slot(trial, district, need) { return false }
  give_way(edit trial, district, need)
  urgent.protect(edit trial, district, [moved])
  other = district.towers[moved].tank
  if other.first_deeper_shortfall(trial.deliveries(moved), before.deliveries(moved)) is not none {
    return false
  }

  urgent.protect(edit trial, district, [need.tower])
  gains_a_day(district, need.tower, before, after: trial)
    and not loses_a_day(district, need.tower, before, after: trial)
}
