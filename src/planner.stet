// Puts the planner's stages together.
import ./bring_forward { bring_forward }
import ./district { District }
import ./draft { drafts_by_rank }
import ./give_way { lower_stops }
import ./harm { Harm, harm_to, loses_a_day }
import ./plan { Plan }
import ./schedule { Schedule, Stop }
import ./tidy { finish, tidied }
import ./top_up { top_up }
import ./urgent

// Whether `schedule` leaves any tower of these ranks low or dry on a day when `other` doesn't.
fn any_loses(district: District, ranks: [List<Int>], schedule: Schedule, other: Schedule) -> Bool {
  ranks.any(rank => rank.any(tower => loses_a_day(district, tower, schedule, other)))
}

// Whether `trial` saves the last of these ranks a day, and costs none of them one.
fn is_gain(district: District, ranks: [List<Int>], trial: Schedule, before: Schedule) -> Bool {
  any_loses(district, ranks.last_items(1), before, trial)
    and not any_loses(district, ranks, trial, before)
}

// Brings stops forward for as long as the rank `at` gains by it, or returns none if it never does.
// A move is judged once it's finished, since a higher rank has the first right to the time.
fn with_stops_forward(
  schedule: Schedule,
  district: District,
  ranks: [List<Int>],
  at: Int,
) -> Schedule? {
  var moved = try bring_forward(schedule, district, ranks[at], (edit trial) => {
    finish(edit trial, district, ranks)
    is_gain(district, ranks[..at + 1], trial, schedule)
  })

  // The tower that gained may no longer need its later stop.
  tidy = tidied(moved, district, ranks)
  if not any_loses(district, ranks, tidy, moved) { moved = tidy }
  with_stops_forward(moved, district, ranks, at) else moved
}

// The same, starting from `alone`, which has no stops of a lower rank. Those then get back as much
// as still fits.
fn with_stops_over_lower(
  schedule: Schedule,
  district: District,
  ranks: [List<Int>],
  at: Int,
  alone: Schedule,
) -> Schedule? {
  owed = ranks[..at + 1]
  var moved = try with_stops_forward(tidied(alone, district, owed), district, owed, at)
  for (day, tower) in reverse lower_stops(schedule, district, ranks[at][0]) {
    lost = schedule.deliveries(tower)[day] - moved.deliveries(tower)[day]
    liters = moved.in_stock(district, day, lost)
    urgent.squeeze_in(edit moved, district, day, Stop { tower, liters })
  }

  trial = tidied(moved, district, ranks)
  if is_gain(district, owed, trial, schedule) { trial } else { none }
}

// A lower tower's stops mustn't stand in the way of time for a relay. They only give up their
// places if that saves the relay's rank more days.
fn bring_forward_for_relays(
  edit schedule: Schedule,
  district: District,
  ranks: [List<Int>],
  drafts: [Schedule],
) {
  var has_changed = false
  for at, rank in ranks[..ranks.size - 1] {
    if harm_to(rank, district, schedule) == Harm {} { continue }
    var trials = List<Schedule>()
    if with_stops_forward(schedule, district, ranks, at) is some(trial) { trials.push(trial) }

    // The rank's own draft has runs that no lower tower shaped, but lacks what higher ranks gained.
    lower = lower_stops(schedule, district, rank[0])
    if not lower.is_empty() {
      var alone = if has_changed { copy schedule } else { copy drafts[at] }
      for (day, tower) in lower { alone.cancel(day, tower) }
      if with_stops_over_lower(schedule, district, ranks, at, alone) is some(trial) {
        trials.push(trial)
      }
    }

    schedule = copy trials.min_by(trial => Harm { ..harm_to(rank, district, trial), shortfall: 0 })
      else continue
    has_changed = true
  }
}

fn bring_forward_for_all(edit schedule: Schedule, district: District, ranks: [List<Int>]) {
  // This ends, because each change saves a rank a day, and only a lower rank can lose one.
  loop {
    before = copy schedule
    for at in 0..ranks.size {
      schedule = with_stops_forward(schedule, district, ranks, at) else continue
    }

    if schedule == before { return }
  }
}

pub fn plan_runs(district: District) -> Plan {
  ranks = district.ranks()
  drafts = drafts_by_rank(district, ranks)
  var schedule = tidied(drafts[drafts.size - 1], district, ranks)

  // Stops are only brought forward now, so that a schedule with no tower at risk is left as it is.
  bring_forward_for_relays(edit schedule, district, ranks, drafts)
  bring_forward_for_all(edit schedule, district, ranks)
  top_up(edit schedule, district)
  Plan(district, schedule)
}
