// Puts the planner's stages together.
import ./bring_forward { bring_forward, loses_a_day }
import ./district { District }
import ./give_way { first_passed_over, give_way, lower_stops, split_for_waiting }
import ./plan { Plan }
import ./rescue { rescue_first }
import ./schedule { Schedule, Stop }
import ./settle { settle_splits }
import ./shorten { shorten }
import ./tank { plan_days }
import ./top_up { top_up }
import ./urgent

// Groups the towers by how many others depend on them, most first. A relay always comes before a
// tower behind it, since it has all of that tower's dependents and one more.
fn ranks(district: District) -> List<List<Int>> {
  var by_dependents = List.filled(district.towers.size, List<Int>())
  for index, tower in district.towers { by_dependents[tower.behind.size].push(index) }
  by_dependents.filter(rank => not rank.is_empty()).reversed()
}

// Offers the fuel and the time that are free to each rank in turn, from the highest down.
fn protect_in_order(edit schedule: Schedule, district: District, ranks: [List<Int>]) {
  require ranks.map(rank => -district.rank(rank[0])).is_sorted()

  for rank in ranks { urgent.protect(edit schedule, district, rank) }
}

// Offers what's free, and has other stops give way until none of `owed` is passed over.
fn meet_needs(edit schedule: Schedule, district: District, ranks: [List<Int>], owed: [Int]) {
  // This ends, because each time around a tower gains fuel, and only a lower rank or a later day of
  // its own loses any.
  loop {
    protect_in_order(edit schedule, district, ranks)
    need = first_passed_over(schedule, district, owed) else return
    give_way(edit schedule, district, need)
  }
}

// How badly some towers fare. The fields are compared in order, and less is better.
data Harm { dry_days: Int = 0, low_days: Int = 0, shortfall: Int = 0 }
Harm is Ordered

fn harm_to(towers: [Int], district: District, schedule: Schedule) -> Harm {
  var harm = Harm {}
  for tower in towers {
    tank = district.towers[tower].tank
    mornings = tank.mornings(schedule.deliveries(tower))
    harm.dry_days += mornings.count(morning => tank.may_run_dry(morning))
    harm.low_days += mornings.count(morning => tank.is_at_risk(morning))
    harm.shortfall += mornings.sum(morning => tank.shortfall(morning))
  }

  harm
}

// Shortens the runs and offers the saved time to the ranks in order, for as long as that helps,
// with a higher rank counting first. Shorter runs tend to fill the early days, so they're only kept
// if they do help.
fn make_time(edit schedule: Schedule, district: District, ranks: [List<Int>], owed: [Int]) {
  loop {
    harms = ranks.map(rank => harm_to(rank, district, schedule))
    if harms.all(harm => harm == Harm {}) { return }
    var trial = copy schedule
    shorten(edit trial, district)
    meet_needs(edit trial, district, ranks, owed)
    if ranks.map(rank => harm_to(rank, district, trial)) >= harms { return }
    schedule = trial
  }
}

// A relay can crowd out a lower tower needlessly, by loading up on a day when it could have waited.
// This plans the ranks again as equals, and keeps that if it helps and no higher tower loses by it.
fn share_time(edit schedule: Schedule, district: District, ranks: [List<Int>]) {
  towers = ranks.flat_map(rank => rank)
  harm = harm_to(towers, district, schedule)
  if harm == Harm {} { return }

  // Short fuel is never shared between ranks.
  if schedule.in_stock(district, plan_days - 1, 1) == 0 { return }

  var trial = Schedule()
  urgent.protect(edit trial, district, towers)
  make_time(edit trial, district, [towers], owed: [])
  is_fair = ranks[..ranks.size - 1].all(rank => rank.all(tower => {
    tank = district.towers[tower].tank
    tank.first_worse_day(trial.deliveries(tower), schedule.deliveries(tower)) is none
  }))

  if is_fair and harm_to(towers, district, trial) < harm {
    schedule = trial
    make_time(edit schedule, district, ranks, owed: towers)
  }
}

// Offers what's free to the towers in need, and puts each day's stops in their final order.
fn finish(edit schedule: Schedule, district: District, ranks: [List<Int>]) {
  towers = ranks.flat_map(rank => rank)
  loop {
    meet_needs(edit schedule, district, ranks, owed: towers)
    settle_splits(edit schedule, district)
    rescue_first(edit schedule, district)

    // A stop's new day, or a run's new order, may have made time for another stop.
    if first_passed_over(schedule, district, towers) is not none { continue }
    if not split_for_waiting(edit schedule, district, towers) { return }
  }
}

// Whatever the last shortening saves is offered to the towers in need before any top-up.
fn tidied(schedule: Schedule, district: District, ranks: [List<Int>]) -> Schedule {
  var tidy = copy schedule
  shorten(edit tidy, district)
  finish(edit tidy, district, ranks)
  tidy
}

// Each rank gets its fuel and its time for the whole plan before the next is looked at. It has to
// get all that it can by then, because a lower rank's stops can make a run too useful to move.
// Returns the schedule as it is after each rank.
fn drafts_by_rank(district: District, ranks: [List<Int>]) -> List<Schedule> {
  var schedule = Schedule(), towers = List<Int>(), drafts = List<Schedule>()
  for at, rank in ranks {
    towers.extend(rank)
    urgent.protect(edit schedule, district, rank)
    make_time(edit schedule, district, ranks[..at + 1], owed: towers)
    share_time(edit schedule, district, ranks[..at + 1])
    drafts.push(schedule)
  }

  drafts
}

// Whether `schedule` leaves any tower of these ranks low or dry on a day when `other` doesn't.
fn any_loses(district: District, ranks: [List<Int>], schedule: Schedule, other: Schedule) -> Bool {
  ranks.any(rank => rank.any(tower => loses_a_day(district, tower, schedule, other)))
}

// Whether `trial` saves the last of these ranks a day, and costs none of them one.
fn is_gain(district: District, ranks: [List<Int>], trial: Schedule, before: Schedule) -> Bool {
  any_loses(district, ranks.last_items(1), before, trial)
    and not any_loses(district, ranks, trial, before)
}

// Brings stops forward for as long as the rank `at` gains by it, or returns none if it never does.
// A move is judged once it's finished, since a higher rank has the first right to the time.
fn with_stops_forward(
  schedule: Schedule,
  district: District,
  ranks: [List<Int>],
  at: Int,
) -> Schedule? {
  var moved = try bring_forward(schedule, district, ranks[at], (edit trial) => {
    finish(edit trial, district, ranks)
    is_gain(district, ranks[..at + 1], trial, schedule)
  })

  // The tower that gained may no longer need its later stop.
  tidy = tidied(moved, district, ranks)
  if not any_loses(district, ranks, tidy, moved) { moved = tidy }
  with_stops_forward(moved, district, ranks, at) else moved
}

// The same, starting from `alone`, which has no stops of a lower rank. Those then get back as much
// as still fits.
fn with_stops_over_lower(
  schedule: Schedule,
  district: District,
  ranks: [List<Int>],
  at: Int,
  alone: Schedule,
) -> Schedule? {
  owed = ranks[..at + 1]
  var moved = try with_stops_forward(tidied(alone, district, owed), district, owed, at)
  for (day, tower) in reverse lower_stops(schedule, district, ranks[at][0]) {
    lost = schedule.deliveries(tower)[day] - moved.deliveries(tower)[day]
    liters = moved.in_stock(district, day, lost)
    urgent.squeeze_in(edit moved, district, day, Stop { tower, liters })
  }

  trial = tidied(moved, district, ranks)
  if is_gain(district, owed, trial, schedule) { trial } else { none }
}

// A lower tower's stops mustn't stand in the way of time for a relay. They only give up their
// places if that saves the relay's rank more days.
fn bring_forward_for_relays(
  edit schedule: Schedule,
  district: District,
  ranks: [List<Int>],
  drafts: [Schedule],
) {
  var has_changed = false
  for at, rank in ranks[..ranks.size - 1] {
    if harm_to(rank, district, schedule) == Harm {} { continue }
    var trials = List<Schedule>()
    if with_stops_forward(schedule, district, ranks, at) is some(trial) { trials.push(trial) }

    // The rank's own draft has runs that no lower tower shaped, but lacks what higher ranks gained.
    lower = lower_stops(schedule, district, rank[0])
    if not lower.is_empty() {
      var alone = if has_changed { copy schedule } else { copy drafts[at] }
      for (day, tower) in lower { alone.cancel(day, tower) }
      if with_stops_over_lower(schedule, district, ranks, at, alone) is some(trial) {
        trials.push(trial)
      }
    }

    schedule = copy trials.min_by(trial => Harm { ..harm_to(rank, district, trial), shortfall: 0 })
      else continue
    has_changed = true
  }
}

fn bring_forward_for_all(edit schedule: Schedule, district: District, ranks: [List<Int>]) {
  // This ends, because each change saves a rank a day, and only a lower rank can lose one.
  loop {
    before = copy schedule
    for at in 0..ranks.size {
      schedule = with_stops_forward(schedule, district, ranks, at) else continue
    }

    if schedule == before { return }
  }
}

pub fn plan_runs(district: District) -> Plan {
  all_ranks = ranks(district)
  drafts = drafts_by_rank(district, all_ranks)
  var schedule = tidied(drafts[drafts.size - 1], district, all_ranks)

  // Stops are only brought forward now, so that a schedule with no tower at risk is left as it is.
  bring_forward_for_relays(edit schedule, district, all_ranks, drafts)
  bring_forward_for_all(edit schedule, district, all_ranks)
  top_up(edit schedule, district)
  Plan(district, schedule)
}
