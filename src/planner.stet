// Puts the planner's stages together.
import ./district { District }
import ./give_way { first_passed_over, give_way, split_for_waiting }
import ./plan { Plan }
import ./rescue { rescue_first }
import ./schedule { Schedule }
import ./settle { settle_splits }
import ./shorten { shorten }
import ./tank { plan_days }
import ./top_up { top_up }
import ./urgent

// Groups the towers by how many others depend on them, most first. A relay always comes before a
// tower behind it, since it has all of that tower's dependents and one more.
fn ranks(district: District) -> List<List<Int>> {
  var by_dependents = List.filled(district.towers.size, List<Int>())
  for index, tower in district.towers { by_dependents[tower.behind.size].push(index) }
  by_dependents.filter(rank => not rank.is_empty()).reversed()
}

// Offers the fuel and the time that are free to each rank in turn, from the highest down.
fn protect_in_order(edit schedule: Schedule, district: District, ranks: [List<Int>]) {
  require ranks.map(rank => -district.rank(rank[0])).is_sorted()

  for rank in ranks { urgent.protect(edit schedule, district, rank) }
}

// Offers what's free, and has other stops give way until none of `owed` is passed over.
fn meet_needs(edit schedule: Schedule, district: District, ranks: [List<Int>], owed: [Int]) {
  // This ends, because each time around a tower gains fuel, and only a lower rank or a later day of
  // its own loses any.
  loop {
    protect_in_order(edit schedule, district, ranks)
    need = first_passed_over(schedule, district, owed) else return
    give_way(edit schedule, district, need)
  }
}

// How badly some towers fare. The fields are compared in order, and less is better.
data Harm { dry_days: Int = 0, low_days: Int = 0, shortfall: Int = 0 }
Harm is Ordered

fn harm_to(towers: [Int], district: District, schedule: Schedule) -> Harm {
  var harm = Harm {}
  for tower in towers {
    tank = district.towers[tower].tank
    mornings = tank.mornings(schedule.deliveries(tower))
    harm.dry_days += mornings.count(morning => tank.may_run_dry(morning))
    harm.low_days += mornings.count(morning => tank.is_at_risk(morning))
    harm.shortfall += mornings.sum(morning => tank.shortfall(morning))
  }

  harm
}

// Shortens the runs and offers the saved time to the ranks in order, for as long as that helps,
// with a higher rank counting first. Shorter runs tend to fill the early days, so they're only kept
// if they do help.
fn make_time(edit schedule: Schedule, district: District, ranks: [List<Int>], owed: [Int]) {
  loop {
    harms = ranks.map(rank => harm_to(rank, district, schedule))
    if harms.all(harm => harm == Harm {}) { return }
    var trial = copy schedule
    shorten(edit trial, district)
    meet_needs(edit trial, district, ranks, owed)
    if ranks.map(rank => harm_to(rank, district, trial)) >= harms { return }
    schedule = trial
  }
}

// A relay can crowd out a lower tower needlessly, by loading up on a day when it could have waited.
// This plans the ranks again as equals, and keeps that if it helps and no higher tower loses by it.
fn share_time(edit schedule: Schedule, district: District, ranks: [List<Int>]) {
  towers = ranks.flat_map(rank => rank)
  harm = harm_to(towers, district, schedule)
  if harm == Harm {} { return }

  // Short fuel is never shared between ranks.
  if schedule.in_stock(district, plan_days - 1, 1) == 0 { return }

  var trial = Schedule()
  urgent.protect(edit trial, district, towers)
  make_time(edit trial, district, [towers], owed: [])
  is_fair = ranks[..ranks.size - 1].all(rank => rank.all(tower => {
    tank = district.towers[tower].tank
    tank.first_worse_day(trial.deliveries(tower), schedule.deliveries(tower)) is none
  }))

  if is_fair and harm_to(towers, district, trial) < harm {
    schedule = trial
    make_time(edit schedule, district, ranks, owed: towers)
  }
}

// Each rank gets its fuel and its time for the whole plan before the next is looked at. It has to
// get all that it can by then, because a lower rank's stops can make a run too useful to move.
pub fn plan_runs(district: District) -> Plan {
  var schedule = Schedule(), towers = List<Int>()
  all_ranks = ranks(district)
  for at, rank in all_ranks {
    towers.extend(rank)
    urgent.protect(edit schedule, district, rank)
    make_time(edit schedule, district, all_ranks[..at + 1], owed: towers)
    share_time(edit schedule, district, all_ranks[..at + 1])
  }

  // Whatever the last shortening saves is offered to the towers in need before any top-up.
  shorten(edit schedule, district)
  loop {
    meet_needs(edit schedule, district, all_ranks, owed: towers)
    settle_splits(edit schedule, district)
    rescue_first(edit schedule, district)

    // A stop's new day, or a run's new order, may have made time for another stop.
    if first_passed_over(schedule, district, towers) is not none { continue }
    if not split_for_waiting(edit schedule, district, towers) { break }
  }

  top_up(edit schedule, district)
  Plan(district, schedule)
}
