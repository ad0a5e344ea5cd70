// Drafts the needed deliveries, one rank at a time.
import ./district { District }
import ./harm { Harm, harm_to }
import ./schedule { Schedule }
import ./shorten { shorten }
import ./tank { plan_days }
import ./tidy { meet_needs }
import ./urgent

// Each rank gets its fuel and its time for the whole plan before the next is looked at. It has to
// get all that it can by then, because a lower rank's stops can make a run too useful to move.
// Returns the schedule as it is after each rank.
pub fn drafts_by_rank(district: District, ranks: [List<Int>]) -> List<Schedule> {
  var schedule = Schedule(), towers = List<Int>(), drafts = List<Schedule>()
  for at, rank in ranks {
    towers.extend(rank)
    urgent.protect(edit schedule, district, rank)
    shorten_while_it_helps(edit schedule, district, ranks[..at + 1], owed_towers: towers)
    share_time(edit schedule, district, ranks[..at + 1])
    drafts.push(schedule)
  }

  drafts
}

// Shortens the runs and offers the saved time to the ranks in order, for as long as that helps,
// with a higher rank counting first. Shorter runs tend to fill the early days, so they're only kept
// if they do help. Lower ranks only give way to `owed_towers`.
fn shorten_while_it_helps(
  edit schedule: Schedule,
  district: District,
  ranks: [List<Int>],
  owed_towers: [Int],
) {
  loop {
    harms = ranks.map(rank => harm_to(rank, district, schedule))
    if harms.all(harm => harm == Harm {}) { return }
    var trial = copy schedule
    shorten(edit trial, district)
    meet_needs(edit trial, district, ranks, owed_towers)
    if ranks.map(rank => harm_to(rank, district, trial)) >= harms { return }
    schedule = trial
  }
}

// A relay can crowd out a lower tower needlessly, by loading up on a day when it could have waited.
// This plans the ranks again as equals, and keeps that if it helps and no higher tower loses by it.
fn share_time(edit schedule: Schedule, district: District, ranks: [List<Int>]) {
  towers = ranks.flat_map(rank => rank)
  harm = harm_to(towers, district, schedule)
  if harm == Harm {} { return }

  // Short fuel is never shared between ranks.
  if schedule.in_stock(district, plan_days - 1, 1) == 0 { return }

  // No tower is owed another's place in this trial. Giving way goes by the real ranks, so it would
  // bring back the crowding.
  var trial = Schedule()
  urgent.protect(edit trial, district, towers)
  shorten_while_it_helps(edit trial, district, [towers], owed_towers: [])
  is_fair = ranks[..ranks.size - 1].all(rank => rank.all(tower => {
    tank = district.towers[tower].tank
    tank.first_deeper_shortfall(trial.deliveries(tower), schedule.deliveries(tower)) is none
  }))

  if is_fair and harm_to(towers, district, trial) < harm {
    schedule = trial
    shorten_while_it_helps(edit schedule, district, ranks, owed_towers: towers)
  }
}
