// The finished plan, with its times and loads. The planner only proposes a schedule, and nothing is
// printed unless it passes the checks here.
import ./district { Break, District }
import ./priority { passed_over }
import ./schedule { Schedule }
import ./tank { plan_days }
import ./timetable { Run, deliveries_by, runs_of }

pub type Plan { pub readonly district: District, pub readonly runs: List<Run> }
  // Liters loaded equal liters delivered plus liters returned.
  claim every run in @runs {
    run.loaded == run.visits.sum(visit => visit.stop.liters) + run.returned
      and 0 <= run.returned
      and run.loaded <= @district.tanker.capacity
      and every visit in run.visits {
        visit.stop.liters > 0 and 0 <= visit.stop.top_up <= visit.stop.liters
      }
  }
  // The depot only gives out what has reached it by that day.
  claim if @district.stock is some(stock) {
    every at, run in @runs {
      run.loaded
        <= stock + @district.restocked_by(run.day) - @runs[..at].sum(r => r.loaded - r.returned)
    }
  }
  // No tank is overfilled.
  claim every index, tower in @district.towers { tower.tank.holds(deliveries_by(@runs, index)) }
  // A run's times allow for its loading, its stops, every drive and the driver's break.
  claim every run in @runs { run.follows_roads(@district) }
  // Runs stay within daylight.
  claim every run in @runs {
    0 <= run.day < plan_days
      and @district.tanker.first_minute <= run.starts < run.ends <= @district.tanker.last_minute
  }
  // No run starts before the tanker is ready.
  claim every run in @runs { run.day > 0 or run.starts >= @district.tanker.ready_minute }
  // The tanker is back before it starts its next run.
  claim every at in 1..@runs.size {
    @runs[at - 1].day < @runs[at].day
      or (@runs[at - 1].day == @runs[at].day and @runs[at - 1].ends <= @runs[at].starts)
  }
  // No tower at risk is passed over for a lower rank or a top-up.
  claim every tower in 0..@district.towers.size { passed_over(@district, @runs, tower).is_empty() }

pub type BrokenRule =
  | unbalanced_load
  | out_of_stock
  | overfilled
  | after_dark
  | before_ready
  | overlapping_runs
  | passed_over

// The liters that this tower gets on each day.
pub fn Plan.deliveries(self, tower: Int) -> List<Int> { deliveries_by(@runs, tower) }

fn checked(district: District, take runs: List<Run>) -> Plan {
  proved require every run in runs { run.follows_roads(district) }

  tanker = district.tanker
  var used = 0
  for at, run in runs {
    invariant used == runs[..at].sum(r => r.loaded - r.returned)

    if district.supply(run.day) is some(supply) and run.loaded > supply - used {
      fail BrokenRule.out_of_stock
    }

    used += run.loaded - run.returned
  }

  for run in runs {
    is_balanced = run.loaded == run.delivered() + run.returned
      and 0 <= run.returned
      and run.loaded <= tanker.capacity
      and run.visits.all(visit => visit.stop.liters > 0)
      and run.visits.all(visit => 0 <= visit.stop.top_up <= visit.stop.liters)
    if not is_balanced { fail BrokenRule.unbalanced_load }

    is_in_daylight = 0 <= run.day < plan_days
      and tanker.first_minute <= run.starts < run.ends <= tanker.last_minute
    if not is_in_daylight { fail BrokenRule.after_dark }
    if run.day == 0 and run.starts < tanker.ready_minute { fail BrokenRule.before_ready }
  }

  for at in 1..runs.size {
    if (runs[at].day, runs[at].starts) < (runs[at - 1].day, runs[at - 1].ends) {
      fail BrokenRule.overlapping_runs
    }
  }

  for index, tower in district.towers {
    if not tower.tank.holds(deliveries_by(runs, index)) { fail BrokenRule.overfilled }
  }

  for tower in 0..district.towers.size {
    if not passed_over(district, runs, tower).is_empty() { fail BrokenRule.passed_over }
  }

  Plan { district, runs }
}

pub fn Plan.new(district: District, schedule: Schedule) -> Plan {
  checked(district, runs_of(district, schedule)) catch rule {
    panic("the planner broke a rule: {rule.name}")
  }
}

// The tanker is never at a tower, or on its way to one or back, outside the daylight hours.
pub proof fn stops_are_in_daylight(plan: Plan) {
  spec tanker = plan.district.tanker
  claim every run in plan.runs {
    every visit in run.visits {
      tanker.first_minute + tanker.load_minutes <= visit.arrives
        and visit.arrives + tanker.stop_minutes <= tanker.last_minute
    }
  }

  prove every run in plan.runs {
    every visit in run.visits {
      run.starts + tanker.load_minutes <= visit.arrives
        and visit.arrives + tanker.stop_minutes <= run.ends
    }
  } by {
    timetable.stops_are_within_run(plan.district, run)
  }
}

// No site is told to expect the tanker while the driver is resting, and the break is never cut
// short to finish a stop before dark.
pub proof fn stops_allow_for_break(plan: Plan, pause: Break) {
  spec tanker = plan.district.tanker

  require tanker.driver_break == pause

  claim every run in plan.runs {
    every visit in run.visits {
      not (pause.begins < visit.arrives <= pause.ends)
        and if visit.arrives <= pause.begins < visit.arrives + tanker.stop_minutes {
          visit.arrives + tanker.stop_minutes + pause.ends - pause.begins <= tanker.last_minute
        }
    }
  }

  prove every run in plan.runs {
    every visit in run.visits {
      tanker.minutes_worked(visit.arrives, run.ends) >= tanker.stop_minutes
    }
  } by {
    timetable.stops_are_within_run(plan.district, run)
  }
}
