// The finished plan, with its times and loads. The planner only proposes a schedule, and nothing is
// printed unless it passes the checks here.
import ./district { District }
import ./roads { Site }
import ./schedule { Route, Schedule, Stop }
import ./tank { plan_days }

pub data Visit { stop: Stop, arrives: Int }

// Times are minutes after midnight. A run starts when its loading does.
pub data Run { day: Int, starts: Int, ends: Int, loaded: Int, returned: Int, visits: List<Visit> }

pub type Plan { pub readonly district: District, pub readonly runs: List<Run> }
  // Liters loaded equal liters delivered plus liters returned.
  claim every run in @runs {
    run.loaded == run.visits.sum(visit => visit.stop.liters) + run.returned
      and 0 <= run.returned
      and run.loaded <= @district.tanker.capacity
      and every visit in run.visits { visit.stop.liters > 0 }
  }
  // The depot only gives out what it has.
  claim if @district.stock is some(stock) {
    every at, run in @runs {
      run.loaded <= stock - @runs[..at].sum(r => r.loaded - r.returned)
    }
  }
  // No tank is overfilled.
  claim every index, tower in @district.towers { tower.tank.holds(deliveries_by(@runs, index)) }
  // Runs stay within daylight.
  claim every run in @runs {
    0 <= run.day < plan_days
      and @district.tanker.first_minute <= run.starts < run.ends <= @district.tanker.last_minute
  }
  // The tanker is back before it starts its next run.
  claim every at in 1..@runs.size {
    @runs[at - 1].day < @runs[at].day
      or (@runs[at - 1].day == @runs[at].day and @runs[at - 1].ends <= @runs[at].starts)
  }

pub type BrokenRule = unbalanced_load | out_of_stock | overfilled | after_dark | overlapping_runs

pub fn Run.delivered(self) -> Int { @visits.sum(visit => visit.stop.liters) }

// The liters that this tower gets on each day.
pub fn Plan.deliveries(self, tower: Int) -> List<Int> { deliveries_by(@runs, tower) }

fn deliveries_by(runs: [Run], tower: Int) -> List<Int> {
  claim result.size == plan_days
  claim every day, liters in result {
    liters == runs.sum(run => if run.day == day { run.liters_for(tower) } else { 0 })
  }

  List.filled_by(plan_days, day => {
    runs.sum(run => if run.day == day { run.liters_for(tower) } else { 0 })
  })
}

fn Run.liters_for(self, tower: Int) -> Int {
  @visits.sum(visit => if visit.stop.tower == tower { visit.stop.liters } else { 0 })
}

fn timed_run(district: District, route: Route, day: Int, starts: Int, loaded: Int) -> Run {
  var now = starts + district.tanker.load_minutes, site = Site.depot, visits = List<Visit>()
  for stop in route.stops {
    now += district.roads.drive(site, :tower(stop.tower))
    visits.push(Visit { stop, arrives: now })
    now += district.tanker.stop_minutes
    site = :tower(stop.tower)
  }

  ends = now + district.roads.drive(site, :depot)
  Run { day, starts, ends, loaded, returned: loaded - route.liters(), visits }
}

// The tanker leaves as full as the depot can make it, and what it brings back is stock again.
fn timetable(district: District, schedule: Schedule) -> List<Run> {
  var runs = List<Run>(), used = 0
  for day, routes in schedule.days {
    var starts: Int = district.tanker.first_minute
    for route in routes {
      full = district.tanker.capacity
      loaded = if district.stock is some(stock) { min(full, stock - used) } else { full }
      run = timed_run(district, route, day, starts, loaded)
      starts = run.ends
      used += run.delivered()
      runs.push(run)
    }
  }

  runs
}

fn checked(district: District, take runs: List<Run>) -> Plan {
  tanker = district.tanker
  var used = 0
  for at, run in runs {
    invariant used == runs[..at].sum(r => r.loaded - r.returned)

    if district.stock is some(stock) and run.loaded > stock - used { fail BrokenRule.out_of_stock }
    used += run.loaded - run.returned
  }

  for run in runs {
    is_balanced = run.loaded == run.delivered() + run.returned
      and 0 <= run.returned
      and run.loaded <= tanker.capacity
      and run.visits.all(visit => visit.stop.liters > 0)
    if not is_balanced { fail BrokenRule.unbalanced_load }

    is_in_daylight = 0 <= run.day < plan_days
      and tanker.first_minute <= run.starts < run.ends <= tanker.last_minute
    if not is_in_daylight { fail BrokenRule.after_dark }
  }

  for at in 1..runs.size {
    if (runs[at].day, runs[at].starts) < (runs[at - 1].day, runs[at - 1].ends) {
      fail BrokenRule.overlapping_runs
    }
  }

  for index, tower in district.towers {
    if not tower.tank.holds(deliveries_by(runs, index)) { fail BrokenRule.overfilled }
  }

  Plan { district, runs }
}

pub fn Plan.new(district: District, schedule: Schedule) -> Plan {
  checked(district, timetable(district, schedule)) catch rule {
    panic("the planner broke a rule: {rule.name}")
  }
}
