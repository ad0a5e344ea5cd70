// Turns a schedule into runs, with their times and loads.
import ./district { District }
import ./roads { Site }
import ./schedule { Route, Schedule, Stop }
import ./tank { plan_days }

pub data Visit { stop: Stop, arrives: Int }

// Times are minutes after midnight. A run starts when its loading does.
pub data Run { day: Int, starts: Int, ends: Int, loaded: Int, returned: Int, visits: List<Visit> }

// Each arrival, and the run's end, is one drive after the tanker is done at the place before. No
// minute of the break counts toward any of that, and the run doesn't start in one.
pub spec fn Run.follows_roads(self, district: District) -> Bool {
  not district.tanker.is_break(@starts)
    and (every leg in 0..@visits.size {
      is_leg(district, @starts, @visits, leg, :tower(@visits[leg].stop.tower), @visits[leg].arrives)
    })
    and is_leg(district, @starts, @visits, @visits.size, :depot, @ends)
}

// Whether this leg of a run gets to `site` at `minute`. Leg 0 is the drive from the depot, and leg
// 1 is the drive from the first stop.
spec fn is_leg(
  district: District,
  starts: Int,
  visits: [Visit],
  leg: Int,
  site: Site,
  minute: Int,
) -> Bool {
  tanker = district.tanker

  // A leg that's over when the break begins doesn't wait for its end.
  if tanker.is_break(minute - 1) { return false }
  if visits.get(leg - 1) is some(visit) {
    driving = tanker.minutes_worked(visit.arrives, minute) - tanker.stop_minutes
    district.roads.takes(:tower(visit.stop.tower), site, driving)
  } else {
    district.roads.takes(:depot, site, tanker.minutes_worked(starts, minute) - tanker.load_minutes)
  }
}

pub fn Run.delivered(self) -> Int { @visits.sum(visit => visit.stop.liters) }

// The liters that this tower gets on each day.
pub fn deliveries_by(runs: [Run], tower: Int) -> List<Int> {
  claim result.size == plan_days
  claim every day, liters in result {
    liters == runs.sum(run => if run.day == day { liters_at(run.visits, tower) } else { 0 })
  }

  List.filled_by(plan_days, day => {
    runs.sum(run => if run.day == day { run.liters_for(tower) } else { 0 })
  })
}

pub spec fn liters_at(visits: [Visit], tower: Int) -> Int {
  visits.sum(visit => if visit.stop.tower == tower { visit.stop.liters } else { 0 })
}

fn Run.liters_for(self, tower: Int) -> Int {
  claim result == liters_at(@visits, tower)

  @visits.sum(visit => if visit.stop.tower == tower { visit.stop.liters } else { 0 })
}

fn timed_run(district: District, route: Route, day: Int, earliest: Int, loaded: Int) -> Run {
  claim result.follows_roads(district)

  tanker = district.tanker
  starts = tanker.next_start(earliest)
  var now = starts, site = Site.depot, site_minutes: Int = tanker.load_minutes
  var visits = List<Visit>()
  for stop in route.stops {
    invariant if visits.last() is some(last) {
      site == :tower(last.stop.tower)
        and now == last.arrives
        and site_minutes == tanker.stop_minutes
    } else {
      site == :depot and now == starts and site_minutes == tanker.load_minutes
    }

    now = tanker.done_at(now, site_minutes + district.roads.drive(site, :tower(stop.tower)))
    visits.push(Visit { stop, arrives: now })
    site_minutes = tanker.stop_minutes
    site = :tower(stop.tower)
  }

  ends = tanker.done_at(now, site_minutes + district.roads.drive(site, :depot))
  Run { day, starts, ends, loaded, returned: loaded - route.liters(), visits }
}

// The tanker leaves as full as the depot can make it at that moment, and what it brings back is
// stock again.
pub fn runs_of(district: District, schedule: Schedule) -> List<Run> {
  claim every run in result { run.follows_roads(district) }

  var runs = List<Run>(), used = 0
  for day, routes in schedule.days {
    var earliest = district.tanker.first_minute_on(day)
    for route in routes {
      full = district.tanker.capacity
      loaded = if district.supply(day) is some(supply) { min(full, supply - used) } else { full }
      run = timed_run(district, route, day, earliest, loaded)
      earliest = run.ends
      used += run.delivered()
      runs.push(run)
    }
  }

  runs
}

pub proof fn stops_are_within_run(district: District, run: Run) {
  require run.follows_roads(district)
  claim every visit in run.visits {
    run.starts + district.tanker.load_minutes <= visit.arrives
      and visit.arrives + district.tanker.stop_minutes <= run.ends
      and district.tanker.minutes_worked(visit.arrives, run.ends) >= district.tanker.stop_minutes
  }

  prove every at in 1..run.visits.size { run.visits[at - 1].arrives <= run.visits[at].arrives }
}
