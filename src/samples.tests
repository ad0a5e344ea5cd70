// Small districts for the tests of several modules.
import random
import time
import ./district { Break, District, MinuteOfDay, Tanker, TankerLiters }
import ./plan { Plan }
import ./roads
import ./schedule { Route, Schedule, Stop }
import ./tank { Liters, Tank, liter }
import ./towers
import ./urgent

// It holds 2,000 liters, and works from 07:00 to 18:00.
pub const tanker = Tanker {
  capacity: 2000,
  first_minute: 7 * 60,
  last_minute: 18 * 60,
  ready_minute: 0,
  load_minutes: 30,
  stop_minutes: 20,
  nearby_minutes: 30,
}

// A row for a tank of 1,000 liters, with a reserve of 100, that burns 50 a day.
pub fn tower_row(name: Str, reading: Int, relays_for: Str = "") -> Text {
  "{name},1000,100,{reading},,5,10,{relays_for}\n"
}

pub fn district_of(tower_rows: [Text], road_rows: Str) -> District {
  heading = "name,capacity,reserve,reading,read_on,burn_per_hour,outage_hours,relays_for\n"
  all = towers.read(heading + tower_rows.join(""), time.Date { year: 2027, month: 1, day: 7 })
  network = roads.read("from,to,minutes\n{road_rows}", all.map(tower => tower.name))
  District { towers: all, roads: network, tanker, stock: none }
}

// Towers A, B and C, an hour from the depot and ten minutes apart along one road.
pub fn three_towers(a: Int, b: Int, c: Int) -> District {
  district_of(
    [tower_row("A", a), tower_row("B", b), tower_row("C", c)],
    "depot,A,60\nA,B,10\nB,C,10",
  )
}

// A district of odd tanks, chains of relays and uneven roads, which may be short of fuel or time.
// A tower only relays for later ones.
pub fn random_district(seed: u64) -> District {
  var rng = random.new(seed), tower_rows = List<Text>(), road_rows = ""
  count = 1 + rng.below(10)
  longest_road = 10 + rng.below(150)
  for tower in 0..count {
    capacity = 100 + rng.below(1500)
    levels = "{capacity},{rng.below(capacity / 4)},{rng.below(capacity + 1)},"
    burn = "{rng.below(8)}.{rng.below(10)},{rng.below(25)}"
    var relays_for = ""
    for later in tower + 1..count {
      if rng.below(5) == 0 { relays_for += "T{later};" }
    }

    tower_rows.push("T{tower},{levels},{burn},{relays_for}\n")
    road_rows += "T{tower},depot,{rng.below(2 * longest_road)}\n"
    if rng.below(3) == 0 {
      road_rows += "depot,T{tower},{rng.below(2 * longest_road)}\n"
    }

    if tower > 0 {
      road_rows += "T{tower},T{rng.below(tower)},{rng.below(longest_road)}\n"
    }
  }

  District {
    ..district_of(tower_rows, road_rows),
    tanker: Tanker { ..tanker, capacity: 100 + rng.below(3000) },
    stock: if rng.below(2) == 0 { none } else { rng.below(600 * count) },
  }
}

// Long drives and a small tanker, so that the towers compete for time and for room on board.
pub fn crowded_district(seed: u64) -> District {
  var rng = random.new(seed), tower_rows = List<Text>(), road_rows = ""
  count = 2 + rng.below(5)
  for tower in 0..count {
    capacity = 200 + rng.below(900)
    var relays_for = ""
    for later in tower + 1..count {
      if rng.below(count) < 2 { relays_for += "T{later};" }
    }

    levels = "{capacity},100,{rng.below(capacity + 1)},"
    tower_rows.push("T{tower},{levels},{1 + rng.below(12)},10,{relays_for}\n")
    if tower == 0 or rng.below(2) == 0 { road_rows += "depot,T{tower},{30 + 10 * rng.below(25)}\n" }
    if tower > 0 {
      other = rng.below(tower)
      road_rows += "T{tower},T{other},{10 * rng.below(10)}\nT{other},T{tower},{10 * rng.below(10)}\n"
    }
  }

  District {
    ..with_tanker(district_of(tower_rows, road_rows), 100 + 100 * rng.below(15)),
    stock: if rng.below(2) == 0 { none } else { rng.below(1000 * count) },
  }
}

// A chain of relays whose tanks hold from one to four days' fuel.
pub fn small_tanks(seed: u64) -> District {
  var rng = random.new(seed), tower_rows = List<Text>(), road_rows = ""
  for tower in 0..5 {
    capacity = 100 + rng.below(300)
    levels = "{capacity},{rng.below(capacity / 2)},{rng.below(capacity + 1)},"
    burn = "{9 + rng.below(2)}.{rng.below(100).zero_pad(2)},10"
    tower_rows.push("T{tower},{levels},{burn},{if tower < 4 { "T{tower + 1}" } else { "" }}\n")
    road_rows += "depot,T{tower},{10 + rng.below(60)}\n"
  }

  district_of(tower_rows, road_rows)
}

// A chain of relays from A to D. A day has time for a run to C, or for one to the other three.
pub fn far_relay(seed: u64) -> District {
  var rng = random.new(seed), tower_rows = List<Text>()
  for (name, behind, least_hours, more_hours) in [
    ("A", "B", 35, 45),
    ("B", "C", 35, 45),
    ("C", "D", 25, 20),
    ("D", "", 25, 20),
  ] {
    burn = 5 + rng.below(8)
    capacity = 100 + burn * (least_hours + rng.below(more_hours))
    tower_rows.push("{name},{capacity},100,{rng.below(capacity + 1)},,{burn},10,{behind}\n")
  }

  near = "depot,A,{150 + rng.below(50)}\nA,B,{rng.below(30)}\nA,D,{rng.below(30)}\n"
  district_of(tower_rows, near + "depot,C,{250 + rng.below(50)}")
}

// Low tanks on long roads, so that a day has time for about one run. Some towers are neighbors.
pub fn long_roads(seed: u64) -> District {
  var rng = random.new(seed), tower_rows = List<Text>(), road_rows = ""
  count = 3 + rng.below(3)
  for tower in 0..count {
    burn = 4 + rng.below(5)
    levels = "{500 + 500 * rng.below(3)},100,{100 + 10 * burn + rng.below(30 * burn)},"
    relays_for = if tower + 1 < count and rng.below(4) == 0 { "T{tower + 1}" } else { "" }
    tower_rows.push("T{tower},{levels},{burn},10,{relays_for}\n")
    if tower > 0 and rng.below(5) < 2 {
      road_rows += "T{rng.below(tower)},T{tower},{10 + rng.below(50)}\n"
    } else {
      road_rows += "depot,T{tower},{100 + rng.below(180)}\n"
    }
  }

  with_tanker(district_of(tower_rows, road_rows), 1000 + 1000 * rng.below(5))
}

pub fn with_tanker(district: District, liters: TankerLiters) -> District {
  District { ..district, tanker: Tanker { ..district.tanker, capacity: liters } }
}

pub fn ready_at(district: District, minute: MinuteOfDay) -> District {
  District { ..district, tanker: Tanker { ..district.tanker, ready_minute: minute } }
}

pub fn with_break(district: District, begins: MinuteOfDay, ends: MinuteOfDay) -> District {
  District {
    ..district,
    tanker: Tanker { ..district.tanker, driver_break: Break { begins, ends } },
  }
}

// A break of up to four hours, which may lie across either end of the daylight.
pub fn with_any_break(district: District, seed: u64) -> District {
  var rng = random.new(seed +% 1)
  begins = 5 * 60 + rng.below(14 * 60)
  with_break(district, begins, begins + 1 + rng.below(4 * 60))
}

// Each restock is a day and its liters.
pub fn stocked(district: District, stock: Liters, restocks: [(Int, Int)]) -> District {
  var changed = District { ..district, stock }
  for (day, liters) in restocks { changed.restocks[day] += liters }
  changed
}

// A small stock and up to four restocks, which may or may not be enough.
pub fn with_restocks(district: District, seed: u64) -> District {
  var rng = random.new(~seed)
  count = 1 + rng.below(4)
  most = 3000 * district.towers.size / count
  restocks = List.filled_by(count, _ => (rng.below(14), 1 + rng.below(most)))
  stocked(district, rng.below(500 * district.towers.size), restocks)
}

// The same tanks, with a tanker that has time for everything.
pub fn with_time_to_spare(district: District) -> District {
  names = district.towers.map(tower => tower.name)
  District {
    ..district,
    roads: roads.read("from,to,minutes\n" + names.map(name => "depot,{name},1\n").join(""), names),
    tanker: Tanker { ..district.tanker, load_minutes: 1, stop_minutes: 1 },
  }
}

// Fuel is all that can be short here, since every tank holds many days' worth.
pub fn easy_district(seed: u64) -> District {
  var district = with_time_to_spare(random_district(seed))
  for edit tower in district.towers {
    tower.tank = Tank { ..tower.tank, capacity: tower.tank.capacity + 600 }
  }

  district
}

// On how many days a tank may be low, and on how many dry, if it's filled on every one.
pub fn bad_days_if_filled_daily(tank: Tank) -> (Int, Int) {
  var least: Int = tank.opening, most: Int = tank.opening, low = 0, dry = 0
  for _ in 0..=14 {
    if least - tank.daily_burn <= tank.reserve * liter { low += 1 }
    if least - tank.daily_burn <= 0 { dry += 1 }
    poured = (tank.capacity * liter - most) / liter * liter
    least = max(least + poured - tank.daily_burn, 0)
    most = max(most - tank.daily_burn, 0) + poured
  }

  (low, dry)
}

// Each run is a day and its stops.
pub fn schedule_with(runs: [(Int, List<Stop>)]) -> Schedule {
  var schedule = Schedule()
  for (day, stops) in runs { schedule.days[day].push(Route { stops }) }
  schedule
}

pub fn stop(tower: Int, liters: Int) -> Stop { Stop { tower, liters } }

// The needed deliveries, with all the towers taken as equals and no run shortened.
pub fn urgent_schedule(district: District) -> Schedule {
  var schedule = Schedule()
  urgent.protect(edit schedule, district, List.filled_by(district.towers.size, tower => tower))
  schedule
}

pub fn without_top_ups(plan: Plan) -> Schedule {
  schedule_with(plan.runs.map(run => {
    stops = run.visits.map(visit => stop(visit.stop.tower, visit.stop.needed()))
    (run.day, stops.filter(needed => needed.liters > 0))
  }))
}

// What a planner that got the ranks backward would propose.
pub fn relays_last(district: District) -> Schedule {
  var schedule = Schedule()
  for tower in reverse 0..district.towers.size { urgent.protect(edit schedule, district, [tower]) }
  schedule
}
