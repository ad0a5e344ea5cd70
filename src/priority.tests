import ./district { MinuteOfDay }
import ./samples {
  crowded_district, district_of, ready_at, relays_last, schedule_with, stocked, stop, tower_row,
  with_any_break, with_restocks, with_tanker,
}
import ./timetable { runs_of }

// The days on which A, the first tower, is passed over.
fn days(district: District, runs: [(Int, List<Stop>)]) -> List<Int> {
  passed_over(district, runs_of(district, schedule_with(runs)), 0).map(need => need.day)
}

// A is at risk from day 1. A day has time for a run to A or to B, and not to both.
fn far_apart(a_relays_for: Str, b_relays_for: Str = "") -> District {
  rows = [tower_row("A", 160, a_relays_for), tower_row("B", 160, b_relays_for)]
  district_of(rows, "depot,A,200\ndepot,B,200")
}

// The same, but one run can serve both.
fn neighbors(a_relays_for: Str) -> District {
  district_of([tower_row("A", 160, a_relays_for), tower_row("B", 160)], "depot,A,200\nA,B,5")
}

test "a tower may lose its day to a relay or to its own rank, but not to a tower behind it" {
  runs: List<(Int, List<Stop>)> = [(0, [stop(1, 700)]), (1, [stop(0, 700)])]
  expect days(far_apart("B"), runs) == [0]
  expect days(far_apart(""), runs) == []
  expect days(far_apart("", "A"), runs) == []
}

test "a relay is owed what's left of the first day, if its round trip fits" {
  rows = [tower_row("A", 160, "B"), tower_row("B", 160)]
  district = district_of(rows, "depot,A,65\ndepot,B,50")
  runs: List<(Int, List<Stop>)> = [(0, [stop(1, 700)]), (1, [stop(0, 700)])]
  expect days(ready_at(district, 15 * 60), runs) == [0]
  expect days(ready_at(district, 15 * 60 + 1), runs) == []
}

test "a late delivery that fills the tank is no excuse" {
  expect days(far_apart("B"), [(0, [stop(1, 700)]), (1, [stop(0, 890)])]) == [0]
}

test "the depot's last liter can't go to a tower behind a relay that needs it" {
  runs: List<(Int, List<Stop>)> = [(0, [stop(0, 690)]), (1, [stop(1, 1)])]
  expect days(District { ..far_apart("B"), stock: 691 }, runs).size == 14
  expect days(District { ..far_apart(""), stock: 691 }, runs) == []
  expect days(District { ..far_apart(""), stock: 692 }, runs).size == 13
}

test "an empty depot is no excuse for bringing a tower's own fuel late" {
  district = District { ..far_apart(""), stock: 300 }
  expect days(district, [(1, [stop(0, 300)])]) == [0]
  expect days(district, [(0, [stop(0, 300)])]) == []
}

test "a relay is owed the fuel that has come, and not a restock that hasn't" {
  district = stocked(far_apart("B"), 100, [(7, 2000)])
  later: List<(Int, List<Stop>)> = [(7, [stop(0, 600)]), (8, [stop(1, 600)])]
  expect days(district, later + [(0, [stop(0, 100)])]) == []
  expect days(district, later + [(0, [stop(0, 99)]), (6, [stop(1, 1)])]).size == 7
}

test "early fuel that a higher rank needs after a restock isn't owed to a lower one" {
  runs: List<(Int, List<Stop>)> = [(6, [stop(1, 300)]), (10, [stop(0, 600)])]
  expect days(stocked(far_apart("", "A"), 100, [(4, 200), (10, 600)]), runs) == []
  expect days(stocked(far_apart("", "A"), 100, [(4, 201), (10, 600)]), runs).has(0)
}

test "room on board can't go to a tower behind a relay that needs it" {
  runs: List<(Int, List<Stop>)> = [(0, [stop(0, 40), stop(1, 660)]), (1, [stop(0, 700)])]
  expect days(with_tanker(neighbors("B"), 700), runs) == [0]
  expect days(with_tanker(neighbors(""), 700), runs) == []
}

test "a top-up can't have the time, the room on board or the fuel that a tower needs" {
  spare = Stop { tower: 1, liters: 700, top_up: 700 }
  expect days(far_apart("", "A"), [(0, [spare]), (1, [stop(0, 700)])]) == [0]

  partly_spare = Stop { ..spare, top_up: 1 }
  expect days(with_tanker(neighbors(""), 700), [(0, [partly_spare]), (1, [stop(0, 700)])]) == [0]
  expect days(District { ..neighbors(""), stock: 700 }, [(0, [partly_spare])]).size == 14
}

test "a tower that's safe, or has no road, isn't passed over" {
  expect days(far_apart("B"), [(0, [stop(0, 691)]), (1, [stop(1, 700)])]) == []
  rows = [tower_row("A", 0, "B"), tower_row("B", 160)]
  expect days(district_of(rows, "depot,B,10"), [(0, [stop(1, 700)])]) == []
}

// The liters that a tank of 1,000, with a reserve of 100, is owed on day 0.
fn owed(opening: Int, daily_burn: Int, needed: [Int]) -> Int {
  tank = Tank {
    capacity: 1000,
    reserve: 100,
    daily_burn: daily_burn * liter,
    opening: opening * liter,
  }

  need_on(tank, needed, 0, 0)?.liters else 0
}

test "a tank with room for less than half a day's fuel is only owed a stop if that saves it" {
  expect owed(750, 500, [0]) == 250
  expect owed(751, 500, [0]) == 0
  expect owed(900, 440, [0]) == 81
  expect owed(900, 499, [0]) == 100
  expect owed(990, 500, [4]) == 6
  expect owed(990, 500, [10]) == 0
}

test "an earlier stop is no use if the tank is filled again before it's at risk" {
  expect owed(800, 300, [0, 300, 0, 0]) == 200
  expect owed(800, 300, [0, 500, 0, 0]) == 0
}

test "a tank that's too small to be safe keeps the room for its later deliveries" {
  expect owed(449, 449, [0, 1000]) == 550
  expect owed(450, 450, [0, 1000]) == 0
}

test "time and fuel are found exactly where the planner would find them" (
  seed: u64,
  ready: MinuteOfDay,
) {
  plain = ready_at(crowded_district(seed), ready)
  district = each(plain, with_restocks(plain, seed), with_any_break(plain, seed))
  schedule = relays_last(district)
  runs = runs_of(district, schedule)
  for tower, relay in district.towers {
    var cleared = copy schedule
    for other, lower in district.towers {
      if lower.behind.size >= relay.behind.size { continue }
      for day in 0..plan_days { cleared.cancel(day, other) }
    }

    for day in 0..plan_days {
      need = Need { tower, day, due: plan_days, liters: 1 }
      expect has_fuel_for(district, runs, need, needed_by(runs, tower))
        == (cleared.in_stock(district, day, 1) == 1)
      expect has_time_for(district, runs, tower, day)
        == not cleared.slots(district, day, tower).is_empty()
    }
  }
}
