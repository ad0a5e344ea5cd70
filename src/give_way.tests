import ./district { MinuteOfDay }
import ./plan { Plan }
import ./samples {
  crowded_district, district_of, ready_at, relays_last, schedule_with, stocked, stop, tower_row,
  with_restocks,
}

fn first_need(schedule: Schedule, district: District) -> Need? {
  first_passed_over(schedule, district, List.filled_by(district.towers.size, tower => tower))
}

fn after_one_step(district: District, runs: [(Int, List<Stop>)]) -> Schedule {
  var schedule = schedule_with(runs)
  need = first_need(schedule, district) else panic("the test passes a tower over")
  give_way(edit schedule, district, need)
  schedule
}

// A relays for B, which relays for C. A is at risk from day 1, and the others are safe.
fn chain(roads: Str) -> District {
  district_of([tower_row("A", 160, "B"), tower_row("B", 900, "C"), tower_row("C", 900)], roads)
}

test "a relay's need is met first, even if the tower behind it is at risk sooner" {
  district = district_of([tower_row("A", 160), tower_row("B", 400, "A")], "depot,A,60\nA,B,10")
  expect first_need(Schedule(), district) == Need { tower: 1, day: 4, due: 5, liters: 1 }
}

test "the lowest rank gives up its time first, and no more is taken than it has to be" {
  district = chain("depot,A,100\ndepot,B,100\ndepot,C,100")
  expect after_one_step(district, [(0, [stop(2, 10)]), (0, [stop(1, 10)])])
    == schedule_with([(0, [stop(1, 10), stop(0, 41)])])
}

test "fuel is taken from the lowest rank's latest stop" {
  district = District { ..chain("depot,A,10\ndepot,B,10\ndepot,C,10"), stock: 150 }
  expect after_one_step(district, [(1, [stop(2, 50)]), (2, [stop(2, 50)]), (3, [stop(1, 50)])])
    == schedule_with([(0, [stop(0, 41)]), (1, [stop(2, 50)]), (3, [stop(1, 50)])])
}

test "fuel that's lacking before a restock isn't taken from a stop after it" {
  district = stocked(chain("depot,A,10\ndepot,B,10\ndepot,C,10"), 50, [(5, 500)])
  expect after_one_step(district, [(3, [stop(1, 50)]), (5, [stop(2, 50)])])
    == schedule_with([(0, [stop(0, 41)]), (5, [stop(2, 50)])])
  expect after_one_step(district, [(3, [stop(0, 50)]), (5, [stop(0, 50)])])
    == schedule_with([(0, [stop(0, 41)]), (3, [stop(0, 9)]), (5, [stop(0, 50)])])
}

test "a later delivery is cut, so that the tank isn't overfilled" {
  expect after_one_step(chain("depot,A,10"), [(1, [stop(0, 880)]), (1, [stop(0, 10)])])
    == schedule_with([(0, [stop(0, 41)]), (1, [stop(0, 839)]), (1, [stop(0, 10)])])
}

test "with no other fuel to be had, a tower's last delivery is brought forward" {
  district = District { ..chain("depot,A,10"), stock: 130 }
  expect after_one_step(district, [(1, [stop(0, 100)]), (2, [stop(0, 30)])])
    == schedule_with([(0, [stop(0, 41)]), (1, [stop(0, 89)])])
}

test "a schedule that puts relays last is mended, at no cost to an equal or higher rank" (
  seed: u64,
  ready: MinuteOfDay,
) {
  plain = ready_at(crowded_district(seed), ready)
  district = each(plain, with_restocks(plain, seed))
  var schedule = relays_last(district)
  while first_need(schedule, district) is some(need) {
    before = schedule
    give_way(edit schedule, district, need)
    (had, has) = (before.deliveries(need.tower), schedule.deliveries(need.tower))
    expect has[..need.day] == had[..need.day] and has[need.day] > had[need.day]
    for tower in 0..district.towers.size {
      if tower == need.tower or district.rank(tower) < district.rank(need.tower) { continue }
      expect schedule.deliveries(tower) == before.deliveries(tower)
    }
  }

  _ = Plan(district, schedule)  // This panics if any rule is broken.
}
