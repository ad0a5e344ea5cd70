import random
import ./planner { plan_runs }
import ./priority { chances }
import ./risk
import ./samples {
  crowded_district, district_of, easy_district, random_district, relays_last, schedule_with,
  stocked, stop, three_towers, tower_row, with_restocks, without_top_ups,
}
import ./tank { liter }

// The schedule once it has freed these liters for C on day 0.
fn freed(district: District, runs: [(Int, List<Stop>)], liters: Int) -> Schedule {
  var schedule = schedule_with(runs)
  _ = free_fuel(edit schedule, district, 0, stop(2, liters))
  schedule
}

test "no more is put off than is wanted, and it comes on the last day that's in time" {
  district = stocked(three_towers(190, 1000, 190), 671, [(7, 1000)])
  runs: List<(Int, List<Stop>)> = [(0, [stop(0, 661)])]
  expect freed(district, runs, 10) == schedule_with(runs)
  expect freed(district, runs, 110) == schedule_with([(0, [stop(0, 561)]), (12, [stop(0, 100)])])
  expect freed(district, runs, 111) == schedule_with([(0, [stop(0, 560)]), (11, [stop(0, 101)])])
  expect freed(district, runs, 999) == schedule_with([(0, [stop(0, 311)]), (7, [stop(0, 350)])])
}

test "a delivery that's split already gives first, and still has just two parts" {
  district = stocked(three_towers(190, 190, 190), 1272, [(7, 1000)])
  expect freed(district, [(0, [stop(0, 611), stop(1, 661)]), (13, [stop(0, 50)])], 100)
    == schedule_with([(0, [stop(0, 511), stop(1, 661)]), (11, [stop(0, 150)])])
}

test "a delivery that can wait as a whole isn't split" {
  district = stocked(three_towers(700, 1000, 190), 151, [(7, 1000)])
  expect freed(district, [(0, [stop(0, 151)])], 11) == schedule_with([(10, [stop(0, 151)])])
}

test "a delivery is only split as far as the tanker has time for the later stop" {
  rows = [tower_row("A", 190), tower_row("B", 900), tower_row("C", 190)]
  district = stocked(district_of(rows, "depot,A,200\ndepot,B,200\nA,C,5"), 661, [(12, 1000)])
  expect freed(district, [(0, [stop(0, 661)]), (12, [stop(1, 1)])], 100)
    == schedule_with([(0, [stop(0, 611)]), (12, [stop(1, 1)]), (13, [stop(0, 50)])])
  expect freed(district, [(0, [stop(0, 661)]), (13, [stop(1, 1)])], 10)
    == schedule_with([(0, [stop(0, 651)]), (12, [stop(0, 10)]), (13, [stop(1, 1)])])
}

test "freeing fuel costs no tower a liter or a safe day" (seed: u64, day: u8, liters: u8) {
  district = with_restocks(crowded_district(seed), seed)
  before = relays_last(district)
  var after = copy before
  _ = free_fuel(edit after, district, day % 14, stop(0, liters))
  expect after.in_stock(district, 0, 0) == 0
  for index, tower in district.towers {
    (had, has) = (before.deliveries(index), after.deliveries(index))
    expect has.sum() == had.sum() and tower.tank.holds(has)
    expect tower.tank.first_deeper_shortfall(has, had) is none
  }
}

// The fewest liters that these towers need by the end of this day, to be safe on the next.
fn least_needed(district: District, least_rank: Int, day: Int) -> Int {
  district.towers.filter(tower => tower.behind.size >= least_rank).sum(tower => {
    left = tower.tank.opening - (day + 2) * tower.tank.daily_burn
    max((tower.tank.reserve * liter - left).floor_div(liter) + 1, 0)
  })
}

test "if just enough comes just in time for the ranks from the top, none of them is at risk" (
  seed: u64,
) {
  var rng = random.new(~seed), district = stocked(easy_district(seed), 0, []), arrives = 0
  least_rank = each(0, 1, 2)
  for day in 0..14 {
    if rng.below(4) == 0 { arrives = day }
    district.restocks[arrives] += least_needed(district, least_rank, day) - district.restocks.sum()
  }

  for found in risk.all(plan_runs(district)) {
    expect found.low_days == [0] or district.rank(found.tower) < least_rank
  }
}

fn expect_no_fuel_could_wait(seed: u64, is_crowded: Bool) {
  district =
    with_restocks(if is_crowded { crowded_district(seed) } else { random_district(seed) }, seed)
  plan = plan_runs(district)
  for tower in 0..district.towers.size {
    // The tower has a right to the time and the fuel of every top-up and every lower rank.
    var kept = without_top_ups(plan)
    for other in 0..district.towers.size {
      if district.rank(other) >= district.rank(tower) { continue }
      for day in 0..plan_days { kept.cancel(day, other) }
    }

    for chance in chances(district, plan.runs, tower).filter(chance => chance.has_time) {
      _ = free_fuel(edit kept, district, chance.need.day, stop(tower, 1))
      expect kept.in_stock(district, chance.need.day, 1) == 0
    }
  }
}

test "no tower is left at risk while another has early fuel that could wait" (
  seed: u64,
  is_crowded: Bool,
) {
  expect_no_fuel_could_wait(seed, is_crowded)
}

test "a split is still made if the time for it only comes free later" {
  expect_no_fuel_could_wait(16727572083335252141, is_crowded: false)
  expect_no_fuel_could_wait(each(3694, 6646, 7736), is_crowded: true)
}
