import ./planner { plan_runs }
import ./samples {
  district_of, easy_district, schedule_with, stocked, stop, three_towers, tower_row, with_restocks,
  without_top_ups,
}

fn settled(district: District, runs: [(Int, List<Stop>)]) -> Schedule {
  var schedule = schedule_with(runs)
  settle_splits(edit schedule, district)
  schedule
}

test "two deliveries aren't split where one would do" {
  district = stocked(three_towers(190, 190, 1000), 1022, [(7, 1000)])
  expect settled(district, [(0, [stop(0, 511), stop(1, 511)]), (11, [stop(0, 150), stop(1, 150)])])
    == schedule_with([(0, [stop(0, 661), stop(1, 361)]), (8, [stop(1, 300)])])
}

test "a later part comes on its last day, even if an earlier run passes by" {
  district = district_of([tower_row("A", 190, "B"), tower_row("B", 190)], "depot,A,60\nA,B,10")
  plan = plan_runs(stocked(district, 822, [(7, 500)]))
  expect plan.deliveries(0) == [511, 0, 0, 0, 0, 0, 0, 0, 0, 0, 0, 150, 0, 0]
  expect plan.deliveries(1) == [311, 0, 0, 0, 0, 0, 0, 350, 0, 0, 0, 0, 0, 0]
}

test "a dry tank's few liters aren't delayed, though they never show in its level" {
  runs: List<(Int, List<Stop>)> = [(0, [stop(0, 100)]), (7, [stop(0, 20)])]
  expect settled(stocked(three_towers(190, 1000, 1000), 100, [(7, 20)]), runs)
    == schedule_with(runs)
}

test "a plan that doesn't count on the restock is left as it is" {
  runs: List<(Int, List<Stop>)> = [(0, [stop(0, 511)]), (8, [stop(0, 150)])]
  expect settled(stocked(three_towers(190, 1000, 1000), 661, [(7, 1000)]), runs)
    == schedule_with(runs)
}

fn expect_only_needed_splits(seed: u64) {
  var district = with_restocks(easy_district(seed), seed)
  district.tanker.capacity = 100_000
  for edit tower in district.towers { tower.tank.capacity = 100_000 }
  needs = without_top_ups(plan_runs(district))
  for index, tower in district.towers {
    needed = needs.deliveries(index)
    for day in 0..14 {
      later = next_delivery(needed, day) else continue
      if needed[day] == 0 { continue }
      expect needs.in_stock_until(district, day, later, needed[later]) < needed[later]
      expect tower.tank.is_at_risk(tower.tank.mornings(needed[..later] + [0])[later + 1])
    }
  }
}

test "with time and room to spare, a tower has a second stop only for fuel, and on its last day" (
  seed: u64,
) {
  expect_only_needed_splits(seed)
}

test "a split is undone even if the restock that it waits for turns out not to be needed" {
  expect_only_needed_splits(6164381138433103191)
}
