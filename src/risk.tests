import ./district { District, MinuteOfDay }
import ./planner { plan_runs }
import ./samples {
  bad_days_if_filled_daily, crowded_district, district_of, ready_at, small_tanks, stocked,
  three_towers, tower_row, with_break, with_restocks, with_tanker, with_time_to_spare,
}

fn causes_in(district: District) -> List<(Int, List<Cause>)> {
  all(plan_runs(district)).map(risk => (risk.tower, risk.causes))
}

test "nothing is at risk when every tower is served in time" {
  expect all(plan_runs(three_towers(151, 400, 1000))).is_empty()
}

test "a tower that's already low is at risk until the day after its delivery" {
  expect all(plan_runs(three_towers(150, 1000, 30))) == [
    Risk { tower: 0, low_days: [0], dry_days: [], causes: [:already_low] },
    Risk { tower: 2, low_days: [0], dry_days: [0], causes: [:already_low] },
  ]
}

test "a tower that the fuel doesn't reach has its days at the reserve, and then runs dry" {
  expect all(plan_runs(District { ..three_towers(700, 1000, 1000), stock: 0 }))
    == [Risk { tower: 0, low_days: [11, 12, 13, 14], dry_days: [13, 14], causes: [:no_fuel] }]
}

test "a tower that's out of reach only matters if it needs fuel" {
  rows = [tower_row("A", 400), tower_row("B", 400), tower_row("C", 1000)]
  expect causes_in(district_of(rows, "depot,B,400")) == [(0, [:no_road]), (1, [:too_far])]
}

test "a tank that can't hold two days' fuel above its reserve is too small" {
  expect causes_in(district_of(["A,200,100,200,,5,10,"], "depot,A,60")) == [(0, [:small_tank])]
  expect causes_in(district_of(["A,201,100,201,,5,10,"], "depot,A,60")).is_empty()
}

test "a late start is a lack of time, and a round trip is still judged by a whole day" {
  rows = [tower_row("A", 190), tower_row("B", 140), tower_row("C", 190)]
  district = district_of(rows, "depot,A,60\ndepot,B,60\ndepot,C,306")
  expect causes_in(ready_at(district, each(16 * 60, 18 * 60, 23 * 60)))
    == [(1, [:already_low, :no_time]), (0, [:no_time]), (2, [:too_far])]
}

test "a round trip has to fit in a day less its break" {
  district = district_of([tower_row("A", 190)], "depot,A,275")
  expect causes_in(with_break(district, 13 * 60, 14 * 60)).is_empty()
  expect causes_in(with_break(district, 13 * 60, 14 * 60 + 1)) == [(0, [:too_far])]
  expect causes_in(with_break(district, 0, 8 * 60)).is_empty()
  expect causes_in(with_break(district, 17 * 60, 23 * 60)).is_empty()
  expect causes_in(with_break(district, 0, 23 * 60)) == [(0, [:too_far])]
}

test "a break in what's left of the first day can leave no time for a run" {
  district = ready_at(three_towers(190, 1000, 1000), 15 * 60)
  expect causes_in(with_break(district, 13 * 60, 15 * 60 + 10)).is_empty()
  expect causes_in(with_break(district, 13 * 60, 15 * 60 + 11)) == [(0, [:no_time])]
}

test "a small tank that runs dry for a late start says so, even if the fuel runs out later" {
  district = District { ..district_of(["A,300,100,150,,10,10,"], "depot,A,60"), stock: 600 }
  expect not all(plan_runs(district))[0].dry_days.has(1)
  expect causes_in(district) == [(0, [:already_low, :small_tank, :no_fuel])]
  expect all(plan_runs(ready_at(district, 16 * 60)))[0].dry_days.has(1)
  expect causes_in(ready_at(district, 16 * 60))
    == [(0, [:already_low, :small_tank, :no_time, :no_fuel])]
}

test "a tower may lack time, and then fuel" {
  district = district_of([tower_row("A", 155), tower_row("B", 160)], "depot,A,200\ndepot,B,200")
  expect causes_in(district) == [(1, [:no_time])]
  expect causes_in(District { ..district, stock: 500 })
    == [(1, [:no_time, :no_fuel]), (0, [:no_fuel])]
}

test "an empty depot is named even if the tank is too small, and an idle tanker isn't blamed" {
  expect causes_in(District { ..district_of(["A,1000,100,1000,,45,10,"], "depot,A,60"), stock: 0 })
    == [(0, [:small_tank, :no_fuel])]
  expect causes_in(District { ..district_of(["A,300,30,30,,7,16,"], "depot,A,40"), stock: 0 })
    == [(0, [:already_low, :small_tank, :no_fuel])]
}

test "a lack of time is named if more fuel alone wouldn't help" {
  rows: List<Text> = ["A,750,75,310,,8.2,19,\n", "B,300,60,270,,8.5,21,\n"]
  district = with_tanker(district_of(rows, "depot,A,195\ndepot,B,115"), 500)
  expect causes_in(district).has((0, [:no_time]))
  expect causes_in(District { ..district, stock: 1000 }).has((0, [:no_time, :no_fuel]))
}

test "a small tank that's filled late for lack of time says so" {
  expect_blame(with_tanker(small_tanks(18), 100), short: :no_time, plentiful: :no_fuel)
}

fn either_district(seed: u64, has_small_tanks: Bool) -> District {
  if has_small_tanks { with_tanker(small_tanks(seed), 100) } else { crowded_district(seed) }
}

// Only one thing is short here, so that's the reason for any tower that could have done better.
fn expect_blame(district: District, short: Cause, plentiful: Cause) {
  for risk in all(plan_runs(district)) {
    expect not risk.causes.is_empty() and not risk.causes.has(plentiful)
    (low, dry) = bad_days_if_filled_daily(district.towers[risk.tower].tank)
    if risk.low_days.size > low or risk.dry_days.size > dry {
      expect risk.causes.has(short) or risk.causes == [:too_far]
    }
  }
}

test "if only fuel is short, it gets the blame" (seed: u64, has_small_tanks: Bool, stock: u16) {
  district = with_time_to_spare(either_district(seed, has_small_tanks))
  expect_blame(District { ..district, stock: stock % 8000 }, short: :no_fuel, plentiful: :no_time)
}

test "waiting for a restock is put down to fuel" (seed: u64, has_small_tanks: Bool) {
  district = with_restocks(with_time_to_spare(either_district(seed, has_small_tanks)), seed)
  expect_blame(district, short: :no_fuel, plentiful: :no_time)
}

test "a small tank that waits for a restock says so, even if it's then filled to the brim" {
  district = stocked(district_of(["A,300,100,300,,10,10,"], "depot,A,60"), 0, [(5, 5000)])
  expect causes_in(district) == [(0, [:small_tank, :no_fuel])]
}

test "if only time is short, it gets the blame" (
  seed: u64,
  has_small_tanks: Bool,
  ready: MinuteOfDay,
) {
  district = District { ..ready_at(either_district(seed, has_small_tanks), ready), stock: none }
  expect_blame(district, short: :no_time, plentiful: :no_fuel)
}

test "a late start gets the blame for what it costs, even if fuel is short too" (
  seed: u64,
  has_small_tanks: Bool,
  stock: u16,
) {
  district = with_time_to_spare(either_district(seed, has_small_tanks))
  whole = District { ..district, stock: stock % 8000 }
  before = all(plan_runs(whole))
  for risk in all(plan_runs(ready_at(whole, 18 * 60))) {
    was = before.first_where(other => other.tower == risk.tower)
    is_newly_low = risk.low_days.has(1) and not (was?.low_days else []).has(1)
    is_newly_dry = risk.dry_days.has(1) and not (was?.dry_days else []).has(1)
    if is_newly_low or is_newly_dry { expect risk.causes.has(:no_time) }
  }
}
