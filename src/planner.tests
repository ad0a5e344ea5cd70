import random
import ./district { MinuteOfDay, Tanker, TankerLiters }
import ./risk
import ./roads { Site }
import ./samples {
  bad_days_if_filled_daily, crowded_district, district_of, far_relay, long_roads, random_district,
  ready_at, small_tanks, tower_row, with_any_break, with_break, with_restocks, with_tanker,
  with_time_to_spare,
}
import ./tank { Tank, liter }

// The liters that each tower gets, apart from top-ups.
fn liters_per_tower(district: District) -> List<Int> {
  var liters = List.filled(district.towers.size, 0)
  for visit in plan_runs(district).runs.flat_map(run => run.visits) {
    liters[visit.stop.tower] += visit.stop.liters - visit.stop.top_up
  }

  liters
}

test "short fuel goes down a chain of relays in order, even if the last tower is the lowest" {
  rows = [tower_row("C", 160), tower_row("B", 400, "C"), tower_row("A", 700, "B")]
  district = district_of(rows, "depot,A,60\nA,B,10\nB,C,10")
  expect liters_per_tower(District { ..district, stock: 100 }) == [0, 0, 100]
  expect liters_per_tower(District { ..district, stock: 500 }) == [0, 349, 151]
  expect liters_per_tower(District { ..district, stock: 700 }) == [98, 451, 151]
}

test "when a day has time for one tower, the relay gets it" {
  rows = [tower_row("B", 110), tower_row("A", 160, "B")]
  runs = plan_runs(district_of(rows, "depot,A,200\ndepot,B,200")).runs
  expect runs.map(run => (run.day, run.visits[0].stop.tower)) == [(0, 1), (1, 0)]
}

test "the time that the break takes comes from the tower behind a relay" {
  rows = [tower_row("B", 160), tower_row("A", 190, "B")]
  district = district_of(rows, "depot,A,140\ndepot,B,140")
  expect risk.all(plan_runs(district)).is_empty()
  runs = plan_runs(with_break(district, 13 * 60, 14 * 60)).runs
  expect runs.map(run => (run.day, run.visits[0].stop.tower)) == [(0, 1), (1, 0)]
}

test "time that's saved by sharing a run goes to a tower that had none" {
  rows = [tower_row("A", 200), tower_row("B", 240, "C"), tower_row("C", 250)]
  district =
    district_of(rows + [tower_row("D", 160, "A")], "depot,D,200\nD,A,5\nD,B,5\ndepot,C,200")
  expect risk.all(plan_runs(district)).is_empty()
  expect liters_per_tower(district) == [651, 611, 601, 691]
}

test "a relay that can wait for most of its fuel leaves room for the tower behind it" {
  district = district_of([tower_row("A", 160, "B"), tower_row("B", 160)], "depot,A,200\nA,B,5")
  plan = plan_runs(District { ..district, tanker: Tanker { ..district.tanker, capacity: 700 } })
  expect risk.all(plan).is_empty()
}

fn low_days(plan: Plan, tower: Int) -> List<Int> {
  risk.all(plan).first_where(found => found.tower == tower)?.low_days else []
}

fn dry_days(plan: Plan, tower: Int) -> List<Int> {
  risk.all(plan).first_where(found => found.tower == tower)?.dry_days else []
}

test "a small tank gets the few liters that keep it from running dry" {
  rows = ["A,300,30,235,,7,20,B\n", tower_row("B", 160)]
  expect dry_days(plan_runs(district_of(rows, "depot,A,60\nA,B,10")), 0) == []
}

test "a tower's share of short fuel comes in time, if the tanker has time" {
  rows: List<Text> = [
    "A,2000,300,120,,5.6,12,B\n",
    "B,1500,225,220,,3.9,17,\n",
    "C,1000,200,180,,6,9,\n",
    "D,1000,150,350,,2,9,\n",
  ]
  district = district_of(rows, "depot,A,85\nA,B,90\ndepot,C,10\nC,D,55")
  tanker = Tanker { ..district.tanker, capacity: 1000, stop_minutes: 30 }
  expect not low_days(plan_runs(District { ..district, tanker, stock: 1700 }), 2).has(1)
}

fn any_district(seed: u64, is_crowded: Bool, ready: MinuteOfDay) -> District {
  plain = ready_at(if is_crowded { crowded_district(seed) } else { random_district(seed) }, ready)
  each(plain, with_restocks(plain, seed))
}

// The time after this much work, by a clock that's watched minute by minute.
fn after_work(district: District, from: Int, minutes: Int) -> Int {
  var now = from, left = minutes
  while left > 0 {
    is_resting = district.tanker.driver_break is some(pause) and pause.begins <= now < pause.ends
    if not is_resting { left -= 1 }
    now += 1
  }

  now
}

test "a driver who follows the plan has the time and the fuel for it" (
  seed: u64,
  is_crowded: Bool,
  ready: MinuteOfDay,
) {
  plain = any_district(seed, is_crowded, ready)
  district = each(plain, with_any_break(plain, seed))
  var depot = district.stock else 1_000_000_000, back_at = (0, Int(ready))
  for run in plan_runs(district).runs {
    expect (run.day, run.starts) >= back_at and run.starts >= 7 * 60 and run.day < 14

    // Loading begins in the first minute of work after the tanker is free.
    free = if run.day == back_at.0 { max(back_at.1, 7 * 60) } else { 7 * 60 }
    expect run.starts + 1 == after_work(district, free, 1)
    expect run.loaded <= depot + district.restocks[..run.day + 1].sum()
    expect run.loaded <= district.tanker.capacity
    var on_board = run.loaded, leaves = after_work(district, run.starts, 30), site = Site.depot
    for visit in run.visits {
      driving = district.roads.drive(site, :tower(visit.stop.tower))
      expect visit.arrives == after_work(district, leaves, driving)
      on_board -= visit.stop.liters
      expect on_board >= 0
      leaves = after_work(district, visit.arrives, 20)
      site = :tower(visit.stop.tower)
    }

    expect run.ends == after_work(district, leaves, district.roads.drive(site, :depot))
    expect run.ends <= 18 * 60
    expect run.returned == on_board
    depot += on_board - run.loaded
    back_at = (run.day, run.ends)
  }
}

fn expect_same_but_for_times(district: District, other: District) {
  plans = [plan_runs(district), plan_runs(other)]
  runs = plans.map(plan => plan.runs.map(run => (run.day, run.visits.map(visit => visit.stop))))
  expect runs[0] == runs[1] and risk.all(plans[0]) == risk.all(plans[1])
}

test "a break costs just what a day that much shorter would" (
  seed: u64,
  is_crowded: Bool,
  ready: MinuteOfDay,
) {
  district = with_any_break(any_district(seed, is_crowded, ready), seed)
  pause = district.tanker.driver_break else panic("the district has a break")
  var tanker = Tanker { ..district.tanker, driver_break: none }
  for minute in reverse pause.begins..pause.ends {
    if minute < tanker.first_minute { tanker.first_minute -= 1 }
    if minute < tanker.ready_minute { tanker.ready_minute -= 1 }
    if minute < tanker.last_minute { tanker.last_minute -= 1 }
  }

  expect_same_but_for_times(district, District { ..district, tanker })
}

fn expect_dawn_break_hides_ready_time(seed: u64, stock: u16) {
  plain = District { ..with_tanker(small_tanks(seed), 100), stock: stock % 8000 }
  district = with_break(plain, 7 * 60, 12 * 60)
  expect_same_but_for_times(district, ready_at(district, 12 * 60))
}

test "being ready during a break at dawn is as good as being ready before it" (
  seed: u64,
  stock: u16,
) {
  expect_dawn_break_hides_ready_time(seed, stock)
}

test "a late start that only misses the break gets no blame" {
  expect_dawn_break_hides_ready_time(19, 1669)
}

test "whenever the grid fails, no tank spills, or is low on a day that isn't listed" (
  seed: u64,
  is_crowded: Bool,
  ready: MinuteOfDay,
) {
  plan = plan_runs(any_district(seed, is_crowded, ready))
  var rng = random.new(seed)
  for index, tower in plan.district.towers {
    listed = low_days(plan, index)
    var level: Int = tower.tank.opening
    for day in 0..=14 {
      var unburned: Int = tower.tank.daily_burn, lowest = level
      visits = plan.runs.filter(run => run.day == day).flat_map(run => run.visits)
      for visit in visits.filter(visit => visit.stop.tower == index) {
        burned = unburned * rng.below(3) / 2
        unburned -= burned
        level = max(level - burned, 0)
        lowest = min(lowest, level)
        level += visit.stop.liters * liter
        expect level <= tower.tank.capacity * liter
      }

      level = max(level - unburned, 0)
      expect min(lowest, level) > tower.tank.reserve * liter or listed.has(day)
    }
  }
}

// With three days of fuel above its reserve, any day's delivery can save the next.
fn is_roomy(tank: Tank) -> Bool {
  (tank.capacity - tank.reserve - 1) * liter > 3 * tank.daily_burn
}

test "with fuel and time enough, no tower is at risk after the first day" (seed: u64) {
  plan = plan_runs(District { ..with_time_to_spare(random_district(seed)), stock: none })
  for index, tower in plan.district.towers {
    if is_roomy(tower.tank) { expect low_days(plan, index).all(day => day == 0) }
  }
}

test "with fuel and time enough, a tank of any size does as well as if it were filled daily" (
  seed: u64,
) {
  plan = plan_runs(with_time_to_spare(small_tanks(seed)))
  for index, tower in plan.district.towers {
    (low, dry) = bad_days_if_filled_daily(tower.tank)
    expect low_days(plan, index).size <= low and dry_days(plan, index).size <= dry
  }
}

fn expect_relays_are_fueled_first(seed: u64) {
  plan = plan_runs(with_time_to_spare(random_district(seed)))
  for index, relay in plan.district.towers {
    if is_roomy(relay.tank) and relay.behind.any(tower => plan.deliveries(tower).sum() > 0) {
      expect low_days(plan, index).all(day => day == 0)
    }
  }
}

test "no tower gets fuel while a relay that it depends on lacks any" (seed: u64) {
  expect_relays_are_fueled_first(seed)
}

test "the last liters of a relay that runs dry aren't passed down past another relay" {
  expect_relays_are_fueled_first(4294967316)
}

// The plan if no tower of a lower rank than this one needed anything.
fn plan_alone(district: District, relay: Int) -> Plan {
  var alone = copy district
  for edit tower in alone.towers {
    if tower.behind.size < district.rank(relay) {
      tower.tank = Tank { capacity: 1, reserve: 0, daily_burn: 0, opening: liter }
    }
  }

  plan_runs(alone)
}

test "a relay does as well as it would if no lower tower needed anything" (
  seed: u64,
  is_crowded: Bool,
  ready: MinuteOfDay,
) {
  plain = any_district(seed, is_crowded, ready)
  district = each(plain, with_any_break(plain, seed))
  plan = plan_runs(district)
  for index, relay in district.towers {
    if relay.behind.is_empty() or low_days(plan, index).is_empty() { continue }
    expect low_days(plan_alone(district, index), index).size >= low_days(plan, index).size
  }
}

fn first_avoidable_day(plan: Plan, tower: Int) -> Int {
  low_days(plan, tower).first_where(day => day > 0) else 15
}

// A relay that runs dry in either plan may have other bad days in each, after the first.
test "lower towers cost a relay nothing, even where each day has time for one run" (seed: u64) {
  district = far_relay(seed)
  plan = plan_runs(district)
  for relay in 0..3 {
    alone = plan_alone(district, relay)
    expect first_avoidable_day(plan, relay) >= first_avoidable_day(alone, relay)
    if dry_days(alone, relay).is_empty() {
      expect low_days(plan, relay).size <= low_days(alone, relay).size
    }
  }
}

// README.md gives this district as an exception to the last two tests.
test "a lower tower can lead the planner to miss a day for a relay" {
  rows: List<Text> = [
    "A,430,100,247,,6,10,B\n",
    "B,772,100,470,,12,10,C\n",
    "C,325,100,304,,9,10,D\n",
    "D,478,100,348,,9,10,\n",
  ]
  var district = with_tanker(district_of(rows, "depot,A,187\nA,B,11\nA,D,25\ndepot,C,273"), 1000)
  expect low_days(plan_runs(district), 2) == [2, 5, 7, 11]
  district.towers[3].tank.daily_burn = 0
  expect low_days(plan_runs(district), 2) == [3, 7, 11]
}

test "a relay that what's left of the first day could save for tomorrow is saved" (
  seed: u64,
  ready: MinuteOfDay,
) {
  district = District { ..ready_at(far_relay(seed), ready), stock: none }
  round_trip = district.round_trip_minutes(0) else panic("every tower has a road")
  fits = max(ready, 7 * 60) + round_trip <= 18 * 60
  tank = district.towers[0].tank
  is_needed = tank.opening - 2 * tank.daily_burn <= tank.reserve * liter
  expect low_days(plan_runs(district), 0).has(1) == (is_needed and not fits)
}

test "the time that the last shortening saves is offered to the towers in need" {
  rows: List<Text> = [
    "A,600,100,0,,9,10,B\n",
    "B,500,100,170,,7,10,C\n",
    "C,600,100,160,,10,10,\n",
    "D,600,100,20,,3,10,\n",
  ]
  district = district_of(rows, "depot,A,110\nA,B,90\nA,C,50\ndepot,D,200\nA,D,40")
  plan = plan_runs(District { ..with_tanker(district, 100), stock: 2400 })
  expect low_days(plan, 3) == [0, 1, 2, 3, 13, 14]
}

// These two broke the relay rule before the planner gave way.
test "a relay's last day comes before the tower behind it" {
  rows: List<Text> = [
    "A,1000,100,410,,10,10,C\n",
    "B,800,100,390,,2,10,C\n",
    "C,1000,100,970,,9,10,D\n",
    "D,500,100,460,,5,10,\n",
  ]
  district = district_of(rows, "depot,A,230\ndepot,B,70\nA,B,50\ndepot,C,200\nB,C,100\nA,D,20")
  expect risk.all(plan_runs(with_tanker(district, 100))).is_empty()
}

test "a relay doesn't dip to its reserve while the tower behind it is served" {
  rows: List<Text> = [
    "A,1000,100,150,,1,10,B\n",
    "B,800,100,60,,8,10,C\n",
    "C,400,100,50,,9,10,D\n",
    "D,400,100,60,,7,10,\n",
  ]
  district = district_of(rows, "depot,A,110\ndepot,B,220\nA,B,100\nB,C,10\nC,D,10")
  expect low_days(plan_runs(with_tanker(district, 400)), 2) == [0, 1]
}

test "a far relay isn't left at risk so that two runs can stop at the tower behind it" {
  rows: List<Text> = [
    "A,724,100,673,,12,10,B\n",
    "B,540,100,390,,10,10,C\n",
    "C,280,100,247,,5,10,D\n",
    "D,451,100,353,,9,10,\n",
  ]
  district = district_of(rows, "depot,A,188\nA,B,7\nA,D,17\ndepot,C,250")
  expect low_days(plan_runs(district), 2) == []
}

fn every_order(rows: [Text]) -> List<List<Text>> {
  if rows.is_empty() { return [[]] }
  rows.flat_map(first => every_order(rows.filter(row => row != first)).map(rest => [first] + rest))
}

fn expect_safe_in_any_order(tower_rows: Str, road_rows: Str, liters: TankerLiters) {
  for towers in every_order(tower_rows.words().map(row => "{row}\n")) {
    for roads in every_order(road_rows.words().map(row => "{row}\n")) {
      var district = with_tanker(district_of(towers, roads.join("")), liters)
      district.tanker.stop_minutes = 30
      expect risk.all(plan_runs(district)).is_empty()
    }
  }
}

test "the tanker stops at a tower that it drives through, to free the next day for a third" {
  (capacity, way_back) = each((2000, ""), (3000, "Bwari,depot,150 depot,Bwari,160"))
  expect_safe_in_any_order(
    "Abaji,1000,100,230,,6,10, Bwari,{capacity},100,150,,4,10, Kuje,1000,100,230,,6,10,",
    "depot,Abaji,140 Abaji,Bwari,20 depot,Kuje,170 {way_back}",
    5000,
  )
}

test "a tank doesn't run dry while a relay's neighbor has a day to itself" {
  expect_safe_in_any_order(
    "Abaji,2000,100,350,,8,10, Bwari,1000,100,350,,8,10, "
      + "Dobi,500,100,190,,8,10,Kuje Kuje,2000,100,350,,8,10,",
    "depot,Abaji,190 depot,Bwari,100 Bwari,Dobi,10 depot,Kuje,190",
    10_000,
  )
}

// A safe day is only ever lost to a higher rank's gain, so never to a tower behind the loser.
test "making time for one tower costs no equal or higher rank a safe day" (
  seed: u64,
  ready: MinuteOfDay,
) {
  plain = each(long_roads(seed), far_relay(seed), ready_at(crowded_district(seed), ready))
  district = each(plain, with_restocks(plain, seed))
  drafts = drafts_by_rank(district, district.ranks())
  var unmoved = tidied(drafts[drafts.size - 1], district, district.ranks())
  top_up(edit unmoved, district)
  (before, after) = (Plan(district, unmoved), plan_runs(district))
  if risk.all(before).is_empty() { expect after.runs == before.runs }

  var has_higher_gained = false
  for rank in district.ranks() {
    expect has_higher_gained or rank.all(tower => not has_new_bad_day(after, before, tower))
    if rank.any(tower => has_new_bad_day(before, after, tower)) { has_higher_gained = true }
  }
}

fn has_new_bad_day(plan: Plan, other: Plan, tower: Int) -> Bool {
  low_days(plan, tower).any(day => not low_days(other, tower).has(day))
    or dry_days(plan, tower).any(day => not dry_days(other, tower).has(day))
}

// C can only be saved on day 7 if B comes forward to day 3, which D's stops had taken.
test "a lower tower's stops don't keep a stop from coming forward for a relay" {
  expect low_days(plan_runs(far_relay(8375950213417577823)), 2) == []
}
