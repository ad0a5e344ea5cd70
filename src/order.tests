import random
import ./district { MinuteOfDay }
import ./samples {
  crowded_district, district_of, random_district, ready_at, small_tanks, stocked, three_towers,
  tower_row, with_any_break, with_restocks, with_tanker,
}

fn order_for(district: District) -> Order? { needed(district, risks_in(district)) }

test "an order is for what's lacking, on the last day that it can be delivered" {
  expect order_for(stocked(three_towers(190, 1000, 1000), 0, [])) == Order { day: 0, liters: 661 }
  expect order_for(stocked(three_towers(190, 1000, 1000), 660, [])) == Order { day: 13, liters: 1 }
  expect order_for(stocked(three_towers(190, 1000, 1000), 661, [])) is none
}

test "a risk that no fuel could cure calls for no order" {
  district = district_of([tower_row("A", 150), tower_row("B", 190)], "depot,A,60")
  expect order_for(district) is none
  expect order_for(stocked(district, 701, [])) is none
  expect order_for(stocked(district, 700, [])) == Order { day: 13, liters: 1 }
}

test "an order can be for more than one restock may bring" {
  rows = ["A", "B"].map(name => "{name},1000000000,0,100000000,,1000000,24,\n")
  more = ["C", "D"].map(name => "{name},1000000000,0,100000000,,1000000,24,\n")
  district = with_tanker(district_of(rows + more, "depot,A,1\nA,B,1\nB,C,1\nC,D,1"), 1_000_000_000)
  expect order_for(stocked(district, 0, [])) == Order { day: 3, liters: 1_040_000_004 }
}

// A tower that only lacked time got a second try if there was a restock, so no order was enough.
test "a small tanker's plan with restocks has an order" {
  rows: List<Text> = [
    "A,1487,49,417,,4.04,24,\n",
    "B,1344,24,904,,2.97,12,\n",
    "C,1101,58,641,,6.12,24,E\n",
    "D,541,2,295,,8.72,16,\n",
    "E,515,9,150,,5.7,5,\n",
  ]
  var district = with_tanker(district_of(rows, "depot,A,70\nB,A,0\nC,A,14\nD,B,60\nE,C,38"), 106)
  district.tanker.stop_minutes = 30
  expect order_for(stocked(district, 646, [(3, 89), (7, 1471), (11, 547), (13, 1788)])) is not none
}

test "plenty on the first day gives the very plan that no limit does" (seed: u64, tanker: u8) {
  district = with_restocks(with_tanker(random_district(seed), 50 + Int(tanker)), seed)
  expect plan_runs(with_restock(district, 0, plenty_for(district) + district.tanker.capacity)).runs
    == plan_runs(unlimited(district)).runs
}

test "the search finds an order that's just enough, however erratic the plans are" (seed: u64) {
  var rng = random.new(seed)
  works = List.filled_by(15, day => List.filled_by(21, liters => {
    (day, liters) == (0, 20) or (day < 14 and liters > 0 and rng.below(2) == 0)
  }))

  Order { day, liters } = tightest(20, (on, amount) => works[on][amount], (_, _) => rng.below(30))
  expect works[day][liters] and not works[day][liters - 1] and not works[day + 1][liters]
}

// Each tower and day at risk, from the plan's deliveries.
fn low_days(district: District) -> Set<(Int, Int)> {
  plan = plan_runs(district)
  var low = Set<(Int, Int)>()
  for index, tower in district.towers {
    for day, morning in tower.tank.mornings(plan.deliveries(index)) {
      if tower.tank.is_at_risk(morning) { _ = low.add((index, day)) }
    }
  }

  low
}

fn low_days_with(district: District, day: Int, liters: Int) -> Set<(Int, Int)> {
  var restocked = copy district
  if day < 14 { restocked.restocks[day] += liters }
  low_days(restocked)
}

type Sample = odd | crowded | small

test "after the order, no tower is at risk on a day when unlimited fuel would keep it safe" (
  seed: u64,
  sample: Sample,
  has_restocks: Bool,
  ready: MinuteOfDay,
) {
  set_time_limit(120s)
  plain = match sample {
    :odd => random_district(seed)
    :crowded => crowded_district(seed)
    :small => small_tanks(seed)
  }

  nonstop = ready_at(if has_restocks { with_restocks(plain, seed) } else { plain }, ready)
  district = each(nonstop, with_any_break(nonstop, seed))
  incurable = low_days(District { ..district, stock: none })
  if order_for(district) is some(order) {
    expect not incurable.has_all(low_days(district))
    expect incurable.has_all(low_days_with(district, order.day, order.liters))
    expect not incurable.has_all(low_days_with(district, order.day, order.liters - 1))
    expect not incurable.has_all(low_days_with(district, order.day + 1, order.liters))
  } else {
    expect incurable.has_all(low_days(district))
  }
}
