import ./district { Tanker }
import ./samples { district_of, random_district, stocked, tower_row, urgent_schedule }

fn top_ups(district: District) -> List<Int> {
  var schedule = urgent_schedule(district), liters = List.filled(district.towers.size, 0)
  top_up(edit schedule, district)
  for routes in schedule.days {
    for stop in routes.flat_map(route => route.stops) { liters[stop.tower] += stop.top_up }
  }

  liters
}

// Only A needs fuel, which is 451 liters on day 4. B and C then have room for 300 and 340.
fn with_neighbors(minutes_to_c: Int, b_relays_for: Str = "") -> District {
  rows = [tower_row("A", 400), tower_row("B", 900, b_relays_for), tower_row("C", 860)]
  district_of(rows, "depot,B,30\nB,A,30\nA,C,{minutes_to_c}")
}

test "spare fuel fills the planned stop, and then the towers nearby" {
  expect top_ups(with_neighbors(15)) == [349, 300, 340]
  expect top_ups(with_neighbors(16)) == [349, 300, 0]
}

test "a little spare fuel goes to a relay, or else to the tower that will need it first" {
  expect top_ups(District { ..with_neighbors(15), stock: 1100 }) == [349, 0, 300]
  expect top_ups(District { ..with_neighbors(15, "C"), stock: 1100 }) == [349, 300, 0]
}

test "there's no extra stop for less than a quarter of a tank, or after dark" {
  district = with_neighbors(15)
  expect top_ups(District { ..district, tanker: Tanker { ..district.tanker, capacity: 1049 } })
    == [349, 0, 0]
  expect top_ups(District { ..district, tanker: Tanker { ..district.tanker, last_minute: 610 } })
    == [349, 300, 0]
}

test "a top-up only has the early fuel that no tower needs, before a restock or after it" {
  // A needs 661 liters on day 0, and B needs 411 on day 5.
  district = district_of([tower_row("A", 190), tower_row("B", 440)], "depot,A,150\ndepot,B,150")
  expect top_ups(stocked(district, 1100, [(6, 2000)])) == [28, 0]
  expect top_ups(stocked(district, 1000, [(5, 100)])) == [28, 0]
  expect top_ups(stocked(district, 700, [(5, 500)])) == [39, 89]
}

test "top-ups add no run, and leave every needed delivery as it was" (seed: u64) {
  district = random_district(seed)
  before = urgent_schedule(district)
  var after = copy before
  top_up(edit after, district)
  for edit routes in after.days {
    for edit route in routes {
      route.stops = route.stops
        .map(stop => Stop { tower: stop.tower, liters: stop.liters - stop.top_up })
        .filter(stop => stop.liters > 0)
    }
  }

  expect after == before
}
