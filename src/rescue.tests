import ./district { Tanker }
import ./planner { plan_runs }
import ./samples { district_of, ready_at, three_towers, tower_row }
import ./schedule { Stop }

fn rescued_order(district: District, routes: [[Int]]) -> List<List<Int>> {
  var schedule = Schedule()
  for towers in routes {
    schedule.days[0].push(Route { stops: towers.map(tower => Stop { tower, liters: 100 }) })
  }

  rescue_first(edit schedule, district)
  schedule.days[0].map(route => route.stops.map(stop => stop.tower))
}

test "a day with no tower at risk keeps its order" {
  expect rescued_order(three_towers(500, 500, 500), [[1], [2, 0]]) == [[1], [2, 0]]
}

test "a tower at risk gets the first run, and its first stop" {
  expect rescued_order(three_towers(500, 500, 120), [[1], [0, 2]]) == [[2, 0], [1]]
  expect rescued_order(three_towers(500, 500, 120), [[0, 1, 2]]) == [[2, 1, 0]]
}

test "the emptiest tower comes first, as far as daylight allows" {
  district = three_towers(20, 10, 30)
  expect rescued_order(district, [[0, 1, 2]]) == [[1, 0, 2]]
  tight = District { ..district, tanker: Tanker { ..district.tanker, last_minute: 7 * 60 + 250 } }
  expect rescued_order(tight, [[0, 1, 2]]) == [[1, 2, 0]]
  expect rescued_order(ready_at(district, 18 * 60 - 250), [[0, 1, 2]]) == [[1, 2, 0]]
}

test "a relay at risk comes before an emptier tower behind it" {
  district = district_of([tower_row("A", 0), tower_row("B", 140, "A")], "depot,A,60\nA,B,10")
  expect rescued_order(district, [[0, 1]]) == [[1, 0]]
}

test "a top-up doesn't keep a tower at risk waiting" {
  rows = [tower_row("A", 0), tower_row("B", 500).replace(",5,10,", ",1,10,")]
  district = district_of(rows, "depot,B,30\nB,A,30\nA,B,100\nA,depot,30")
  expect plan_runs(district).runs.map(run => run.visits.map(visit => visit.stop.tower)) == [[0]]
}
