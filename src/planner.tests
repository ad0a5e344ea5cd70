import ./samples { district_of, tower_row }

fn liters_per_tower(district: District) -> List<Int> {
  plan = plan_runs(district)
  List.filled_by(district.towers.size, tower => plan.deliveries(tower).sum())
}

test "short fuel goes down a chain of relays in order, even if the last tower is the lowest" {
  rows = [tower_row("C", 160), tower_row("B", 400, "C"), tower_row("A", 700, "B")]
  district = district_of(rows, "depot,A,60\nA,B,10\nB,C,10")
  expect liters_per_tower(District { ..district, stock: 100 }) == [0, 0, 100]
  expect liters_per_tower(District { ..district, stock: 500 }) == [0, 349, 151]
  expect liters_per_tower(District { ..district, stock: 700 }) == [98, 451, 151]
}

test "when a day has time for one tower, the relay gets it" {
  rows = [tower_row("B", 110), tower_row("A", 160, "B")]
  runs = plan_runs(district_of(rows, "depot,A,200\ndepot,B,200")).runs
  expect runs.map(run => (run.day, run.visits[0].stop.tower)) == [(0, 1), (1, 0)]
}
