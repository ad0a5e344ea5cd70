import ./samples { ready_at, schedule_with, stocked, stop, three_towers }
import ./schedule { Stop }

fn check(district: District, runs: [(Int, List<Stop>)]) -> Plan {
  checked(district, runs_of(district, schedule_with(runs)))
}

test "runs follow each other, with time to load, drive and stop" {
  schedule = schedule_with([(3, [stop(0, 500), stop(2, 700)]), (3, [stop(1, 100)])])
  plan = Plan(three_towers(600, 800, 400), schedule)
  expect plan.runs.map(run => (run.day, run.starts, run.ends)) == [(3, 420, 650), (3, 650, 840)]
  expect plan.runs[0].visits.map(visit => visit.arrives) == [510, 550]
  expect plan.runs.map(run => (run.loaded, run.returned)) == [(2000, 800), (2000, 1900)]
  expect plan.deliveries(2) == [0, 0, 0, 700, 0, 0, 0, 0, 0, 0, 0, 0, 0, 0]
}

test "returned fuel can be loaded again" {
  district = District { ..three_towers(400, 400, 400), stock: 900 }
  plan = check(district, [(3, [stop(0, 500)]), (3, [stop(1, 400)])])
  expect plan.runs.map(run => (run.loaded, run.returned)) == [(900, 400), (400, 0)]
}

test "a schedule that breaks a rule is refused" {
  district = three_towers(0, 0, 0)
  expect check(district, [(3, [stop(0, 1000), stop(1, 1000), stop(2, 1)])]) fails :unbalanced_load
  short = District { ..district, stock: 899 }
  expect check(short, [(3, [stop(0, 500)]), (3, [stop(1, 400)])]) fails :unbalanced_load
  expect check(district, [(3, [stop(0, 600)]), (3, [stop(0, 401)])]) fails :overfilled
  trip: (Int, List<Stop>) = (3, [stop(0, 1)])
  expect check(district, [trip, trip, trip, trip]) fails :after_dark
}

test "a timetable that breaks a rule is refused" {
  district = three_towers(0, 0, 0)
  runs = runs_of(district, schedule_with([(3, [stop(0, 500)]), (3, [stop(1, 400)])]))
  expect checked(District { ..district, stock: 2499 }, runs) fails :out_of_stock
  expect checked(district, [
    runs[0],
    Run { ..runs[1], starts: runs[0].ends - 1 },
  ]) fails :overlapping_runs
}

test "a run that loads a restock before it has come is refused" {
  district = three_towers(600, 1000, 1000)
  in_time = stocked(district, 100, [(3, 300), (4, 900)])
  runs = runs_of(in_time, schedule_with([(3, [stop(0, 350)])]))
  expect checked(in_time, runs).runs.map(run => (run.loaded, run.returned)) == [(400, 50)]
  expect checked(stocked(district, 100, [(3, 299), (4, 901)]), runs) fails :out_of_stock
}

test "a run that starts before the tanker is ready is refused" {
  district = three_towers(600, 1000, 1000)
  runs = runs_of(district, schedule_with([(0, [stop(0, 400)])]))
  expect checked(ready_at(district, 7 * 60), runs).runs == runs
  expect checked(ready_at(district, 7 * 60 + 1), runs) fails :before_ready
}

test "a plan that leaves a tower at risk, when it could be served, is refused" {
  expect check(three_towers(600, 800, 400), [(3, [stop(0, 500), stop(2, 700)])]) fails :passed_over
}
