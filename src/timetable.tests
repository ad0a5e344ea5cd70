import ./report { clock }
import ./samples { district_of, ready_at, schedule_with, stop, three_towers, tower_row, with_break }

// The times of two runs to the first tower, on one day.
fn times(district: District, day: Int = 0) -> Text {
  runs_of(district, schedule_with([(day, [stop(0, 100)]), (day, [stop(0, 100)])]))
    .map(run => "{clock(run.starts)} {clock(run.visits[0].arrives)} {clock(run.ends)}")
    .join(", ")
}

fn times_with_hour_off(hour: Int, minute: Int) -> Text {
  begins = hour * 60 + minute
  times(with_break(three_towers(0, 0, 0), begins, begins + 60))
}

test "loading, driving and a stop pause for the break" {
  expect times(three_towers(0, 0, 0)) == "07:00 08:30 09:50, 09:50 11:20 12:40"
  expect times_with_hour_off(7, 1) == "07:00 09:30 10:50, 10:50 12:20 13:40"
  expect times_with_hour_off(8, 29) == "07:00 09:30 10:50, 10:50 12:20 13:40"
  expect times_with_hour_off(8, 40) == "07:00 08:30 10:50, 10:50 12:20 13:40"
  expect times_with_hour_off(12, 39) == "07:00 08:30 09:50, 09:50 11:20 13:40"
}

test "as the break begins, an arrival or a return keeps its time, and a start waits" {
  expect times_with_hour_off(7, 0) == "08:00 09:30 10:50, 10:50 12:20 13:40"
  expect times_with_hour_off(8, 30) == "07:00 08:30 10:50, 10:50 12:20 13:40"
  expect times_with_hour_off(9, 50) == "07:00 08:30 09:50, 10:50 12:20 13:40"
}

test "so does a return by a road that takes no time" {
  district = with_break(district_of([tower_row("A", 0)], "depot,A,0"), 7 * 60 + 50, 9 * 60)
  expect times(district) == "07:00 07:30 07:50, 09:00 09:30 09:50"
}

test "only the part of a break that's in daylight takes any time" {
  expect times_with_hour_off(6, 0) == "07:00 08:30 09:50, 09:50 11:20 12:40"
  expect times_with_hour_off(6, 10) == "07:10 08:40 10:00, 10:00 11:30 12:50"
}

test "a break that's over when the tanker is ready still comes on the other days" {
  district = ready_at(with_break(three_towers(0, 0, 0), 8 * 60, 9 * 60), 10 * 60)
  expect times(district) == "10:00 11:30 12:50, 12:50 14:20 15:40"
  expect times(district, day: each(1, 13)) == "07:00 09:30 10:50, 10:50 12:20 13:40"
}
