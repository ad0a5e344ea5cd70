import ./district { Tanker }
import ./samples { district_of, three_towers, tower_row }

// Each tower's deliveries, as in "A 4:451".
fn protect_all(district: District) -> Text {
  var schedule = Schedule(), lines = List<Text>()
  protect(edit schedule, district, List.filled_by(district.towers.size, tower => tower))
  for index, tower in district.towers {
    var line = tower.name
    for day, liters in schedule.deliveries(index) {
      if liters > 0 { line += " {day}:{liters}" }
    }

    lines.push(line)
  }

  lines.join(", ")
}

test "a tower gets just what it needs, on the day before it would reach its reserve" {
  expect protect_all(three_towers(400, 851, 850)) == "A 4:451, B, C 13:1"
}

test "a tower that's already low is served on the first day" {
  expect protect_all(three_towers(0, 120, 1000)) == "A 0:851, B 0:731, C"
}

test "a small tank is refilled as often as it needs" {
  expect protect_all(district_of(["A,400,100,400,,5,10,"], "depot,A,60")) == "A 4:200 8:200 12:51"
}

test "towers share short fuel by the day" {
  expect protect_all(District { ..three_towers(201, 301, 1000), stock: 300 })
    == "A 1:200, B 3:100, C"
}

test "a day that's full pushes a stop to the day before" {
  far_apart = district_of([tower_row("A", 400), tower_row("B", 390)], "depot,A,200\ndepot,B,200")
  expect protect_all(far_apart) == "A 3:451, B 4:461"
}

test "a run that outgrows the tanker is split, and no tower is visited twice" {
  expect protect_all(three_towers(151, 151, 151)) == "A 0:700, B 0:700, C 0:700"
}

test "a tanker that's smaller than a day's burn makes several runs" {
  district = district_of([tower_row("A", 151)], "depot,A,10")
  expect protect_all(District { ..district, tanker: Tanker { ..samples.tanker, capacity: 20 } })
    == "A " + List.filled_by(14, day => "{day}:50").join(" ")
}

test "nothing goes to a tower that the tanker can't get back from by dark" {
  rows = [tower_row("A", 400), tower_row("B", 400), tower_row("C", 400)]
  expect protect_all(district_of(rows, "depot,A,305\ndepot,B,306")) == "A 4:451, B, C"
}

test "a nearly full tank that can't last gets no stop for a few liters" {
  expect protect_all(district_of(["A,1000,100,990,,50,10,"], "depot,A,60")).starts_with("A 1:")
}
