import ./samples { district_of, schedule_with, stop, tower_row }

test "time that comes free is offered to a relay before the tower behind it" {
  rows = [tower_row("B", 160), tower_row("A", 160, "B")]
  district = district_of(rows, "depot,A,200\ndepot,B,200")
  var schedule = Schedule()
  shorten_while_it_helps(edit schedule, district, district.ranks(), owed_towers: [])
  expect schedule == schedule_with([(0, [stop(1, 691)]), (1, [stop(0, 691)])])
}

test "ranks are only planned again as equals while the depot has fuel left" {
  district = district_of([tower_row("A", 160, "B"), tower_row("B", 160)], "depot,A,200\nA,B,5")
  stock = each(1382, 1383)
  before = schedule_with([(0, [stop(0, 691)]), (1, [stop(1, 691)])])
  var after = copy before
  share_time(edit after, District { ..district, stock }, district.ranks())
  expect (after == before) == (stock == 1382)
}
