import ./samples { random_district, three_towers, urgent_schedule }

test "neighbors that are due on different days share the earliest run" {
  district = three_towers(400, 500, 600)
  var schedule = urgent_schedule(district)
  expect schedule.days.map(routes => routes.size).sum() == 3
  shorten(edit schedule, district)
  expect schedule.days[4].size == 1 and schedule.minutes(district) == 30 + 160 + 3 * 20
}

test "shortening costs no tower its safety, and takes no more time or fuel" (seed: u64) {
  district = random_district(seed)
  before = urgent_schedule(district)
  var after = copy before
  shorten(edit after, district)
  expect after.minutes(district) <= before.minutes(district)
  for index, tower in district.towers {
    expect after.deliveries(index).sum() <= before.deliveries(index).sum()
    earlier = tower.tank.mornings(before.deliveries(index))
    for day, morning in tower.tank.mornings(after.deliveries(index)) {
      expect morning.least >= earlier[day].least or not tower.tank.is_at_risk(morning)
    }
  }
}
