// 1,000 liters, with a reserve of 100, that burns 60 a day.
fn tank_with(liters: Liters) -> Tank {
  Tank { capacity: 1000, reserve: 100, daily_burn: 60 * liter, opening: liters * liter }
}

fn exactly(liters: Int) -> Level { Level { least: liters * liter, most: liters * liter } }

test "a tank loses its burn and gains its deliveries" {
  expect tank_with(500).mornings([0, 200, 0]) == [500, 440, 580, 520].map(liters => exactly(liters))
}

test "a tank that was dry may or may not burn some of that day's delivery" {
  expect tank_with(10).mornings([0, 300])
    == [exactly(10), exactly(0), Level { least: 240 * liter, most: 300 * liter }]
}

test "ending a day exactly at the reserve counts as reaching it" {
  expect tank_with(0).is_at_risk(exactly(160))
  expect not tank_with(0).is_at_risk(exactly(161))
  expect tank_with(0).may_run_dry(exactly(60))
  expect not tank_with(0).may_run_dry(exactly(61))
}

test "a delivery has to fit on top of the morning's level" {
  expect tank_with(500).holds([500, 60])
  expect not tank_with(500).holds([501])
  expect not tank_with(500).holds([500, 61])
}

test "room is rounded down to whole liters" {
  expect tank_with(0).room(Level { least: 0, most: 400 * liter + 1 }) == 599
}

test "extra fuel leaves room for a later delivery" {
  expect tank_with(500).extra_room([100, 0, 0], 0) == 400
  expect tank_with(500).extra_room([100, 0, 500], 0) == 20
}

test "what's lacking is just enough to stay above the reserve" {
  expect tank_with(300).lacking([0, 0, 0, 0], 1, 2) == 0
  expect tank_with(300).lacking([0, 0, 0, 0], 1, 4) == 101
  expect tank_with(300).lacking([0, 0, 100, 0], 1, 4) == 1
  expect tank_with(0).lacking([0, 0], 1, 2) == 221
}

test "a tank is only kept running by enough fuel, and only if it may run dry" {
  expect tank_with(100).is_kept_running([0], 0, 1, 21)
  expect not tank_with(100).is_kept_running([0], 0, 1, 20)
  expect not tank_with(121).is_kept_running([0], 0, 1, 21)
}

test "less fuel is only worse on a day that's at risk" {
  expect tank_with(300).first_deeper_shortfall([0, 0], [100, 0]) is none
  expect tank_with(300).first_deeper_shortfall([0, 0, 0, 0], [0, 0, 5, 0]) == 3
  expect tank_with(0).first_deeper_shortfall([0, 0], [40, 0]) == 2
}

test "a deeper shortfall isn't always a new low or dry day" {
  expect tank_with(200).first_deeper_shortfall([0], [20]) == 1
  expect not tank_with(200).has_new_low_or_dry_day([0], [20])
  expect tank_with(200).has_new_low_or_dry_day([0], [21])
  expect tank_with(120).has_new_low_or_dry_day([0], [1])
}
