import ./samples { schedule_with, stocked, stop, three_towers }

test "a tower can join a run or have its own" {
  expect schedule_with([(0, [stop(2, 500)])]).slots(three_towers(0, 0, 0), 0, 0) == [
    Slot { day: 0, place: :new_stop(0, 1), minutes: 20, spare: 1500 },
    Slot { day: 0, place: :new_route, minutes: 170, spare: 2000 },
  ]
}

test "there's no slot in a full tanker, or after dark" {
  full_day = schedule_with([(0, [stop(0, 2000)]), (0, [stop(0, 2000)]), (0, [stop(0, 2000)])])
  expect full_day.slots(three_towers(0, 0, 0), 0, 0).is_empty()
}

test "each slot adds the minutes and liters that it says" (visits: List<(Bool, Bool, u8)>) {
  district = three_towers(0, 0, 0)
  var schedule = Schedule()
  for (is_far, is_last_slot, amount) in visits {
    tower = if is_far { 2 } else { 0 }
    slots = schedule.slots(district, 0, tower)
    slot = (if is_last_slot { slots.last() } else { slots.first() }) else break
    liters = min(Int(amount) * 5 + 1, slot.spare)
    before = schedule
    schedule.deliver(slot, Stop { tower, liters })
    expect schedule.minutes_on(district, 0) == before.minutes_on(district, 0) + slot.minutes
    expect schedule.deliveries(tower)[0] == before.deliveries(tower)[0] + liters
  }
}

test "canceling a run's only stop cancels the run" {
  var schedule = schedule_with([(0, [stop(0, 500)]), (0, [stop(1, 300)])])
  schedule.cancel(0, 0)
  expect schedule == schedule_with([(0, [stop(1, 300)])])
}

test "canceling one stop leaves the tower's other stop on that day" {
  var schedule = schedule_with([(0, [stop(0, 500)]), (0, [stop(1, 300), stop(0, 200)])])
  schedule.cancel_stop(0, route: 0, position: 0)
  expect schedule == schedule_with([(0, [stop(1, 300), stop(0, 200)])])
}

test "scheduled fuel is no longer in stock" {
  district = District { ..three_towers(0, 0, 0), stock: 800 }
  expect schedule_with([(0, [stop(0, 500)])]).in_stock(district, 0, 400) == 300
}

test "fuel is in stock once it has come, unless a later run counts on it" {
  district = stocked(three_towers(0, 0, 0), 300, [(4, 100), (9, 1000)])
  expect [3, 4, 8, 9].map(day => Schedule().in_stock(district, day, 2000)) == [300, 400, 400, 1400]
  schedule = schedule_with([(6, [stop(0, 350)])])
  expect [3, 4, 8, 9].map(day => schedule.in_stock(district, day, 2000)) == [50, 50, 50, 1050]
}
