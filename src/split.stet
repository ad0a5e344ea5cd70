// Frees early fuel for a tower at risk, by putting off what a restock can bring to others in time.
import ./district { District }
import ./moves { Move, try_move }
import ./schedule { Schedule, Stop, next_delivery }
import ./tank { plan_days }

// Has the depot keep as much of `wanted` as it can for this day, and splits no delivery for more
// than that. No tower gets less in all, or is closer to harm on any day. Returns false if the
// deliveries that can wait ran out, so that it's no use asking again for this day or an earlier
// one.
pub fn free_fuel(edit schedule: Schedule, district: District, day: Int, wanted: Stop) -> Bool {
  had = schedule.in_stock(district, day, wanted.liters)
  most = schedule.in_stock(district, plan_days - 1, wanted.liters)
  var liters = most
  while liters > had {
    var trial = copy schedule
    for last in day..plan_days - 1 {
      if district.is_low_point(last) {
        put_off_past_restock(edit trial, district, last, Stop { ..wanted, liters })
      }
    }

    freed = trial.in_stock(district, day, liters)
    if freed == liters {
      schedule = trial
      break
    }

    liters = freed
  }

  liters == most
}

// The `liters` of a tower's delivery on the day `from` that can wait for a restock.
data Surplus { tower: Int, from: Int, liters: Int, is_whole: Bool, adds_stop: Bool }

// Moves other towers' fuel to after the day `last`, until that day ends with `wanted` at the depot.
fn put_off_past_restock(edit schedule: Schedule, district: District, last: Int, wanted: Stop) {
  loop {
    left = schedule.left_after(district, last) else return
    if left >= wanted.liters { return }
    move = best_move(schedule, district, last, Stop { ..wanted, liters: wanted.liters - left })
      else return
    if not try_move(edit schedule, district, move) {
      // The tower has a stop on that day already, and no one run has room for both.
      schedule.take_back(move.from, move.tower, move.liters)
      schedule.squeeze_in(district, move.to, Stop { tower: move.tower, liters: move.liters })
    }

    // The tower's next delivery joins this one if it can, so that the tanker comes back only once.
    delivered = schedule.deliveries(move.tower)
    next = next_delivery(delivered, move.to) else continue
    _ = try_move(edit schedule, district, Move { ..move, from: next, liters: delivered[next] })
  }
}

// Those that need no extra stop come first, and then the largest, so that few are split.
fn surpluses(schedule: Schedule, district: District, last: Int) -> List<Surplus> {
  var found = List<Surplus>()
  for tower, delivered in schedule.deliveries_by_tower() {
    from = delivered[..last + 1].find_last_where(liters => liters > 0) else continue
    liters = district.towers[tower].tank.can_wait(delivered, from, last + 1)
    if liters == 0 { continue }
    is_whole = liters == delivered[from]
    adds_stop = not is_whole and next_delivery(delivered, last) is none
    found.push(Surplus { tower, from, liters, is_whole, adds_stop })
  }

  found.sorted_by(surplus => {
    (surplus.adds_stop, -surplus.liters, district.rank(surplus.tower), -surplus.tower)
  })
}

// Takes the first surplus that the tanker has time for, to the last day that's in time. A delivery
// that can wait as a whole isn't split.
fn best_move(schedule: Schedule, district: District, last: Int, lacking: Stop) -> Move? {
  for surplus in surpluses(schedule, district, last) {
    Surplus { tower, from, .. } = surplus
    if tower == lacking.tower { continue }
    delivered = schedule.deliveries(tower)
    wanted = if surplus.is_whole { surplus.liters } else { lacking.liters }
    var moves = List<Move>()
    for to in last + 1..plan_days {
      liters = min(wanted, district.towers[tower].tank.can_wait(delivered, from, to))
      if liters == 0 { break }
      spare = schedule.slots(district, to, tower).map(slot => slot.spare).max() else continue
      moves.push(Move { tower, from, to, liters: min(liters, spare) })
    }

    best = moves.max_by(move => (move.liters, delivered[move.to] > 0, move.to)) else continue
    return best
  }

  none
}
