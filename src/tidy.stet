// Turns a draft into a schedule that could be printed, in which no tower at risk is passed over.
import ./district { District }
import ./give_way { first_passed_over, give_way, split_for_waiting }
import ./rescue { rescue_first }
import ./schedule { Schedule }
import ./settle { settle_splits }
import ./shorten { shorten }
import ./urgent

// Offers the fuel and the time that are free to each rank in turn, from the highest down.
fn protect_in_order(edit schedule: Schedule, district: District, ranks: [List<Int>]) {
  require ranks.map(rank => -district.rank(rank[0])).is_sorted()

  for rank in ranks { urgent.protect(edit schedule, district, rank) }
}

// Offers what's free, and has other stops give way until none of `owed_towers` is passed over.
pub fn meet_needs(
  edit schedule: Schedule,
  district: District,
  ranks: [List<Int>],
  owed_towers: [Int],
) {
  // This ends, because each time around a tower gains fuel, and only a lower rank or a later day of
  // its own loses any.
  loop {
    protect_in_order(edit schedule, district, ranks)
    need = first_passed_over(schedule, district, owed_towers) else return
    give_way(edit schedule, district, need)
  }
}

// Offers what's free to the towers in need, and puts each day's stops in their final order.
pub fn finish(edit schedule: Schedule, district: District, ranks: [List<Int>]) {
  towers = ranks.flat_map(rank => rank)
  loop {
    meet_needs(edit schedule, district, ranks, owed_towers: towers)
    settle_splits(edit schedule, district)
    rescue_first(edit schedule, district)

    // A stop's new day, or a run's new order, may have made time for another stop.
    if first_passed_over(schedule, district, towers) is not none { continue }
    if not split_for_waiting(edit schedule, district, towers) { return }
  }
}

// Whatever the last shortening saves is offered to the towers in need before any top-up.
pub fn tidied(schedule: Schedule, district: District, ranks: [List<Int>]) -> Schedule {
  var tidy = copy schedule
  shorten(edit tidy, district)
  finish(edit tidy, district, ranks)
  tidy
}
