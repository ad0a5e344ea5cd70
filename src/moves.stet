// Moves a tower's liters to another day, if that's safe.
import ./district { District }
import ./schedule { Schedule, Stop }

// Some of a tower's liters, which are to come on another day.
pub data Move { tower: Int, from: Int, to: Int, liters: Int }

// Returns false, and changes nothing, if it can't make the move.
pub fn try_move(edit schedule: Schedule, district: District, move: Move) -> Bool {
  var trial = copy schedule
  trial.take_back(move.from, move.tower, move.liters)
  stop = Stop { tower: move.tower, liters: move.liters }
  is_made = deliver_instead(edit trial, district, move.to, stop, schedule.deliveries(move.tower))
  if is_made { schedule = trial }
  is_made
}

// Delivers liters that were taken back from another day, if there's the fuel, the time and the
// room, and the tower is then as safe as it was with the `earlier` deliveries.
pub fn deliver_instead(
  edit schedule: Schedule,
  district: District,
  day: Int,
  stop: Stop,
  earlier: [Int],
) -> Bool {
  tank = district.towers[stop.tower].tank
  var delivered = schedule.deliveries(stop.tower)
  delivered[day] += stop.liters
  if not tank.holds(delivered) or tank.first_deeper_shortfall(delivered, earlier) is not none {
    return false
  }

  if schedule.in_stock(district, day, stop.liters) < stop.liters { return false }
  schedule.enlarge(district, day, stop)
  schedule.deliveries(stop.tower) == delivered
}
