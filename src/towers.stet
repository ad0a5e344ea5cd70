// Reads the sheet of towers.
import csv
import time
import unicode
import ./relays
import ./roads
import ./sheet { Mistake, Name }
import ./tank { Liters, Tank, liter }

// `behind` has the towers that depend on this one, directly or through other relays.
pub data Tower { name: Text, tank: Tank, behind: List<Int> }

// An older reading is likely to have a mistyped date, and would be taken as an empty tank.
const max_age_days = 90

type Hundredths = Decimal(2)
type Reading = Hundredths where 0 <= it <= 1_000_000_000

// The limit only keeps sums from overflowing.
type BurnRate = Hundredths where 0 <= it <= 1_000_000
type OutageHours = Hundredths where 0 <= it <= 24

data TowerRow {
  name: Name,
  capacity: Liters,
  reserve: Liters,
  reading: Reading,
  read_on: time.Date?,
  burn_per_hour: BurnRate,
  outage_hours: OutageHours,
  relays_for: Text,
}

TowerRow is csv.Csv

// Projects the reading forward to the first morning of the plan.
fn tank_at(start: time.Date, row: TowerRow, line: Int) -> Tank {
  reading = row.reading.units * (liter / 100)
  age_days = time.days_between(row.read_on else start, start)
  if row.reserve >= row.capacity {
    fail Mistake { line, message: "the reserve has to be less than the capacity" }
  }

  if reading > row.capacity * liter {
    fail Mistake { line, message: "the reading is more than the capacity" }
  }

  if age_days < 0 {
    fail Mistake { line, message: "read_on is after the plan's start, {start}" }
  }

  if age_days > max_age_days {
    message = "read_on is more than {max_age_days} days before the plan's start, {start}"
    fail Mistake { line, message }
  }

  daily_burn = row.burn_per_hour.units * row.outage_hours.units
  opening = max(reading - daily_burn * age_days, 0)
  Tank { capacity: row.capacity, reserve: row.reserve, daily_burn, opening }
}

pub fn read(text: Str, start: time.Date) -> List<Tower> {
  rows = sheet.rows<TowerRow>(text)
  if rows.is_empty() { fail Mistake { line: 1, message: "there are no towers" } }

  var names = Set<Text>()
  for row in rows {
    key = unicode.name_key(row.cells.name)
    if key == roads.depot_name {
      fail Mistake { line: row.line, message: "a tower can't be named {roads.depot_name}" }
    }

    if not names.add(key) {
      fail Mistake { line: row.line, message: "{row.cells.name} is listed twice" }
    }
  }

  behind = relays.towers_behind(rows.map(row => {
    relays.Links { line: row.line, name: row.cells.name, relays_for: row.cells.relays_for }
  }))

  List.filled_by(rows.size, index => {
    row = rows[index]
    Tower { name: row.cells.name, tank: tank_at(start, row.cells, row.line), behind: behind[index] }
  })
}
