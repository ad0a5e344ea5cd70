const heading = "name,capacity,reserve,reading,read_on,burn_per_hour,outage_hours,relays_for\n"
const start = time.Date { year: 2027, month: 1, day: 7 }

fn mistake_in(rows: Str) -> Text {
  _ = read(heading + rows, start) catch e { return "{e.line}: {e.message}" }
  "none"
}

test "a day's burn is the rate times the outage, exactly" {
  expect read(heading + "Kuje,1000,100,412.5,,2.35,7.25,", start)[0].tank
    == Tank { capacity: 1000, reserve: 100, daily_burn: 170_375, opening: 4_125_000 }
}

test "an old reading is projected to the start, and stops at empty" {
  towers = read(heading + "A,1000,100,500,2027-01-04,3,10,\nB,1000,100,500,2026-10-09,3,10,", start)
  expect towers.map(tower => tower.tank.opening) == [410 * liter, 0]
}

test "a sheet can look as a spreadsheet saves it" {
  text = "\u{feff}Notes, Name ,Reserve,Capacity,reading,read_on,burn_per_hour,outage_hours,relays_for\r\n"
    + "new,\"Kuje, East\", 100 ,1000,500, ,3,10,\r\n,,,,,,,,\r\n"
  expect read(text, start).map(tower => tower.name) == ["Kuje, East"]
}

test "a missing column is named" {
  expect read("name,capacity\nA,5", start) fails Mistake {
    message: "reserve: there's no column with this name",
    ..,
  }
}

test mistake_in {
  ""                                       => "1: there are no towers"
  "A,100,100,50,,3,10,"                    => "2: the reserve has to be less than the capacity"
  "A,100,10,100.01,,3,10,"                 => "2: the reading is more than the capacity"
  "A,100,10,50,2027-01-08,3,10,"           => "2: read_on is after the plan's start, 2027-01-07"
  "A,100,10,50,0001-01-01,3,10,"           => "2: read_on is more than 90 days before the plan's start, 2027-01-07"
  "A,100,10,50,,3,10,\na,100,10,50,,3,10," => "3: a is listed twice"
  "Depot,100,10,50,,3,10,"                 => "2: a tower can't be named depot"
  "A,100,10,50,,3,24.5,"                   => "2: outage_hours: must be 0 to 24"
  "A,100,10,-1,,3,10,"                     => "2: reading: must be 0 to 1000000000"
  "A,100,10,,,3,10,"                       => "2: reading: is empty, but must be a number with at most 2 decimal places"
  "A,100,10,50,7/1/27,3,10,"               => "2: read_on: must be a date, such as 2026-01-02"
  " ,100,10,50,,3,10,"                     => "2: name: can't be blank"
  "A;B,100,10,50,,3,10,"                   => "2: name: can't have a semicolon"
  "A\u{1b},100,10,50,,3,10,"               => "2: name: can't have a control character"
  "A,1,000,10,50,,3,10,"                   => "2: a row has a different number of cells than the header"
}

type Age = Int where -400 <= it <= 4000

test "a reading is only used if it's from the 90 days up to the start" (age: Age, days_later: u16) {
  first = start.plus_days(days_later) else panic("the date is in range")
  read_on = first.plus_days(-age) else panic("the date is in range")
  text = heading + "A,1000,100,500,,3,10,\nB,1000,100,500,{read_on},1,2,"
  if 0 <= age <= 90 {
    expect read(text, first)[1].tank.opening == (500 - 2 * age) * liter
  } else {
    expect read(text, first) fails Mistake { line: 3, .. }
  }
}
