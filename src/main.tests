// These tests run the real main on a simulated machine, where it's 10:00 on Monday 2027-03-01 in
// Nigeria. Those in command/ use the same helpers, and have a file for each subject.
import tasks
import server/scenarios { CommandResult, move_clock, run_command }

pub const usual_headings =
  "name,capacity,reserve,reading,read_on,burn_per_hour,outage_hours,relays_for"

// `towers` and `roads` are the rows under the headings.
pub data Sheets {
  towers: Text,
  roads: Text,
  tower_headings: Text = usual_headings,
  road_headings: Text = "from,to,minutes",
}

// Both are safe for five days, and one run can serve them.
pub const two_towers = Sheets {
  towers: "Kuje,1000,100,400,,5,10,\nKwali,1000,100,420,,5,10,",
  roads: "depot,Kuje,60\nKuje,Kwali,15\n",
}

// Kuje is at risk tomorrow unless it gets fuel today, and its round trip takes three hours.
pub const low_tower = Sheets { towers: "Kuje,1000,100,190,,5,10,\n", roads: "depot,Kuje,60\n" }

pub fn with_sheets(sheets: Sheets, scene: fn()) {
  towers_csv = "{sheets.tower_headings}\n{sheets.towers}"
  roads_csv = "{sheets.road_headings}\n{sheets.roads}"
  files = [("towers.csv", towers_csv.bytes), ("roads.csv", roads_csv.bytes)]
  scenarios.run(main, autostart: false, files: files, scene)
}

pub fn run(options: Str) -> CommandResult { run_command("towers.csv roads.csv {options}") }

pub fn refusal(message: Str) -> CommandResult {
  CommandResult { exit_code: 2, stderr: "diesel-runs: {message}\n" }
}

pub fn expect_refused(options: Str, naming: Str) {
  result = run(options)
  expect result.exit_code == 2 and result.stdout == "" and result.stderr.contains(naming)
}

const thursday = time.Date { year: 2027, month: 1, day: 7 }

// Sets the clock to this long after Thursday's midnight in Nigeria, which is 23:00 UTC. It aims
// for the middle of the second, because move_clock rounds down.
pub fn set_clock(since_midnight: Duration) {
  move_clock(thursday.start_of_day() - 1h + since_midnight + 500ms - Clock.now())
}

// The plan for `low_tower`, if its run is made on the first day.
pub fn in_time_for_kuje(shown: Str, starts: Str, arrives: Str, ends: Str) -> CommandResult {
  stdout = """
    RUNS from Thu 7 Jan 2027{shown} to Wed 20 Jan

    Run  Day        Time   Place  Liters
      1  Thu 7 Jan  {starts}  depot   1,000  loaded
                    {arrives}  Kuje      810  661 needed + 149 top-up
                    {ends}  depot     190  returned

    Loaded 1,000 L = delivered 810 L + returned 190 L.

    TANKS, in liters

    Tower  Relays for  Burn/day  Reserve  Start  Delivered  End  Low if left
    Kuje            0        50      100    190        810  300  Fri 8 Jan

    AT RISK through Thu 21 Jan

    None.

    """
  CommandResult { stdout }
}

// The plan for `low_tower`, if its run has to wait for the second day.
pub fn too_late_for_kuje(ready: Str) -> CommandResult {
  stdout = """
    RUNS from Thu 7 Jan 2027 at {ready} to Wed 20 Jan

    Run  Day        Time   Place  Liters
      1  Fri 8 Jan  07:00  depot   1,000  loaded
                    08:30  Kuje      860  661 needed + 199 top-up
                    10:00  depot     140  returned

    Loaded 1,000 L = delivered 860 L + returned 140 L.

    TANKS, in liters

    Tower  Relays for  Burn/day  Reserve  Start  Delivered  End  Low if left
    Kuje            0        50      100    190        860  350  Fri 8 Jan

    AT RISK through Thu 21 Jan

    Kuje may be at or below its reserve: Fri 8 Jan.
      The tanker has no time for it before then.

    """
  CommandResult { exit_code: 1, stdout }
}

test "prints the runs, with liters for each stop" with scenarios {
  expected = """
    RUNS from Thu 7 Jan 2027 to Wed 20 Jan

    Run  Day         Time   Place  Liters
      1  Mon 11 Jan  07:00  depot   1,500  loaded
                     08:30  Kuje      800  451 needed + 349 top-up
                     09:15  Kwali     700  431 needed + 269 top-up
                     11:00  depot       0  returned

    Loaded 1,500 L = delivered 1,500 L + returned 0 L.
    The depot has 0 L left of 1,500 L.

    TANKS, in liters

    Tower  Relays for  Burn/day  Reserve  Start  Delivered  End  Low if left
    Kuje            0        50      100    400        800  500  Tue 12 Jan
    Kwali           0        50      100    420        700  420  Wed 13 Jan

    AT RISK through Thu 21 Jan

    None.

    """
  with_sheets(two_towers, () => {
    expect run("--tanker 2000 --stock 1500 --start 2027-01-07")
      == CommandResult { stdout: expected }
  })
}

test "a nearby tower that needs nothing is topped up" with scenarios {
  stdout = """
    RUNS from Thu 7 Jan 2027 to Wed 20 Jan

    Run  Day        Time   Place  Liters
      1  Thu 7 Jan  07:00  depot   2,000  loaded
                    08:30  Kuje      810  661 needed + 149 top-up
                    09:15  Kwali     580  top-up
                    11:00  depot     610  returned

    Loaded 2,000 L = delivered 1,390 L + returned 610 L.

    TANKS, in liters

    Tower  Relays for  Burn/day  Reserve  Start  Delivered  End  Low if left
    Kuje            0        50      100    190        810  300  Fri 8 Jan
    Kwali           0        10      100    420        580  860  -

    AT RISK through Thu 21 Jan

    None.

    """
  sheets = Sheets {
    towers: "Kuje,1000,100,190,,5,10,\nKwali,1000,100,420,,1,10,\n",
    roads: "depot,Kuje,60\nKuje,Kwali,15\n",
  }

  with_sheets(sheets, () => {
    expect run("--tanker 2000 --start 2027-01-07") == CommandResult { stdout }
  })
}

test "the towers at risk are listed, relays first, and the exit code is 1" with scenarios {
  expected = """
    AT RISK through Thu 21 Jan

    Kwali may be at or below its reserve: Thu 7 Jan, Tue 19 Jan to Thu 21 Jan.
      It may run dry: Thu 21 Jan.
      It may reach its reserve before the first run can arrive.
      The depot's fuel runs out.
      It relays for Kuje.

    Kuje may be at or below its reserve: Tue 12 Jan to Thu 21 Jan.
      It may run dry: Thu 14 Jan to Thu 21 Jan.
      The depot's fuel runs out.

    """
  sheets = Sheets {
    ..two_towers,
    towers: two_towers.towers.replace("420,,5,10,", "120,,5,10,Kuje"),
  }

  with_sheets(sheets, () => {
    result = run("--tanker 2000 --stock 600 --start 2027-01-07")
    expect result.exit_code == 1 and result.stdout.ends_with(expected)
  })
}

test "a tower that has no road, or is too far, is listed with that reason" with scenarios {
  stdout = """
    RUNS from Thu 7 Jan 2027 to Wed 20 Jan

    Run  Day        Time   Place  Liters
      1  Thu 7 Jan  07:00  depot   1,000  loaded
                    08:30  Kuje      880  731 needed + 149 top-up
                    10:00  depot     120  returned

    Loaded 1,000 L = delivered 880 L + returned 120 L.

    TANKS, in liters

    Tower  Relays for  Burn/day  Reserve  Start  Delivered  End  Low if left
    Dobi            0        50      100    700          0    0  Mon 18 Jan
    Abaji           0        50      100    400          0    0  Tue 12 Jan
    Kuje            0        50      100    120        880  300  Thu 7 Jan

    AT RISK through Thu 21 Jan

    Kuje may be at or below its reserve: Thu 7 Jan.
      It may reach its reserve before the first run can arrive.

    Abaji may be at or below its reserve: Tue 12 Jan to Thu 21 Jan.
      It may run dry: Thu 14 Jan to Thu 21 Jan.
      The round trip doesn't fit in the daylight hours.

    Dobi may be at or below its reserve: Mon 18 Jan to Thu 21 Jan.
      It may run dry: Wed 20 Jan to Thu 21 Jan.
      No road leads there from the depot.

    """
  sheets = Sheets {
    towers: "Dobi,1000,100,700,,5,10,\nAbaji,1000,100,400,,5,10,\nKuje,1000,100,120,,5,10,\n",
    roads: "depot,Kuje,60\ndepot,Abaji,301\n",
  }

  with_sheets(sheets, () => {
    expect run("--tanker 1000 --start 2027-01-07") == CommandResult { exit_code: 1, stdout }
  })
}

test "a tank that's too small gets a run every day, and is still listed" with scenarios {
  stdout = """
    RUNS from Thu 7 Jan 2027 to Wed 20 Jan

    Run  Day         Time   Place  Liters
      1  Fri 8 Jan   07:00  depot   1,000  loaded
                     08:30  Kuje       50  needed
                     10:00  depot     950  returned

      2  Sat 9 Jan   07:00  depot   1,000  loaded
                     08:30  Kuje       50  needed
                     10:00  depot     950  returned

      3  Sun 10 Jan  07:00  depot   1,000  loaded
                     08:30  Kuje       50  needed
                     10:00  depot     950  returned

      4  Mon 11 Jan  07:00  depot   1,000  loaded
                     08:30  Kuje       50  needed
                     10:00  depot     950  returned

      5  Tue 12 Jan  07:00  depot   1,000  loaded
                     08:30  Kuje       50  needed
                     10:00  depot     950  returned

      6  Wed 13 Jan  07:00  depot   1,000  loaded
                     08:30  Kuje       50  needed
                     10:00  depot     950  returned

      7  Thu 14 Jan  07:00  depot   1,000  loaded
                     08:30  Kuje       50  needed
                     10:00  depot     950  returned

      8  Fri 15 Jan  07:00  depot   1,000  loaded
                     08:30  Kuje       50  needed
                     10:00  depot     950  returned

      9  Sat 16 Jan  07:00  depot   1,000  loaded
                     08:30  Kuje       50  needed
                     10:00  depot     950  returned

     10  Sun 17 Jan  07:00  depot   1,000  loaded
                     08:30  Kuje       50  needed
                     10:00  depot     950  returned

     11  Mon 18 Jan  07:00  depot   1,000  loaded
                     08:30  Kuje       50  needed
                     10:00  depot     950  returned

     12  Tue 19 Jan  07:00  depot   1,000  loaded
                     08:30  Kuje       50  needed
                     10:00  depot     950  returned

     13  Wed 20 Jan  07:00  depot   1,000  loaded
                     08:30  Kuje       50  needed
                     10:00  depot     950  returned

    Loaded 13,000 L = delivered 650 L + returned 12,350 L.

    TANKS, in liters

    Tower  Relays for  Burn/day  Reserve  Start  Delivered  End  Low if left
    Kuje            0        50      100    200        650  150  Fri 8 Jan

    AT RISK through Thu 21 Jan

    Kuje may be at or below its reserve: Fri 8 Jan to Thu 21 Jan.
      Its tank is too small to be safe, even with a delivery every day.

    """
  sheets = Sheets { towers: "Kuje,200,100,200,,5,10,\n", roads: "depot,Kuje,60\n" }
  with_sheets(sheets, () => {
    expect run("--tanker 1000 --start 2027-01-07") == CommandResult { exit_code: 1, stdout }
  })
}

test "the day changes at midnight in Nigeria" {
  _ = tasks.sleep(
    time.Date { year: 2027, month: 3, day: 1 }.start_of_day() + 23h - Clock.now() - 1s
  )
  expect now_in_nigeria() == (time.Date { year: 2027, month: 3, day: 1 }, 23 * 60 + 59)
  _ = tasks.sleep(1s)
  expect now_in_nigeria() == (time.Date { year: 2027, month: 3, day: 2 }, 0)
}

test "a stop comes a day early, if that makes time for another tower" with scenarios {
  stdout = """
    RUNS from Thu 7 Jan 2027 to Wed 20 Jan

    Run  Day         Time   Place  Liters
      1  Thu 7 Jan   07:00  depot   5,000  loaded
                     09:50  Abaji     770  needed
                     10:40  Bwari   2,850  551 needed + 2,299 top-up
                     13:40  depot   1,380  returned

      2  Fri 8 Jan   07:00  depot   5,000  loaded
                     10:20  Kuje      830  771 needed + 59 top-up
                     13:40  depot   4,170  returned

      3  Wed 20 Jan  07:00  depot   5,000  loaded
                     09:50  Abaji     780  1 needed + 779 top-up
                     12:40  depot   4,220  returned

    Loaded 15,000 L = delivered 5,230 L + returned 9,770 L.

    TANKS, in liters

    Tower  Relays for  Burn/day  Reserve  Start  Delivered    End  Low if left
    Abaji           0        60      100    230      1,550    940  Sat 9 Jan
    Bwari           0        40      100    150      2,850  2,440  Fri 8 Jan
    Kuje            0        60      100    230        830    220  Sat 9 Jan

    AT RISK through Thu 21 Jan

    None.

    """
  sheets = Sheets {
    towers: "Abaji,1000,100,230,,6,10,\nBwari,3000,100,150,,4,10,\nKuje,1000,100,230,,6,10,\n",
    roads: "depot,Abaji,140\nAbaji,Bwari,20\nBwari,depot,150\ndepot,Bwari,160\ndepot,Kuje,170\n",
  }

  with_sheets(sheets, () => {
    expect run("--tanker 5000 --start 2027-01-07") == CommandResult { stdout }
  })
}
