// These tests run the real main on a simulated machine, where it's 10:00 on Monday 2027-03-01 in
// Nigeria. Those in command/ use the same helpers, and have a file for each subject.
import tasks
import server/scenarios { CommandResult, move_clock, run_command }

pub const usual_headings =
  "name,capacity,reserve,reading,read_on,burn_per_hour,outage_hours,relays_for"

// `towers` and `roads` are the rows under the headings.
pub data Sheets {
  towers: Text,
  roads: Text,
  tower_headings: Text = usual_headings,
  road_headings: Text = "from,to,minutes",
}

// Both are safe for five days, and one run can serve them.
pub const two_towers = Sheets {
  towers: "Kuje,1000,100,400,,5,10,\nKwali,1000,100,420,,5,10,",
  roads: "depot,Kuje,60\nKuje,Kwali,15\n",
}

// Kuje is at risk tomorrow unless it gets fuel today, and its round trip takes three hours.
pub const low_tower = Sheets { towers: "Kuje,1000,100,190,,5,10,\n", roads: "depot,Kuje,60\n" }

pub fn with_sheets(sheets: Sheets, scene: fn()) {
  towers_csv = "{sheets.tower_headings}\n{sheets.towers}"
  roads_csv = "{sheets.road_headings}\n{sheets.roads}"
  files = [("towers.csv", towers_csv.bytes), ("roads.csv", roads_csv.bytes)]
  scenarios.run(main, autostart: false, files: files, scene)
}

pub fn run(options: Str) -> CommandResult { run_command("towers.csv roads.csv {options}") }

pub fn refusal(message: Str) -> CommandResult {
  CommandResult { exit_code: 2, stderr: "diesel-runs: {message}\n" }
}

pub fn expect_refused(options: Str, naming: Str) {
  result = run(options)
  expect result.exit_code == 2 and result.stdout == "" and result.stderr.contains(naming)
}

const thursday = time.Date { year: 2027, month: 1, day: 7 }

// Sets the clock to this long after Thursday's midnight in Nigeria, which is 23:00 UTC. It aims
// for the middle of the second, because move_clock rounds down.
pub fn set_clock(since_midnight: Duration) {
  move_clock(thursday.start_of_day() - 1h + since_midnight + 500ms - Clock.now())
}

// The plan for `low_tower`, if its run is made on the first day.
pub fn in_time_for_kuje(shown: Str, starts: Str, arrives: Str, ends: Str) -> CommandResult {
  stdout = """
    RUNS from Thu 7 Jan 2027{shown} to Wed 20 Jan

    Run  Day        Time   Place  Liters
      1  Thu 7 Jan  {starts}  depot   1,000  loaded
                    {arrives}  Kuje      810  661 needed + 149 top-up
                    {ends}  depot     190  returned

    Loaded 1,000 L = delivered 810 L + returned 190 L.

    TANKS, in liters

    Tower  Relays for  Burn/day  Reserve  Start  Delivered  End  Low if left
    Kuje            0        50      100    190        810  300  Fri 8 Jan

    AT RISK through Thu 21 Jan

    None.

    """
  CommandResult { stdout }
}

// The plan for `low_tower`, if its run has to wait for the second day.
pub fn too_late_for_kuje(ready: Str) -> CommandResult {
  stdout = """
    RUNS from Thu 7 Jan 2027 at {ready} to Wed 20 Jan

    Run  Day        Time   Place  Liters
      1  Fri 8 Jan  07:00  depot   1,000  loaded
                    08:30  Kuje      860  661 needed + 199 top-up
                    10:00  depot     140  returned

    Loaded 1,000 L = delivered 860 L + returned 140 L.

    TANKS, in liters

    Tower  Relays for  Burn/day  Reserve  Start  Delivered  End  Low if left
    Kuje            0        50      100    190        860  350  Fri 8 Jan

    AT RISK through Thu 21 Jan

    Kuje may be at or below its reserve: Fri 8 Jan.
      The tanker has no time for it before then.

    """
  CommandResult { exit_code: 1, stdout }
}

test "prints the runs, with liters for each stop" with scenarios {
  expected = """
    RUNS from Thu 7 Jan 2027 to Wed 20 Jan

    Run  Day         Time   Place  Liters
      1  Mon 11 Jan  07:00  depot   1,500  loaded
                     08:30  Kuje      800  451 needed + 349 top-up
                     09:15  Kwali     700  431 needed + 269 top-up
                     11:00  depot       0  returned

    Loaded 1,500 L = delivered 1,500 L + returned 0 L.
    The depot has 0 L left of 1,500 L.

    TANKS, in liters

    Tower  Relays for  Burn/day  Reserve  Start  Delivered  End  Low if left
    Kuje            0        50      100    400        800  500  Tue 12 Jan
    Kwali           0        50      100    420        700  420  Wed 13 Jan

    AT RISK through Thu 21 Jan

    None.

    """
  with_sheets(two_towers, () => {
    expect run("--tanker 2000 --stock 1500 --start 2027-01-07")
      == CommandResult { stdout: expected }
  })
}

test "the towers at risk are listed, relays first, and the exit code is 1" with scenarios {
  expected = """
    AT RISK through Thu 21 Jan

    Kwali may be at or below its reserve: Thu 7 Jan, Tue 19 Jan to Thu 21 Jan.
      It may run dry: Thu 21 Jan.
      It may reach its reserve before the first run can arrive.
      The depot's fuel runs out.
      It relays for Kuje.

    Kuje may be at or below its reserve: Tue 12 Jan to Thu 21 Jan.
      It may run dry: Thu 14 Jan to Thu 21 Jan.
      The depot's fuel runs out.

    """
  sheets = Sheets {
    ..two_towers,
    towers: two_towers.towers.replace("420,,5,10,", "120,,5,10,Kuje"),
  }

  with_sheets(sheets, () => {
    result = run("--tanker 2000 --stock 600 --start 2027-01-07")
    expect result.exit_code == 1 and result.stdout.ends_with(expected)
  })
}

test "the plan starts today, and follows the options for times" with scenarios {
  with_sheets(two_towers, () => {
    printed = run("--tanker 2000 --daylight 06:15-17:00 --load-minutes 5 --stop-minutes 7").stdout
    expect printed.starts_with("RUNS from Mon 1 Mar 2027 at 10:00 to Sun 14 Mar\n")
    expect printed.contains("06:15  depot") and printed.contains("07:20  Kuje")
  })
}

test "a run has to be back by the end of the daylight that's given" with scenarios {
  sheets = Sheets { ..two_towers, towers: two_towers.towers.replace("420", "1000") }
  with_sheets(sheets, () => {
    in_time = run("--tanker 2000 --stop-minutes 7 --daylight 07:00-09:37")
    expect in_time.exit_code == 0 and in_time.stdout.contains("09:37  depot")
    too_late = run("--tanker 2000 --stop-minutes 7 --daylight 07:00-09:36")
    expect too_late.exit_code == 1 and too_late.stdout.contains("doesn't fit in the daylight hours")
  })
}

test "a top-up adds no more driving than is allowed" with scenarios {
  sheets = Sheets { ..two_towers, towers: two_towers.towers.replace("420,,5", "420,,1") }
  with_sheets(sheets, () => {
    expect run("--tanker 2000 --nearby-minutes 30").stdout.contains("09:15  Kwali")
    expect not run("--tanker 2000 --nearby-minutes 29").stdout.contains("09:15  Kwali")
  })
}

test "the day changes at midnight in Nigeria" {
  _ = tasks.sleep(
    time.Date { year: 2027, month: 3, day: 1 }.start_of_day() + 23h - Clock.now() - 1s
  )
  expect now_in_nigeria() == (time.Date { year: 2027, month: 3, day: 1 }, 23 * 60 + 59)
  _ = tasks.sleep(1s)
  expect now_in_nigeria() == (time.Date { year: 2027, month: 3, day: 2 }, 0)
}

test "a mistake in a sheet is reported with its file and line" with scenarios {
  bad_road = Sheets { ..two_towers, roads: two_towers.roads + "Kuje,Kwale,5\n" }
  with_sheets(bad_road, () => {
    expect run("--tanker 2000")
      == refusal("roads.csv, line 4: Kwale isn't a tower, the depot or a junction of two roads")
  })

  with_sheets(Sheets { ..bad_road, towers: bad_road.towers.replace("420", "1420") }, () => {
    expect run("--tanker 2000")
      == refusal("towers.csv, line 3: the reading is more than the capacity")
    expect run_command("lost.csv roads.csv --tanker 1")
      == refusal("lost.csv: no such file or folder")
  })
}

test "two ignored columns can have the same heading" with scenarios {
  sheets = Sheets {
    tower_headings: "{usual_headings},Remarks,Remarks",
    towers: "Kuje,1000,100,190,,5,10,,gate locked,new filter\n",
    road_headings: "note,from,to,minutes,Note",
    roads: "tarred,depot,Kuje,60,checkpoint\n",
  }

  with_sheets(sheets, () => {
    expect run("--tanker 1000 --start 2027-01-07")
      == in_time_for_kuje("", "07:00", "08:30", "10:00")
  })
}

test "two columns that are read can't have the same heading" with scenarios {
  sheets = Sheets {
    ..low_tower,
    tower_headings: "{usual_headings},{each("reading", "Reading")}",
    towers: "Kuje,1000,100,190,,5,10,,700\n",
  }

  with_sheets(sheets, () => {
    expect run("--tanker 1000 --start 2027-01-07")
      == refusal("towers.csv, line 1: two columns have the same name")
  })
}

test "an option that makes no sense is refused" with scenarios {
  option = each(
    "--daylight 18:00-07:00",
    "--daylight 07:00",
    "--daylight 07:00:30-18:00",
    "--ready 25:00",
    "--ready 24:00",
    "--ready 15:60",
    "--ready 15:00:30",
    "--ready 15",
    "--ready 3pm",
    "--ready=",
    "--stock=-1",
    "--start 9999-12-31",
    "--stop-minutes 0",
  )
  with_sheets(two_towers, () => {
    expect_refused("--tanker 2000 {option}", naming: option[..6])
  })
}

test "another option that's given twice has its last value" with scenarios {
  with_sheets(low_tower, () => {
    expect run("--tanker 1000 --start 2027-01-07 --ready 08:00 --ready 19:45")
      == too_late_for_kuje("19:45")
  })
}

test "a stop comes a day early, if that makes time for another tower" with scenarios {
  stdout = """
    RUNS from Thu 7 Jan 2027 to Wed 20 Jan

    Run  Day         Time   Place  Liters
      1  Thu 7 Jan   07:00  depot   5,000  loaded
                     09:50  Abaji     770  needed
                     10:40  Bwari   2,850  551 needed + 2,299 top-up
                     13:40  depot   1,380  returned

      2  Fri 8 Jan   07:00  depot   5,000  loaded
                     10:20  Kuje      830  771 needed + 59 top-up
                     13:40  depot   4,170  returned

      3  Wed 20 Jan  07:00  depot   5,000  loaded
                     09:50  Abaji     780  1 needed + 779 top-up
                     12:40  depot   4,220  returned

    Loaded 15,000 L = delivered 5,230 L + returned 9,770 L.

    TANKS, in liters

    Tower  Relays for  Burn/day  Reserve  Start  Delivered    End  Low if left
    Abaji           0        60      100    230      1,550    940  Sat 9 Jan
    Bwari           0        40      100    150      2,850  2,440  Fri 8 Jan
    Kuje            0        60      100    230        830    220  Sat 9 Jan

    AT RISK through Thu 21 Jan

    None.

    """
  sheets = Sheets {
    towers: "Abaji,1000,100,230,,6,10,\nBwari,3000,100,150,,4,10,\nKuje,1000,100,230,,6,10,\n",
    roads: "depot,Abaji,140\nAbaji,Bwari,20\nBwari,depot,150\ndepot,Bwari,160\ndepot,Kuje,170\n",
  }

  with_sheets(sheets, () => {
    expect run("--tanker 5000 --start 2027-01-07") == CommandResult { stdout }
  })
}

test "a tower whose row is lost to ditto marks is named as a junction" with scenarios {
  stdout = """
    RUNS from Thu 7 Jan 2027 to Wed 20 Jan

    None.

    Loaded 0 L = delivered 0 L + returned 0 L.

    TANKS, in liters

    Tower  Relays for  Burn/day  Reserve  Start  Delivered  End  Low if left
    Kuje            0        50      100    900          0  200  -

    AT RISK through Thu 21 Jan

    None.

    Taken as junctions, with no tank: Abaji.

    """
  sheets = Sheets {
    tower_headings: "{usual_headings},remarks",
    towers: "Kuje,1000,100,900,,5,10,,\"\nAbaji,1000,100,190,,5,10,,\"\n",
    roads: "depot,Kuje,60\nKuje,Abaji,30\nAbaji,depot,20\n",
  }

  with_sheets(sheets, () => {
    expect run("--tanker 2000 --start 2027-01-07") == CommandResult { stdout }
  })
}

test "each junction is named once, as the roads first have it" with scenarios {
  stdout = in_time_for_kuje("", "07:00", "08:30", "10:00").stdout
    + "\nTaken as junctions, with no tank: Zuba, Giri junction.\n"
  sheets = Sheets {
    ..low_tower,
    roads: "Zuba,Giri junction,20\nGIRI JUNCTION,kuje,25\nDepot,zuba,15\n",
  }

  with_sheets(sheets, () => {
    expect run("--tanker 1000 --start 2027-01-07") == CommandResult { stdout }
  })
}

type Village = abaji | bwari | dobi | giri | zuba

// `has_tank` says which villages' rows reached the sheet of towers. The roads form a ring through
// the depot and Kuje, so that any village can be a junction.
test "every place on the roads is the depot, a tank or a printed junction" (
  visited: List<(Village, Bool)>,
  has_tank: [Bool; 5],
) with scenarios {
  var ring = List<Text>(), junctions = List<Text>(), tower_rows = "Kuje,1000,100,140,,5,10,\n"
  for (village, is_loud) in visited {
    if ring.any(name => name.lower_ascii() == village.name) { continue }
    name = if is_loud { village.name.upper_ascii() } else { Text(village.name) }
    ring.push(name)
    if has_tank[Int(village)] {
      tower_rows += "{village.name},1000,100,900,,5,10,\n"
    } else {
      junctions.push(name)
    }
  }

  var road_rows = "", from = "depot"
  for to in ring + ["Kuje"] {
    road_rows += "{from},{to},10\n"
    from = to.lower_ascii()
  }

  sheets = Sheets { towers: tower_rows, roads: road_rows + "Kuje,depot,15\n" }
  with_sheets(sheets, () => {
    result = run("--tanker 1000 --start 2027-01-07")
    tanks = (result.stdout.cut_text("TANKS").1 else "").cut_text("AT RISK").0
    expect ring.all(name => junctions.has(name) != tanks.contains("\n{name.lower_ascii()} "))

    // Kuje is low already, and its entry comes last but for the junctions.
    var ending = "before the first run can arrive.\n"
    if not junctions.is_empty() {
      ending += "\nTaken as junctions, with no tank: {junctions.join(", ")}.\n"
    }

    expect result.exit_code == 1 and result.stdout.ends_with(ending)
  })
}

test "a reading with last year's date is refused" with scenarios {
  sheets = Sheets {
    towers: "Kuje,1000,100,950,2026-01-06,5,10,Abaji\nAbaji,1000,100,300,,5,10,\n",
    roads: "depot,Kuje,60\nKuje,Abaji,30\n",
  }

  with_sheets(sheets, () => {
    expect run("--tanker 2000 --start 2027-01-07 --stock 800") == refusal(
      "towers.csv, line 2: read_on is more than 90 days before the plan's start, 2027-01-07"
    )
  })
}

test "a reading can be 90 days old, and no more" with scenarios {
  sheets = Sheets { towers: "Kuje,1000,100,900,2026-10-09,2,2,\n", roads: "depot,Kuje,60\n" }
  with_sheets(sheets, () => {
    result = run("--tanker 1000 --start 2027-01-07")
    expect result.exit_code == 0
    expect result.stdout.contains(
      "Kuje            0         4      100    540          0  484  -\n"
    )
    expect run("--tanker 1000 --start 2027-01-08").exit_code == 2
  })
}
