// The driver's break.
import server/scenarios { CommandResult }
import ../district { MinuteOfDay }
import ../main {
  Sheets, expect_refused, in_time_for_kuje, low_tower, run, set_clock, too_late_for_kuje,
  with_sheets,
}
import ../report

test "the break moves the later times of any day, and has no row" with scenarios {
  stdout = """
    RUNS from Thu 7 Jan 2027 to Wed 20 Jan
    The driver's break is 13:00-14:00 each day.

    Run  Day         Time   Place  Liters
      1  Thu 7 Jan   07:00  depot     700  loaded
                     08:30  Kuje      700  661 needed + 39 top-up
                     10:00  depot       0  returned

      2  Tue 12 Jan  07:00  depot     700  loaded
                     10:30  Abaji     700  411 needed + 289 top-up
                     15:00  depot       0  returned

    Loaded 1,400 L = delivered 1,400 L + returned 0 L.

    TANKS, in liters

    Tower  Relays for  Burn/day  Reserve  Start  Delivered  End  Low if left
    Kuje            0        50      100    190        700  190  Fri 8 Jan
    Abaji           0        50      100    440        700  440  Wed 13 Jan

    AT RISK through Thu 21 Jan

    None.

    """
  sheets = Sheets {
    towers: "Kuje,1000,100,190,,2.5,20,\nAbaji,1000,100,440,,2.5,20,\n",
    roads: "depot,Kuje,60\ndepot,Abaji,180\n",
  }

  with_sheets(sheets, () => {
    expect run("--tanker 700 --start 2027-01-07 --break 13:00-14:00") == CommandResult { stdout }
  })
}

test "a stop that's under way goes on after the break" with scenarios {
  stdout = """
    RUNS from Thu 7 Jan 2027 at 11:15 to Wed 20 Jan
    The driver's break is 13:00-13:45 each day.

    Run  Day        Time   Place  Liters
      1  Thu 7 Jan  11:15  depot   2,000  loaded
                    12:45  Kuje      810  661 needed + 149 top-up
                    14:20  Kwali     810  661 needed + 149 top-up
                    16:10  depot     380  returned

    Loaded 2,000 L = delivered 1,620 L + returned 380 L.

    TANKS, in liters

    Tower  Relays for  Burn/day  Reserve  Start  Delivered  End  Low if left
    Kuje            1        50      100    190        810  300  Fri 8 Jan
    Kwali           0        50      100    190        810  300  Fri 8 Jan

    AT RISK through Thu 21 Jan

    None.

    """
  sheets = Sheets {
    towers: "Kuje,1000,100,190,,2.5,20,Kwali\nKwali,1000,100,190,,2.5,20,\n",
    roads: "depot,Kuje,60\nKuje,Kwali,20\n",
  }

  with_sheets(sheets, () => {
    expect run("--tanker 2000 --start 2027-01-07 --ready 11:15 --break 13:00-13:45")
      == CommandResult { stdout }
  })
}

test "a return as the break begins keeps its time, and the next run waits" with scenarios {
  stdout = """
    RUNS from Thu 7 Jan 2027 at 10:00 to Wed 20 Jan
    The driver's break is 13:00-14:00 each day.

    Run  Day        Time   Place  Liters
      1  Thu 7 Jan  10:00  depot     661  loaded
                    11:30  Kuje      661  needed
                    13:00  depot       0  returned

      2  Thu 7 Jan  14:00  depot     661  loaded
                    15:00  Kwali     661  needed
                    16:00  depot       0  returned

    Loaded 1,322 L = delivered 1,322 L + returned 0 L.

    TANKS, in liters

    Tower  Relays for  Burn/day  Reserve  Start  Delivered  End  Low if left
    Kuje            1        50      100    190        661  151  Fri 8 Jan
    Kwali           0        50      100    190        661  151  Fri 8 Jan

    AT RISK through Thu 21 Jan

    None.

    """
  sheets = Sheets {
    towers: "Kuje,1000,100,190,,2.5,20,Kwali\nKwali,1000,100,190,,2.5,20,\n",
    roads: "depot,Kuje,60\ndepot,Kwali,30\n",
  }

  with_sheets(sheets, () => {
    expect run("--tanker 661 --start 2027-01-07 --ready 10:00 --break 13:00-14:00")
      == CommandResult { stdout }
  })
}

fn with_break_line(result: CommandResult) -> CommandResult {
  line = "The driver's break is 13:00-14:00 each day.\n"
  CommandResult { ..result, stdout: result.stdout.replace("Wed 20 Jan\n", "Wed 20 Jan\n{line}") }
}

test "the first run allows for the break, and the ready time is given as it is" with scenarios {
  (ready, starts, arrives, ends) = each(
    ("11:30", "11:30", "13:00", "15:30"),
    ("12:45", "12:45", "15:15", "16:45"),
    ("13:00", "14:00", "15:30", "17:00"),
    ("13:20", "14:00", "15:30", "17:00"),
    ("15:00", "15:00", "16:30", "18:00"),
  )
  sheets = Sheets { towers: "Kuje,1000,100,190,,2.5,20,\n", roads: "depot,Kuje,60\n" }
  with_sheets(sheets, () => {
    expect run("--tanker 1000 --start 2027-01-07 --ready {ready} --break 13:00-14:00")
      == with_break_line(in_time_for_kuje(" at {ready}", starts, arrives, ends))
  })
}

test "a plan that's made during the break starts when it ends" with scenarios {
  with_sheets(low_tower, () => {
    set_clock(13h + 59m)
    expect run("--tanker 1000 --break 13:00-14:00")
      == with_break_line(in_time_for_kuje(" at 13:59", "14:00", "15:30", "17:00"))
  })
}

test "a run that the break would push past dark isn't made" with scenarios {
  options = "--tanker 1000 --start 2027-01-07 --break 13:00-14:00 --daylight 07:00-16:00 --ready"
  with_sheets(low_tower, () => {
    expect run("{options} 12:00")
      == with_break_line(in_time_for_kuje(" at 12:00", "12:00", "14:30", "16:00"))
    expect run("{options} 12:01") == with_break_line(too_late_for_kuje("12:01"))
  })
}

test "a break that covers the daylight leaves no runs" with scenarios {
  stdout = """
    RUNS from Thu 7 Jan 2027 to Wed 20 Jan
    The driver's break is 06:00-19:00 each day.

    None.

    Loaded 0 L = delivered 0 L + returned 0 L.

    TANKS, in liters

    Tower  Relays for  Burn/day  Reserve  Start  Delivered  End  Low if left
    Kuje            0        50      100    190          0    0  Fri 8 Jan

    AT RISK through Thu 21 Jan

    Kuje may be at or below its reserve: Fri 8 Jan to Thu 21 Jan.
      It may run dry: Sun 10 Jan to Thu 21 Jan.
      The round trip doesn't fit in the daylight hours.

    """
  with_sheets(low_tower, () => {
    expect run("--tanker 1000 --start 2027-01-07 --break 06:00-19:00")
      == CommandResult { exit_code: 1, stdout }
  })
}

test "a break with one minute of daylight is allowed for" with scenarios {
  (given, expected) = each(
    ("17:59-19:00", in_time_for_kuje("", "07:00", "08:30", "10:00")),
    ("06:00-07:01", in_time_for_kuje("", "07:01", "08:31", "10:01")),
  )
  stdout =
    expected.stdout.replace("Wed 20 Jan\n", "Wed 20 Jan\nThe driver's break is {given} each day.\n")
  with_sheets(low_tower, () => {
    expect run("--tanker 1000 --start 2027-01-07 --break {given}") == CommandResult { stdout }
  })
}

test "a break with no minute of daylight is refused" with scenarios {
  given = each("01:00-02:00", "06:00-07:00", "18:00-19:00")
  sheets = Sheets { ..low_tower, roads: "depot,Kuje,280\n" }
  with_sheets(sheets, () => {
    expect_refused("--tanker 1000 --start 2027-01-07 --break {given}", naming: "--break")
  })
}

type Hour = Int where 0 <= it < 24

// These are whole hours, so that a break often just touches the daylight.
test "a break is accepted exactly if it takes some of the daylight that's given" (
  hours: [Hour; 4],
  ready: MinuteOfDay,
) with scenarios {
  [daylight, pause] = [hours[..2], hours[2..]].map(pair => pair.sorted().map(hour => 60 * hour))
    else panic("there are two spans")
  spans = [daylight, pause].map(span => span.map(minute => report.clock(minute)).join("-"))
  var takes_daylight = false
  for minute in pause[0]..pause[1] {
    if daylight[0] <= minute < daylight[1] { takes_daylight = true }
  }

  with_sheets(low_tower, () => {
    result =
      run("--tanker 1000 --ready {report.clock(ready)} --break {spans[1]} --daylight {spans[0]}")
    expect (result.exit_code == 2) == not takes_daylight
    expect result.stdout.contains("The driver's break is {spans[1]}") == takes_daylight
  })
}

test "a break that's malformed or given twice is refused" with scenarios {
  given = each(
    "13:00-13:00",
    "14:00-13:00",
    "13:00",
    "13:00-",
    "-14:00",
    "13-14",
    "13:00-24:00",
    "13:00:30-14:00",
    "13:00-14:00-15:00",
    "",
    "13:00-14:00 --break 13:00-14:00",
    "10:00-10:15 --break=13:00-14:00",
  )
  with_sheets(low_tower, () => {
    expect_refused("--tanker 1000 --start 2027-01-07 --break {given}", naming: "--break")
  })
}
