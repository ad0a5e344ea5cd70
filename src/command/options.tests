// The options for the tanker's times, and what holds for every option.
import server/scenarios { CommandResult }
import ../main {
  Sheets, expect_refused, low_tower, refusal, run, too_late_for_kuje, two_towers, with_sheets,
}

test "the plan starts today, and follows the options for times" with scenarios {
  with_sheets(two_towers, () => {
    printed = run("--tanker 2000 --daylight 06:15-17:00 --load-minutes 5 --stop-minutes 7").stdout
    expect printed.starts_with("RUNS from Mon 1 Mar 2027 at 10:00 to Sun 14 Mar\n")
    expect printed.contains("06:15  depot") and printed.contains("07:20  Kuje")
  })
}

test "a run has to be back by the end of the daylight that's given" with scenarios {
  sheets = Sheets { ..two_towers, towers: two_towers.towers.replace("420", "1000") }
  with_sheets(sheets, () => {
    in_time = run("--tanker 2000 --stop-minutes 7 --daylight 07:00-09:37")
    expect in_time.exit_code == 0 and in_time.stdout.contains("09:37  depot")
    too_late = run("--tanker 2000 --stop-minutes 7 --daylight 07:00-09:36")
    expect too_late.exit_code == 1 and too_late.stdout.contains("doesn't fit in the daylight hours")
  })
}

test "a top-up adds no more driving than is allowed" with scenarios {
  sheets = Sheets { ..two_towers, towers: two_towers.towers.replace("420,,5", "420,,1") }
  with_sheets(sheets, () => {
    expect run("--tanker 2000 --nearby-minutes 30").stdout.contains("09:15  Kwali")
    expect not run("--tanker 2000 --nearby-minutes 29").stdout.contains("09:15  Kwali")
  })
}

test "the options for times apply together" with scenarios {
  stdout = """
    RUNS from Thu 7 Jan 2027 to Wed 20 Jan

    Run  Day        Time   Place  Liters
      1  Thu 7 Jan  06:15  depot   2,000  loaded
                    07:20  Kuje      810  661 needed + 149 top-up
                    08:27  depot   1,190  returned

    Loaded 2,000 L = delivered 810 L + returned 1,190 L.

    TANKS, in liters

    Tower  Relays for  Burn/day  Reserve  Start  Delivered  End  Low if left
    Kuje            0        50      100    190        810  300  Fri 8 Jan
    Kwali           0        10      100    420          0  280  -

    AT RISK through Thu 21 Jan

    None.

    """
  times = "--nearby-minutes 29 --daylight 06:15-17:00 --load-minutes 5 --stop-minutes 7"
  sheets = Sheets {
    towers: "Kuje,1000,100,190,,5,10,\nKwali,1000,100,420,,1,10,\n",
    roads: "depot,Kuje,60\nKuje,Kwali,15\n",
  }

  with_sheets(sheets, () => {
    expect run("--tanker 2000 --start 2027-01-07 {times}") == CommandResult { stdout }
  })
}

test "an option that makes no sense is refused" with scenarios {
  option = each(
    "--daylight 18:00-07:00",
    "--daylight 07:00",
    "--daylight 07:00:30-18:00",
    "--ready 25:00",
    "--ready 24:00",
    "--ready 15:60",
    "--ready 15:00:30",
    "--ready 15",
    "--ready 3pm",
    "--ready=",
    "--stock=-1",
    "--start 9999-12-31",
    "--stop-minutes 0",
  )
  with_sheets(two_towers, () => {
    expect_refused("--tanker 2000 {option}", naming: option[..6])
  })
}

test "a refusal gives the first of the mistakes, in its option's own words" with scenarios {
  (options, message) = each(
    ("--daylight 7-18", "--daylight must be two times in order, such as 07:00-18:00"),
    ("--break 13-14", "--break must be two times in order, such as 13:00-14:00"),
    ("--break 13:00-14:00 --break 01:00-02:00", "--break can only be given once"),
    (
      "--break 01:00-02:00",
      "--break 01:00-02:00 has no minute within the daylight hours, 07:00-18:00",
    ),
    ("", "--restock needs --stock"),
    ("--stock 1", "--restock 2027-01-06:5 is before the first day, 2027-01-07"),
  )
  with_sheets(Sheets { ..low_tower, towers: "" }, () => {
    expect run("--tanker 1000 --start 2027-01-07 --restock 2027-01-06:5 {options}")
      == refusal("{message} (see --help)")
  })
}

test "another option that's given twice has its last value" with scenarios {
  with_sheets(low_tower, () => {
    expect run("--tanker 1000 --start 2027-01-07 --ready 08:00 --ready 19:45")
      == too_late_for_kuje("19:45")
  })
}
