// How the clock, --start and --ready set the first day.
import server/scenarios { CommandResult }
import ../district { MinuteOfDay }
import ../main {
  Sheets, in_time_for_kuje, low_tower, run, set_clock, too_late_for_kuje, with_sheets,
}
import ../report

test "a plan that's made in the evening doesn't count on that morning's run" with scenarios {
  with_sheets(low_tower, () => {
    set_clock(19h + 45m + 30s)
    expect run("--tanker 1000") == too_late_for_kuje("19:45")
  })
}

type Second = Int where 0 <= it < 60

test "whenever a plan is made, its first run is the first that can still be made" (
  minute: MinuteOfDay,
  second: Second,
) with scenarios {
  with_sheets(low_tower, () => {
    set_clock(1m * minute + 1s * second)
    result = run("--tanker 1000")
    now = report.clock(minute)
    if now > "15:00" {
      expect result == too_late_for_kuje(now)
    } else {
      (shown, starts) = if now > "07:00" { (" at {now}", now) } else { ("", "07:00") }
      expect result.exit_code == 0
      expect result.stdout.starts_with("RUNS from Thu 7 Jan 2027{shown} to Wed 20 Jan\n")
      expect result.stdout.contains("1  Thu 7 Jan  {starts}  depot")
    }
  })
}

test "a start that's given has all of its daylight, even if it's today" with scenarios {
  with_sheets(low_tower, () => {
    set_clock(19h)
    result = run("--tanker 1000 --start 2027-01-07")
    expect result.exit_code == 0 and result.stdout.contains("1  Thu 7 Jan  07:00  depot")
    expect result.stdout.starts_with("RUNS from Thu 7 Jan 2027 to Wed 20 Jan\n")
  })
}

test "the first day begins at the later of the ready time and daylight" with scenarios {
  // The first day is today either way, and the present time no longer counts.
  options = "--tanker 1000{each("", " --start 2027-01-07")} --ready"
  with_sheets(low_tower, () => {
    set_clock(16h)
    expect run("{options} 05:00") == in_time_for_kuje("", "07:00", "08:30", "10:00")
    expect run("{options} 07:00") == in_time_for_kuje("", "07:00", "08:30", "10:00")
    expect run("{options} 07:01") == in_time_for_kuje(" at 07:01", "07:01", "08:31", "10:01")
    expect run("{options} 15:00") == in_time_for_kuje(" at 15:00", "15:00", "16:30", "18:00")
    expect run("{options} 15:01") == too_late_for_kuje("15:01")
    expect run("{options} 19:45") == too_late_for_kuje("19:45")
    expect run("{options} 08:00 --daylight 09:00-18:00")
      == in_time_for_kuje("", "09:00", "10:30", "12:00")
  })
}

test "what's left of the first day goes to a relay, and the other tower is listed" with scenarios {
  stdout = """
    RUNS from Thu 7 Jan 2027 at 13:00 to Wed 20 Jan

    Run  Day        Time   Place  Liters
      1  Thu 7 Jan  13:00  depot   1,000  loaded
                    15:00  Kwali     810  661 needed + 149 top-up
                    17:00  depot     190  returned

      2  Fri 8 Jan  07:00  depot   1,000  loaded
                    09:00  Abaji     890  691 needed + 199 top-up
                    11:00  depot     110  returned

    Loaded 2,000 L = delivered 1,700 L + returned 300 L.

    TANKS, in liters

    Tower  Relays for  Burn/day  Reserve  Start  Delivered  End  Low if left
    Abaji           0        50      100    160        890  350  Fri 8 Jan
    Kwali           1        50      100    190        810  300  Fri 8 Jan

    AT RISK through Thu 21 Jan

    Abaji may be at or below its reserve: Fri 8 Jan.
      The tanker has no time for it before then.

    """
  sheets = Sheets {
    towers: "Abaji,1000,100,160,,5,10,\nKwali,1000,100,190,,5,10,Abaji\n",
    roads: "depot,Abaji,90\ndepot,Kwali,90\n",
  }

  with_sheets(sheets, () => {
    expect run("--tanker 1000 --start 2027-01-07 --ready 13:00")
      == CommandResult { exit_code: 1, stdout }
  })
}
