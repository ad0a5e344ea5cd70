// What a short plan says to order.
import server/scenarios { CommandResult }
import ../main { Sheets, run, with_sheets }

test "a short plan says what to order, and doesn't count on it" with scenarios {
  stdout = """
    RUNS from Thu 7 Jan 2027 to Wed 20 Jan

    Run  Day        Time   Place  Liters
      1  Thu 7 Jan  07:00  depot     311  loaded
                    08:30  Kuje      311  needed
                    10:00  depot       0  returned

    Loaded 311 L = delivered 311 L + returned 0 L.
    The depot has 0 L left of 311 L.
    Order 350 L more, to be at the depot by the start of Thu 14 Jan.
    Plan again now with that as a --restock, since it may change the runs from the first day.

    TANKS, in liters

    Tower  Relays for  Burn/day  Reserve  Start  Delivered  End  Low if left
    Kuje            0        50      100    190        311    0  Fri 8 Jan

    AT RISK through Thu 21 Jan

    Kuje may be at or below its reserve: Fri 15 Jan to Thu 21 Jan.
      It may run dry: Sun 17 Jan to Thu 21 Jan.
      The depot's fuel runs out.

    """
  sheets = Sheets { towers: "Kuje,1000,100,190,,2.5,20,\n", roads: "depot,Kuje,60\n" }
  with_sheets(sheets, () => {
    expect run("--tanker 1000 --start 2027-01-07 --stock 311")
      == CommandResult { exit_code: 1, stdout }
  })
}

test "an order covers the wait for a restock that comes too late" with scenarios {
  stdout = """
    RUNS from Thu 7 Jan 2027 to Wed 20 Jan

    Run  Day         Time   Place  Liters
      1  Thu 7 Jan   07:00  depot     311  loaded
                     08:30  Kuje      311  needed
                     10:00  depot       0  returned

      2  Fri 15 Jan  07:00  depot   1,000  loaded
                     08:30  Kuje      899  350 needed + 549 top-up
                     10:00  depot     101  returned

    Loaded 1,311 L = delivered 1,210 L + returned 101 L.
    The depot gets 311 L on Thu 7 Jan.
    The depot gets 1,000 L on Fri 15 Jan.
    The depot has 101 L left of 1,311 L.
    Order 50 L more, to be at the depot by the start of Thu 14 Jan.
    Plan again now with that as a --restock, since it may change the runs from the first day.

    TANKS, in liters

    Tower  Relays for  Burn/day  Reserve  Start  Delivered  End  Low if left
    Kuje            0        50      100    190      1,210  700  Fri 8 Jan

    AT RISK through Thu 21 Jan

    Kuje may be at or below its reserve: Fri 15 Jan.
      The depot's fuel runs out.

    """
  restocks = "--restock 2027-01-15:1000 --restock 2027-01-07:311"
  sheets = Sheets { towers: "Kuje,1000,100,190,,2.5,20,\n", roads: "depot,Kuje,60\n" }
  with_sheets(sheets, () => {
    expect run("--tanker 1000 --start 2027-01-07 --stock 0 {restocks}")
      == CommandResult { exit_code: 1, stdout }
  })
}

test "an order that changes the first day's runs says to plan again now" with scenarios {
  stdout = """
    RUNS from Thu 7 Jan 2027 to Wed 20 Jan

    Run  Day         Time   Place  Liters
      1  Sun 17 Jan  07:00  depot     150  loaded
                     08:00  Abaji     150  needed
                     09:00  depot       0  returned

    Loaded 150 L = delivered 150 L + returned 0 L.
    The depot has 0 L left of 150 L.
    Order 662 L more, to be at the depot by the start of Sun 10 Jan.
    Plan again now with that as a --restock, since it may change the runs from the first day.

    TANKS, in liters

    Tower  Relays for  Burn/day  Reserve  Start  Delivered  End  Low if left
    Kuje            0        50      100    190          0    0  Fri 8 Jan
    Abaji           1        50      100    700        150  150  Mon 18 Jan
    Dobi            0        10      100  1,000          0  860  -

    AT RISK through Thu 21 Jan

    Abaji may be at or below its reserve: Thu 21 Jan.
      The depot's fuel runs out.
      It relays for Dobi.

    Kuje may be at or below its reserve: Fri 8 Jan to Thu 21 Jan.
      It may run dry: Sun 10 Jan to Thu 21 Jan.
      The depot's fuel runs out.

    """
  sheets = Sheets {
    towers: "Kuje,1000,100,190,,5,10,\nAbaji,1000,100,700,,5,10,Dobi\nDobi,1000,100,1000,,1,10,\n",
    roads: "depot,Kuje,60\ndepot,Abaji,30\nAbaji,Dobi,10\n",
  }

  with_sheets(sheets, () => {
    options = "--tanker 1000 --start 2027-01-07 --stock 150"
    expect run(options) == CommandResult { exit_code: 1, stdout }
    restocked = run("{options} --restock 2027-01-10:662")
    expect restocked.exit_code == 0 and restocked.stdout.contains("1  Thu 7 Jan ")
  })
}
