// Fuel that reaches the depot during the plan.
import server/scenarios { CommandResult }
import ../main { Sheets, expect_refused, low_tower, run, two_towers, with_sheets }

test "restocks of one day add up, and one after the last day is left out" with scenarios {
  stdout = """
    RUNS from Thu 7 Jan 2027 to Wed 20 Jan

    Run  Day         Time   Place  Liters
      1  Thu 7 Jan   07:00  depot     311  loaded
                     08:30  Kuje      311  needed
                     10:00  depot       0  returned

      2  Thu 14 Jan  07:00  depot   1,000  loaded
                     08:30  Kuje      849  350 needed + 499 top-up
                     10:00  depot     151  returned

    Loaded 1,311 L = delivered 1,160 L + returned 151 L.
    The depot gets 1,000 L on Thu 14 Jan.
    The depot has 151 L left of 1,311 L.

    TANKS, in liters

    Tower  Relays for  Burn/day  Reserve  Start  Delivered  End  Low if left
    Kuje            0        50      100    190      1,160  650  Fri 8 Jan

    AT RISK through Thu 21 Jan

    None.

    """
  restocks = "--restock 2027-01-21:5000 --restock 2027-01-14:600 --restock 2027-01-14:400"
  sheets = Sheets { towers: "Kuje,1000,100,190,,2.5,20,\n", roads: "depot,Kuje,60\n" }
  with_sheets(sheets, () => {
    expect run("--tanker 1000 --start 2027-01-07 --stock 311 {restocks}")
      == CommandResult { stdout }
  })
}

test "restocks from the first day to the last are listed in date order" with scenarios {
  restocks = "--restock 2027-03-14:1000000000 --restock 2027-03-01:1 --restock 2027-03-14:5"
  with_sheets(two_towers, () => {
    expect run("--tanker 2000 --stock 0 {restocks}").stdout
      .contains("The depot gets 1 L on Mon 1 Mar.\nThe depot gets 1,000,000,005 L on Sun 14 Mar.\n")
  })
}

test "a restock that isn't needed splits no delivery, and feeds no early top-up" with scenarios {
  stdout = """
    RUNS from Thu 7 Jan 2027 to Wed 20 Jan

    Run  Day         Time   Place  Liters
      1  Thu 7 Jan   07:00  depot   1,100  loaded
                     10:00  Abaji     689  661 needed + 28 top-up
                     13:00  depot     411  returned

      2  Tue 12 Jan  07:00  depot     411  loaded
                     10:00  Kwali     411  needed
                     13:00  depot       0  returned

    Loaded 1,511 L = delivered 1,100 L + returned 411 L.
    The depot gets 2,000 L on Thu 14 Jan.
    The depot has 2,000 L left of 3,100 L.

    TANKS, in liters

    Tower  Relays for  Burn/day  Reserve  Start  Delivered  End  Low if left
    Abaji           1        50      100    190        689  179  Fri 8 Jan
    Kwali           0        50      100    440        411  151  Wed 13 Jan

    AT RISK through Thu 21 Jan

    None.

    """
  restocks = "--restock 2027-01-14:2000"
  sheets = Sheets {
    towers: "Abaji,1000,100,190,,2.5,20,Kwali\nKwali,1000,100,440,,2.5,20,\n",
    roads: "depot,Abaji,150\ndepot,Kwali,150\n",
  }

  with_sheets(sheets, () => {
    expect run("--tanker 2000 --start 2027-01-07 --stock 1100 {restocks}")
      == CommandResult { stdout }
  })
}

test "a relay leaves the early fuel that a restock can bring it in time" with scenarios {
  stdout = """
    RUNS from Thu 7 Jan 2027 to Wed 20 Jan

    Run  Day         Time   Place  Liters
      1  Thu 7 Jan   07:00  depot     622  loaded
                     08:30  Abaji     311  needed
                     09:20  Kwali     311  needed
                     10:40  depot       0  returned

      2  Thu 14 Jan  07:00  depot     700  loaded
                     08:30  Abaji     350  needed
                     09:20  Kwali     350  needed
                     10:40  depot       0  returned

    Loaded 1,322 L = delivered 1,322 L + returned 0 L.
    The depot gets 700 L on Thu 14 Jan.
    The depot has 0 L left of 1,322 L.

    TANKS, in liters

    Tower  Relays for  Burn/day  Reserve  Start  Delivered  End  Low if left
    Abaji           1        50      100    190        661  151  Fri 8 Jan
    Kwali           0        50      100    190        661  151  Fri 8 Jan

    AT RISK through Thu 21 Jan

    None.

    """
  restocks = "--restock 2027-01-14:700"
  sheets = Sheets {
    towers: "Abaji,1000,100,190,,2.5,20,Kwali\nKwali,1000,100,190,,2.5,20,\n",
    roads: "depot,Abaji,60\nAbaji,Kwali,20\nKwali,depot,50\ndepot,Kwali,80\nKwali,Abaji,40\n",
  }

  with_sheets(sheets, () => {
    expect run("--tanker 1000 --start 2027-01-07 --stock 622 {restocks}")
      == CommandResult { stdout }
  })
}

test "a relay keeps the early fuel that no restock brings it in time" with scenarios {
  stdout = """
    RUNS from Thu 7 Jan 2027 to Wed 20 Jan

    Run  Day         Time   Place  Liters
      1  Thu 7 Jan   07:00  depot     622  loaded
                     08:30  Abaji     561  needed
                     09:20  Kwali      61  needed
                     10:40  depot       0  returned

      2  Tue 19 Jan  07:00  depot     100  loaded
                     08:30  Abaji     100  needed
                     10:00  depot       0  returned

    Loaded 722 L = delivered 722 L + returned 0 L.
    The depot gets 100 L on Tue 19 Jan.
    The depot has 0 L left of 722 L.
    Order 600 L more, to be at the depot by the start of Thu 14 Jan.
    Plan again now with that as a --restock, since it may change the runs from the first day.

    TANKS, in liters

    Tower  Relays for  Burn/day  Reserve  Start  Delivered  End  Low if left
    Abaji           1        50      100    190        661  151  Fri 8 Jan
    Kwali           0        50      100    190         61    0  Fri 8 Jan

    AT RISK through Thu 21 Jan

    Kwali may be at or below its reserve: Sun 10 Jan to Thu 21 Jan.
      It may run dry: Tue 12 Jan to Thu 21 Jan.
      The depot's fuel runs out.

    """
  restocks = "--restock 2027-01-19:100"
  sheets = Sheets {
    towers: "Abaji,1000,100,190,,2.5,20,Kwali\nKwali,1000,100,190,,2.5,20,\n",
    roads: "depot,Abaji,60\nAbaji,Kwali,20\nKwali,depot,50\ndepot,Kwali,80\nKwali,Abaji,40\n",
  }

  with_sheets(sheets, () => {
    expect run("--tanker 1000 --start 2027-01-07 --stock 622 {restocks}")
      == CommandResult { exit_code: 1, stdout }
  })
}

test "a restock that's malformed or too early is refused" with scenarios {
  restock = each(
    "2027-01-06:1000",
    "2027-01-14",
    "2027-01-14:",
    ":1000",
    "2027-02-30:1000",
    "2027-01-14:0",
    "2027-01-14:-5",
    "2027-01-14:1.5",
    "2027-01-14:1,000",
    "2027-01-14:5:5",
    "2027-01-14:1000000001",
    "2027-06-14:0",
  )
  with_sheets(low_tower, () => {
    expect_refused(
      "--tanker 1000 --start 2027-01-07 --stock 311 --restock {restock}",
      naming: "--restock",
    )
  })
}

test "a restock without a stock is refused" with scenarios {
  date = each("2027-01-14", "2027-06-14")
  with_sheets(low_tower, () => {
    expect_refused("--tanker 1000 --start 2027-01-07 --restock {date}:1000", naming: "--stock")
  })
}
