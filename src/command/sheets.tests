// Mistakes in the sheets, and the places that are taken as junctions.
import server/scenarios { CommandResult, run_command }
import ../main {
  Sheets, in_time_for_kuje, low_tower, refusal, run, two_towers, usual_headings, with_sheets,
}

test "a mistake in a sheet is reported with its file and line" with scenarios {
  bad_road = Sheets { ..two_towers, roads: two_towers.roads + "Kuje,Kwale,5\n" }
  with_sheets(bad_road, () => {
    expect run("--tanker 2000")
      == refusal("roads.csv, line 4: Kwale isn't a tower, the depot or a junction of two roads")
  })

  with_sheets(Sheets { ..bad_road, towers: bad_road.towers.replace("420", "1420") }, () => {
    expect run("--tanker 2000")
      == refusal("towers.csv, line 3: the reading is more than the capacity")
    expect run_command("lost.csv roads.csv --tanker 1")
      == refusal("lost.csv: no such file or folder")
  })
}

test "two ignored columns can have the same heading" with scenarios {
  sheets = Sheets {
    tower_headings: "{usual_headings},Remarks,Remarks",
    towers: "Kuje,1000,100,190,,5,10,,gate locked,new filter\n",
    road_headings: "note,from,to,minutes,Note",
    roads: "tarred,depot,Kuje,60,checkpoint\n",
  }

  with_sheets(sheets, () => {
    expect run("--tanker 1000 --start 2027-01-07")
      == in_time_for_kuje("", "07:00", "08:30", "10:00")
  })
}

test "two columns that are read can't have the same heading" with scenarios {
  sheets = Sheets {
    ..low_tower,
    tower_headings: "{usual_headings},{each("reading", "Reading")}",
    towers: "Kuje,1000,100,190,,5,10,,700\n",
  }

  with_sheets(sheets, () => {
    expect run("--tanker 1000 --start 2027-01-07")
      == refusal("towers.csv, line 1: two columns have the same name")
  })
}

test "a ring of relays is refused" with scenarios {
  sheets = Sheets {
    towers: "Kuje,1000,100,190,,5,10,Kwali\nKwali,1000,100,420,,5,10,Kuje\n",
    roads: "depot,Kuje,60\nKuje,Kwali,15\n",
  }

  with_sheets(sheets, () => {
    expect run("--tanker 1000 --start 2027-01-07")
      == refusal("towers.csv, line 2: the relays form a ring: Kuje, Kwali")
  })
}

test "a reading with last year's date is refused" with scenarios {
  sheets = Sheets {
    towers: "Kuje,1000,100,950,2026-01-06,5,10,Abaji\nAbaji,1000,100,300,,5,10,\n",
    roads: "depot,Kuje,60\nKuje,Abaji,30\n",
  }

  with_sheets(sheets, () => {
    expect run("--tanker 2000 --start 2027-01-07 --stock 800") == refusal(
      "towers.csv, line 2: read_on is more than 90 days before the plan's start, 2027-01-07"
    )
  })
}

test "a reading can be 90 days old, and no more" with scenarios {
  sheets = Sheets { towers: "Kuje,1000,100,900,2026-10-09,2,2,\n", roads: "depot,Kuje,60\n" }
  with_sheets(sheets, () => {
    result = run("--tanker 1000 --start 2027-01-07")
    expect result.exit_code == 0
    expect result.stdout.contains(
      "Kuje            0         4      100    540          0  484  -\n"
    )
    expect run("--tanker 1000 --start 2027-01-08").exit_code == 2
  })
}

test "a reading of 91 days is refused, even if the tank would have lasted" with scenarios {
  sheets = Sheets { towers: "Kuje,1000,100,900,2026-10-08,0.4,10,\n", roads: "depot,Kuje,60\n" }
  with_sheets(sheets, () => {
    expect run("--tanker 1000 --start 2027-01-07") == refusal(
      "towers.csv, line 2: read_on is more than 90 days before the plan's start, 2027-01-07"
    )
  })
}

test "a tower whose row is lost to ditto marks is named as a junction" with scenarios {
  stdout = """
    RUNS from Thu 7 Jan 2027 to Wed 20 Jan

    None.

    Loaded 0 L = delivered 0 L + returned 0 L.

    TANKS, in liters

    Tower  Relays for  Burn/day  Reserve  Start  Delivered  End  Low if left
    Kuje            0        50      100    900          0  200  -

    AT RISK through Thu 21 Jan

    None.

    Taken as junctions, with no tank: Abaji.

    """
  sheets = Sheets {
    tower_headings: "{usual_headings},remarks",
    towers: "Kuje,1000,100,900,,5,10,,\"\nAbaji,1000,100,190,,5,10,,\"\n",
    roads: "depot,Kuje,60\nKuje,Abaji,30\nAbaji,depot,20\n",
  }

  with_sheets(sheets, () => {
    expect run("--tanker 2000 --start 2027-01-07") == CommandResult { stdout }
  })
}

test "each junction is named once, as the roads first have it" with scenarios {
  stdout = in_time_for_kuje("", "07:00", "08:30", "10:00").stdout
    + "\nTaken as junctions, with no tank: Zuba, Giri junction.\n"
  sheets = Sheets {
    ..low_tower,
    roads: "Zuba,Giri junction,20\nGIRI JUNCTION,kuje,25\nDepot,zuba,15\n",
  }

  with_sheets(sheets, () => {
    expect run("--tanker 1000 --start 2027-01-07") == CommandResult { stdout }
  })
}

type Village = abaji | bwari | dobi | giri | zuba

// `has_tank` says which villages' rows reached the sheet of towers. The roads form a ring through
// the depot and Kuje, so that any village can be a junction.
test "every place on the roads is the depot, a tank or a printed junction" (
  visited: List<(Village, Bool)>,
  has_tank: [Bool; 5],
) with scenarios {
  var ring = List<Text>(), junctions = List<Text>(), tower_rows = "Kuje,1000,100,140,,5,10,\n"
  for (village, is_loud) in visited {
    if ring.any(name => name.lower_ascii() == village.name) { continue }
    name = if is_loud { village.name.upper_ascii() } else { Text(village.name) }
    ring.push(name)
    if has_tank[Int(village)] {
      tower_rows += "{village.name},1000,100,900,,5,10,\n"
    } else {
      junctions.push(name)
    }
  }

  var road_rows = "", from = "depot"
  for to in ring + ["Kuje"] {
    road_rows += "{from},{to},10\n"
    from = to.lower_ascii()
  }

  sheets = Sheets { towers: tower_rows, roads: road_rows + "Kuje,depot,15\n" }
  with_sheets(sheets, () => {
    result = run("--tanker 1000 --start 2027-01-07")
    tanks = (result.stdout.cut_text("TANKS").1 else "").cut_text("AT RISK").0
    expect ring.all(name => junctions.has(name) != tanks.contains("\n{name.lower_ascii()} "))

    // Kuje is low already, and its entry comes last but for the junctions.
    var ending = "before the first run can arrive.\n"
    if not junctions.is_empty() {
      ending += "\nTaken as junctions, with no tank: {junctions.join(", ")}.\n"
    }

    expect result.exit_code == 1 and result.stdout.ends_with(ending)
  })
}
