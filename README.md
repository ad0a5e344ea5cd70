# Tower Diesel Runs

`diesel-runs` plans two weeks of tanker runs to the generators of cell towers. It projects each tank,
schedules a delivery before the tank reaches its reserve, and tops up nearby towers with spare fuel.
It prints the runs with liters for each stop, each tank's outlook, and the towers still at risk.

## Running it

    stet build -o tmp/diesel-runs
    tmp/diesel-runs example/towers.csv example/roads.csv --tanker 3000 --start 2027-01-07

The plan begins:

    RUNS from Thu 7 Jan 2027 to Wed 20 Jan

    Run  Day         Time   Place       Liters
      1  Fri 8 Jan   07:00  depot        3,000  loaded
                     08:30  Gwagwalada     500  476 needed + 24 top-up
                     09:20  Kwali          393  needed

Add `--stock 2000` to see a shortage, in which the relays are protected and four other towers aren't.

| Option | Meaning | Default |
|-|-|-|
| `--tanker LITERS` | what the tanker holds | required |
| `--stock LITERS` | what the depot has for the two weeks | no limit |
| `--start YYYY-MM-DD` | the first day | today in Nigeria |
| `--ready HH:MM` | the earliest that loading can begin on the first day | see below |
| `--daylight HH:MM-HH:MM` | when the tanker may work, including loading | 07:00-18:00 |
| `--load-minutes N` | the time to load before each run | 30 |
| `--stop-minutes N` | the time at each tower | 30 |
| `--nearby-minutes N` | the most driving that a top-up may add | 30 |

With neither `--start` nor `--ready`, the tanker is ready at the present time in Nigeria. With `--start`
alone, the first day has all of its daylight, even if it's today.

If the tanker is ready after daylight has begun, the first line says so, as in `RUNS from Thu 7 Jan
2027 at 15:00 to Wed 20 Jan`. The first day then has only the runs that fit in what's left of it, which
may be none. The plan covers the same days, and the tanks still burn for the whole of the first.

The exit code is 0 if every tower is safe, 1 if any is at risk, 2 for a mistake in the input, and 3 if
the plan couldn't be written.

## The two sheets

Both are CSV, as a spreadsheet saves it. Every column below has to be there, once and in any
order. Others are ignored, whatever their headings.

| Towers | Meaning |
|-|-|
| `name` | the tower's name |
| `capacity`, `reserve` | in whole liters |
| `reading` | the liters in the tank at the start of the day `read_on` |
| `read_on` | YYYY-MM-DD, or blank for the plan's first day |
| `burn_per_hour` | liters an hour while the generator runs |
| `outage_hours` | the hours a day that the grid is expected to be down |
| `relays_for` | the towers that send their traffic through this one, with `;` between them, or blank |

Roads have `from`, `to` and `minutes`. An end is a tower, `depot`, or a junction with a name of your
own. A road takes as long in both directions, unless the way back has its own row.

## Reading the plan

- An outage may come before the tanker does, so each delivery is made by the day before it's needed.
  For the same reason, tanks are kept safe through the day after the two weeks.
- In the table of tanks, "Relays for" counts all the towers behind one, "End" is its level after the
  two weeks, and "Low if left" is the day that it would reach its reserve with no delivery.
- A stop may fill a tank to the brim, so the printed liters may not fit if there were fewer outage
  hours than expected, or if a reading was taken after that day's outage. The driver then stops at a
  full tank and brings the rest back.
- Outage hours are estimates, so plan again whenever you have new readings.

## What's proved, checked and tested

All of this takes the readings, burn rates, outage hours and road times as true.

**Checked on every run.** The program stops and prints no plan unless all of these hold, and it's
proved that no plan gets past the check. That the planner always passes it is only tested.
- Liters loaded equal liters delivered plus liters returned. No load is more than the tanker holds or
  the depot has.
- Each day's deliveries fit in the tank.
- Each run's start and end are within daylight, no run starts before the tanker is ready, and no two
  runs overlap.
- A relay outranks every tower behind it, and no tower at risk is passed over. That is, even with every
  top-up and every stop at a lower rank given up, one more stop or run couldn't bring it more fuel
  before a day when it's at risk. This leaves out the stops that NOTES.md says aren't made, for a
  tank that's nearly full or very small. It doesn't try moving the stops of an equal or higher rank.

**Proved,** of every plan that passes the check:
- Each arrival and each return allows exactly for the loading, the stops and the drives before it, so
  every stop is made in daylight too. Finding the drive times from the roads is only tested.
- No stop spills, at whatever hours the grid fails and however many stops a tower has in a day.
- On a day that isn't in the list of risks, a tank stays above its reserve. On a day that is, some
  timing of the outages takes it to its reserve. The list has no other towers and none twice, and it's
  the one that the report is given.
- Topping up adds no run, and leaves every needed stop in its run, in its order and with its liters.
- Say that a tower can be reached, can hold over two days' fuel above its reserve, and is at risk
  tomorrow. Then these two hold, and the rest of the check on passing over is only tested.
  - If a run brings it needed fuel today and leaves room in its tank, that run has no top-up, and
    nothing for the towers behind it.
  - Say too that it has room for half a day's fuel, that its round trip fits in the daylight that's
    left today once the tanker is ready, and that today the tanker is idle, or only serves the towers
    behind it and top-ups. Then the plan has no top-up, no fuel for those towers, and no needed fuel
    for this one on a later day.

**Only tested,** on examples and on random districts:
- With enough fuel and time, and a whole first day, no tank is low or dry on more days than if it were
  filled daily. One that can hold over three days' fuel above its reserve isn't at risk after the
  first day.
- A relay is at risk no sooner, and on no more days, than if no lower tower needed anything. But one
  that would run dry even then can, rarely, have other bad days and a few more of them.
- When only fuel is short, or only time, that's the reason given for a risk. Time is also named if a
  late start leaves a tank low or dry on the second day.
- The order of stops within a day, and which towers get top-ups.
- The quickest drives and which towers are behind which, each against a plain search.
- Reading the sheets, the options and the clock, projecting an old reading, the days that a tank may be
  dry, the other reasons for a risk, the printing and the exit codes.

The planner looks for short routes, and may miss the shortest. When even one day is nearly full, it may
leave a tower at risk that a perfect plan would save. A thousand towers take about a second.
