# Tower Diesel Runs

`diesel-runs` plans two weeks of tanker runs to the generators of cell towers. It projects each tank,
schedules a delivery before the tank reaches its reserve, and tops up nearby towers with spare fuel.
It prints the runs with liters for each stop, each tank's outlook, and the towers still at risk.

## Running it

    stet build -o tmp/diesel-runs
    tmp/diesel-runs example/towers.csv example/roads.csv --tanker 3000 --start 2027-01-07

The plan begins:

    RUNS from Thu 7 Jan 2027 to Wed 20 Jan

    Run  Day         Time   Place       Liters
      1  Fri 8 Jan   07:00  depot        3,000  loaded
                     08:30  Gwagwalada     500  476 needed + 24 top-up
                     09:20  Kwali          393  needed

Add `--stock 2000` to see a shortage, in which the relays are protected and four other towers aren't.

| Option | Meaning | Default |
|-|-|-|
| `--tanker LITERS` | what the tanker holds | required |
| `--stock LITERS` | what the depot has for the two weeks | no limit |
| `--start YYYY-MM-DD` | the first day | today in Nigeria |
| `--daylight HH:MM-HH:MM` | when the tanker may work, including loading | 07:00-18:00 |
| `--load-minutes N` | the time to load before each run | 30 |
| `--stop-minutes N` | the time at each tower | 30 |
| `--nearby-minutes N` | the most driving that a top-up may add | 30 |

The exit code is 0 if every tower is safe, 1 if any is at risk, 2 for a mistake in the input, and 3 if
the plan couldn't be written.

## The two sheets

Both are CSV, as a spreadsheet saves it. Every column below has to be there, in any order, and others
are ignored.

| Towers | Meaning |
|-|-|
| `name` | the tower's name |
| `capacity`, `reserve` | in whole liters |
| `reading` | the liters in the tank at the start of the day `read_on` |
| `read_on` | YYYY-MM-DD, or blank for the plan's first day |
| `burn_per_hour` | liters an hour while the generator runs |
| `outage_hours` | the hours a day that the grid is expected to be down |
| `relays_for` | the towers that send their traffic through this one, with `;` between them, or blank |

Roads have `from`, `to` and `minutes`. An end is a tower, `depot`, or a junction with a name of your
own. A road takes as long in both directions, unless the way back has its own row.

## Reading the plan

- An outage may come before the tanker does, so each delivery is made by the day before it's needed.
  For the same reason, tanks are kept safe through the day after the two weeks.
- In the table of tanks, "Relays for" counts all the towers behind one, "End" is its level after the
  two weeks, and "Low if left" is the day that it would reach its reserve with no delivery.
- Outage hours are estimates, so plan again whenever you have new readings.

## What's proved, checked and tested

All of this takes the readings, burn rates, outage hours and road times as true.

**Proved.** At whatever hours the grid fails, deliveries that pass the check below never spill, and a
tank stays above its reserve on each day that isn't counted as at risk. That proof treats a day's
deliveries to one tower as a single one. Every day that's counted as at risk is in the list of risks
that the report is given.

**Checked on every run.** The program stops and prints no plan unless all of these hold, and it's
proved that no plan gets past the check:
- Liters loaded equal liters delivered plus liters returned. No load is more than the tanker holds or
  the depot has.
- Each day's deliveries fit in the tank.
- Each run's start and end are within daylight, and no two runs overlap.

**Only tested,** on examples and on random districts:
- A relay is protected before the towers behind it, and top-ups take nothing that a tower needs.
- With enough fuel and time, and a tank that holds over three days' fuel above its reserve, no tower
  is at risk after the first day.
- The times of a run follow from the roads, and several deliveries to one tower in a day are safe.
- Reading the sheets, projecting an old reading, the reasons for a risk, and the printing.

The planner looks for short routes, and may miss the shortest. When the tanker's days are nearly full,
it may leave a tower at risk that a perfect plan would save. A thousand towers take about a second.
