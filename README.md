# Tower Diesel Runs

`diesel-runs` plans two weeks of tanker runs to the generators of cell towers. It projects each tank,
schedules a delivery before the tank reaches its reserve, and tops up nearby towers with spare fuel.
It prints the runs with liters for each stop, each tank's outlook, and the towers still at risk.

## Running it

    stet build -o tmp/diesel-runs
    tmp/diesel-runs example/towers.csv example/roads.csv --tanker 3000 --start 2027-01-07

The plan begins:

    RUNS from Thu 7 Jan 2027 to Wed 20 Jan

    Run  Day         Time   Place       Liters
      1  Fri 8 Jan   07:00  depot        3,000  loaded
                     08:30  Gwagwalada     500  476 needed + 24 top-up
                     09:20  Kwali          393  needed

| Option | Meaning | Default |
|-|-|-|
| `--tanker LITERS` | what the tanker holds | required |
| `--stock LITERS` | what the depot starts with | no limit |
| `--restock YYYY-MM-DD:LITERS` | more fuel, from the start of that day | none |
| `--start YYYY-MM-DD` | the first day | today in Nigeria |
| `--ready HH:MM` | the earliest that loading can begin on the first day | see below |
| `--daylight HH:MM-HH:MM` | when the tanker may work, including loading | 07:00-18:00 |
| `--break HH:MM-HH:MM` | the driver's break, the same on every day | none |
| `--load-minutes N` | the time to load before each run | 30 |
| `--stop-minutes N` | the time at each tower | 30 |
| `--nearby-minutes N` | the most driving that a top-up may add | 30 |

With neither `--start` nor `--ready`, the tanker is ready at the present time in Nigeria. With `--start`
alone, the first day has all of its daylight, even if it's today.

If the tanker is ready after daylight has begun, the first line says so, as in `RUNS from Thu 7 Jan
2027 at 15:00 to Wed 20 Jan`. The first day then has only the runs that fit in what's left of it, which
may be none. The plan covers the same days, and the tanks still burn for the whole of the first.

With `--break 13:00-14:00`, the second line is `The driver's break is 13:00-14:00 each day.` Loading,
driving or a stop that's under way pauses at 13:00 and goes on at 14:00, and the printed times allow
for that. An arrival or a return at 13:00 exactly keeps its time, and a run that would start from 13:00
to 13:59 starts at 14:00. Runs still have to end in daylight, so a day has less time for them. The
option can only be given once. Times are on the 24-hour clock, and a break that has no minute within
the daylight hours is refused.

The exit code is 0 if every tower is safe, 1 if any is at risk, 2 for a mistake in the input, and 3 if
the plan couldn't be written.

## Restocks, and what to order

Add `--stock 2000` to the example to see a shortage. The relays are protected, four other towers
aren't, and the plan says what to order:

    Loaded 2,000 L = delivered 2,000 L + returned 0 L.
    The depot has 0 L left of 2,000 L.
    Order 1,115 L more, to be at the depot by the start of Sun 17 Jan.
    Plan again now with that as a --restock, since it may change the runs from the first day.

The printed runs don't count on the order, and leave three towers at risk before it comes. So **plan
again at once,** here with `--stock 2000 --restock 2027-01-17:1115`. Now the relays
Gwagwalada and Kwali leave some of the early fuel to the others, and no tower is at risk:

    Run  Day         Time   Place       Liters
      1  Fri 8 Jan   07:00  depot        2,000  loaded
                     08:30  Gwagwalada     207  needed
                     09:20  Kwali          347  needed
                     10:10  Yangoji        255  needed
                     11:15  Abaji          507  needed
                     12:55  Rubochi        511  needed
                     15:15  Kuje           173  needed
                     16:30  depot            0  returned

      2  Sun 17 Jan  07:00  depot        1,115  loaded
                     09:00  Dobi           139  needed
                     10:00  Gwagwalada     269  needed
                     11:10  Yangoji        192  needed
                     12:15  Abaji          229  needed
                     13:55  Rubochi        240  needed
                     17:00  depot           46  returned

      3  Wed 20 Jan  07:00  depot           46  loaded
                     08:50  Kwali           46  needed
                     10:40  depot            0  returned

    Loaded 3,161 L = delivered 3,115 L + returned 46 L.
    The depot gets 1,115 L on Sun 17 Jan.
    The depot has 0 L left of 3,115 L.

- `--restock` needs `--stock`, and may be given many times, in any order. Each is whole liters, from 1
  to a billion, and those of one day add up. One before the first day is refused, and one after the
  last is left out.
- A plan is *short* if it has a tower at risk on a day when the plan without `--stock` keeps it safe.
  Only a short plan has an order. With the order as one more restock the plan isn't short, and with a
  liter less or a day later it still is.
- That holds for the same sheets and options. If you leave out `--start`, give `--ready`, or the
  clock moves on between the two plans.

## The two sheets

Both are CSV, as a spreadsheet saves it. Every column below has to be there, once and in any
order. Others are ignored, whatever their headings.

| Towers | Meaning |
|-|-|
| `name` | the tower's name |
| `capacity`, `reserve` | in whole liters |
| `reading` | the liters in the tank at the start of the day `read_on` |
| `read_on` | YYYY-MM-DD, at most 90 days before the plan's first day, or blank for that day |
| `burn_per_hour` | liters an hour while the generator runs |
| `outage_hours` | the hours a day that the grid is expected to be down |
| `relays_for` | the towers that send their traffic through this one, with `;` between them, or blank |

Roads have `from`, `to` and `minutes`. An end is a tower, `depot`, or a junction with a name of your
own. A road takes as long in both directions, unless the way back has its own row.

If the roads have junctions, the plan ends by naming them, as in `Taken as junctions, with no tank:
Zuba, Giri junction.` **Look there for a missing tower,** since one whose row is lost is taken as a
junction, and gets no fuel. Ditto marks (`"`) that are typed into the CSV can lose a row in that way.
A lost tower that has no roads can't be noticed.

## Reading the plan

- An outage may come before the tanker does, so each delivery is made by the day before it's needed.
  For the same reason, tanks are kept safe through the day after the two weeks.
- In the table of tanks, "Relays for" counts all the towers behind one, "End" is its level after the
  two weeks, and "Low if left" is the day that it would reach its reserve with no delivery.
- A stop may fill a tank to the brim, so the printed liters may not fit if there were fewer outage
  hours than expected, or if a reading was taken after that day's outage. The driver then stops at a
  full tank and brings the rest back.
- Outage hours are estimates, so plan again whenever you have new readings.

## What's proved, checked and tested

All of this takes the readings, burn rates, outage hours and road times as true. It's about the plan
that's worked out, since reading the input and printing the plan are only tested.

**Checked each time you plan.** The program stops and prints no plan unless all of these hold. That the
planner always passes is only tested. The first four checks are proved to catch any breach.
- Liters loaded equal liters delivered plus liters returned. No load is more than the tanker holds or
  the depot has at that moment, so no liter is loaded before it has come.
- Each day's deliveries fit in the tank.
- Each run's start and end are within daylight, no run starts before the tanker is ready, and no two
  runs overlap.
- With the order as one more restock the plan isn't short, and with a liter less or a day later it is.
  That doesn't make it the smallest or the latest order that would do.
- No tower at risk is passed over for a top-up or a lower tower, which is one with fewer towers behind
  it. That is, even with all of those stops given up, one more stop or run couldn't bring it more fuel
  before a day when it's at risk. This check doesn't try moving or splitting other towers' deliveries,
  and it leaves out the stops that NOTES.md says aren't made, for a tank that's nearly full or very
  small. It's proved to catch the two cases under "Proved about relays", and is otherwise only tested.

**Proved,** of every plan that passes the checks:
- Each arrival and each return allows exactly for the loading, the stops and the drives before it, so
  every stop is made in daylight too. Finding the drive times from the roads is only tested.
- No minute of the break is counted as loading, driving or time at a tower, and no run starts in it.
  An arrival or a return may fall on the minute that the break begins, but not later in it.
- No stop spills, whenever in the day the expected outage hours come, and however many stops a tower
  has that day.
- Through the day after the two weeks, a tank stays above its reserve on each day that it isn't listed
  as at risk. On a day that's listed, some timing of the outages takes it to its reserve. No tower is
  listed without such a day, or twice.
- With `--stock`, there's an order exactly when the plan is short. The program judges that, and checks
  the order, by making trial plans. That those match what you'd get by leaving out `--stock`, or by
  adding the `--restock`, is only tested.
- Adding the top-ups makes no new run, and leaves every needed stop in its run, in its order and with
  its liters. It can make a needed stop later in the day.

**Proved about relays.** Take a relay that's at risk tomorrow, has a road to it, and can hold over two
days' fuel above its reserve. Its *room* is what's sure to fit on top of all of today's deliveries.
- If it has room for a liter, a run that brings it needed fuel today carries no top-up, and nothing for
  the towers behind it.
- Suppose that it has room for half a day's fuel, and that the tanker could go there today: the round
  trip fits in today's working hours, and today's only stops, if any, are top-ups or at towers behind
  it. Then the fuel that it lacks isn't given to those, or held back. Up to the next restock, the plan
  has no top-up, no fuel for the towers behind it, and no needed fuel for the relay on a later day.

**Only tested,** on examples and on random districts:
- With enough fuel, time to serve every tower on every day, and a whole first day, no tank is low or
  dry on more days than if it were filled daily. One that can hold over three days' fuel above its
  reserve isn't at risk after the first day.
- A relay is at risk no sooner, and on no more days, than if no lower tower needed anything. But one
  that would run dry even then can, rarely, have other bad days and a few more of them. And if stops
  are brought forward for relays of several ranks, lower towers can, rarely, lead the planner to miss
  a move that would have saved a relay a day.
- With no limit on the stock, no tower is left at risk on a day that one more stop would save, once
  another tower's stop is brought forward at no cost. "What the planner can miss" has the exceptions.
- Bringing a stop forward for a tower costs no safe day to a relay ahead of it, or to any other with
  as many towers behind it. It's never done in a plan that has no tower at risk without it.
- No tower is left at risk while another has early fuel that a restock could bring it in time, if the
  tanker has time for both stops. With time and room to spare, a delivery is only split for lack of
  fuel, and its later part comes on the last day that's in time.
- When only fuel is short, or only time, that's the reason given for a risk. Time is also named if a
  late start leaves a tank low or dry on the second day.
- A run that waits for the break starts as soon as it ends. A plan with a break has the same stops and
  risks as one whose days are that much shorter.
- The order of stops within a day, and which towers get top-ups.
- Every place that the roads name is the depot, is in the table of tanks, or is printed as a junction.
- The quickest drives and which towers are behind which, each against a plain search.
- Reading the sheets, the options and the clock, projecting an old reading, the days that a tank may be
  dry, the other reasons for a risk, the printing and the exit codes.

A thousand towers take about a second, and longer if their relays form very long chains. Finding an
order takes dozens of plans, so a short plan of 300 towers takes a few seconds, and can take much
longer if many relays are at risk.

## What the planner can miss

It looks for short routes, and may miss the shortest. If a tower is at risk, it tries bringing each
other stop forward onto an earlier run, with as many of its liters as fit there. It makes the move if
that saves the tower a low or a dry day and costs no tower one. For a relay, lower towers may have to
give way as well.

It can still leave a tower at risk for "no time" that a perfect plan would save, **even if no day is
nearly full,** and the order of the rows can decide that. It doesn't search every plan, so it can miss
one that takes more than that one move, such as:
- bringing two or more stops forward, if none of them saves a day alone;
- moving another stop to make time for the liters that didn't fit on the earlier run;
- making a stop later, swapping two, or changing the order of a run's other stops;
- bringing some of a stop's liters forward, and still stopping there on its old day;
- time that a tower at risk with more towers behind it could use, if only for a few liters;
- giving up another of the tower's own safe days, or cutting the later deliveries of a tank that holds
  no more than two days' fuel above its reserve.
