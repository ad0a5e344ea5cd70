# Tower Diesel Runs

Many cell towers run on diesel whenever the grid fails. `diesel-runs` is a command for the field
engineer who has to keep them fueled. You give it your tank readings and road times, and it plans two
weeks of runs for one tanker, aiming to reach each tank before it's down to its reserve. Spare fuel
tops up the towers nearby. It prints the runs with the liters for each stop, the outlook for each tank,
and the towers that are still at risk.

A *relay* is a tower that carries the traffic of others, which are *behind* it. When fuel or time is
short, the towers with the most others behind them come first. That number is a tower's *rank*, and a
*lower* tower is one with fewer behind it.

## Making a plan

Run these two commands in this folder, to build the program and plan for the example district. The
example's readings are from January 2027, so it needs that start.

    stet build -o tmp/diesel-runs
    tmp/diesel-runs example/towers.csv example/roads.csv --tanker 3000 --start 2027-01-07

The plan begins:

    RUNS from Thu 7 Jan 2027 to Wed 20 Jan

    Run  Day         Time   Place       Liters
      1  Fri 8 Jan   07:00  depot        3,000  loaded
                     08:30  Gwagwalada     500  476 needed + 24 top-up
                     09:20  Kwali          393  needed

For your own district, give your two sheets and the liters that your tanker holds. Leave out `--start`
to plan from now.

## The two sheets

Make them in a spreadsheet, and **save each as "CSV UTF-8".** Every column below has to be there, once
and in any order. Other columns are ignored, whatever their headings.

The first sheet has a row for each tower:

    name,capacity,reserve,reading,read_on,burn_per_hour,outage_hours,relays_for
    Kuje,1500,200,640,2027-01-07,3.4,12,Rubochi
    Rubochi,1000,150,420,2027-01-05,2.5,24,

| Column | Meaning |
|-|-|
| `name` | the tower's name |
| `capacity` | the whole liters that the tank holds |
| `reserve` | the whole liters that the tank should stay above |
| `reading` | the liters in the tank at the start of the day `read_on` |
| `read_on` | YYYY-MM-DD, at most 90 days before the plan's first day, or blank for that day |
| `burn_per_hour` | liters an hour while the generator runs |
| `outage_hours` | the hours a day that the grid is expected to be down |
| `relays_for` | the towers that send their traffic through this one, with `;` between them, or blank |

The second has a row for each road:

    from,to,minutes
    depot,Kuje,45
    Kuje,Rubochi,110

Each end is a tower, `depot`, or a junction with a name of your own. A road takes as long in both
directions, unless the way back has its own row.

If the roads have junctions, the plan ends by naming them, as in `Taken as junctions, with no tank:
Giri junction.` **Look there for a missing tower,** since one whose row is lost is taken as a junction,
and gets no fuel. Ditto marks (`"`) that are typed into the CSV can lose a row in that way. A lost
tower that has no roads can't be noticed.

## Reading the plan

- A tower is *at risk*, or *low*, on a day when its tank may reach its reserve.
- A stop's *needed* liters go toward keeping the tank safe in this plan, and a *top-up* is extra.
- An outage may come before the tanker does, so a delivery only protects the days after it. For the
  same reason, tanks are kept safe through the day after the two weeks.
- In the table of tanks, "Relays for" counts all the towers behind one, "End" is its level after the
  two weeks, and "Low if left" is the day that it would reach its reserve with no delivery.
- A stop may fill a tank to the brim, so the printed liters may not fit if there were fewer outage
  hours than expected, or if a reading was taken after that day's outage. The driver then stops at a
  full tank and brings the rest back.
- Outage hours are estimates, so plan again whenever you have new readings.

## Options

| Option | Meaning | Default |
|-|-|-|
| `--tanker LITERS` | what the tanker holds | required |
| `--stock LITERS` | what the depot starts with | no limit |
| `--restock YYYY-MM-DD:LITERS` | more fuel, from the start of that day | none |
| `--start YYYY-MM-DD` | the first day | today in Nigeria |
| `--ready HH:MM` | the earliest that loading can begin on the first day | see below |
| `--daylight HH:MM-HH:MM` | when the tanker may work, including loading | 07:00-18:00 |
| `--break HH:MM-HH:MM` | the driver's break, the same on every day | none |
| `--load-minutes N` | the time to load before each run | 30 |
| `--stop-minutes N` | the time at each tower | 30 |
| `--nearby-minutes N` | the most driving that a top-up may add | 30 |

With neither `--start` nor `--ready`, the tanker is ready at the present time in Nigeria. With `--start`
alone, the first day has all of its daylight, even if it's today.

If the tanker is ready after daylight has begun, the first line says so, as in `RUNS from Thu 7 Jan
2027 at 15:00 to Wed 20 Jan`. The first day then has only the runs that fit in what's left of it, which
may be none. The plan covers the same days, and the tanks still burn for the whole of the first.

With `--break 13:00-14:00`, the second line is `The driver's break is 13:00-14:00 each day.` Loading,
driving or a stop that's under way pauses at 13:00 and goes on at 14:00, and the printed times allow
for that. An arrival or a return at 13:00 exactly keeps its time, and a run that would start from 13:00
to 13:59 starts at 14:00. Runs still have to end in daylight, so a break can change the runs, the
risks and the order as well as the times. Times are on the 24-hour clock, and a break that has no
minute within the daylight hours is refused.

A second `--break` is refused, and restocks add up. Any other option that's given twice has its last
value.

The exit code is 0 if every tower is safe, 1 if any is at risk, 2 for a mistake in the input, and 3 if
the plan couldn't be written.

## Restocks, and what to order

Add `--stock 2000` to the example to see a shortage. The relays are protected, four other towers
aren't, and the plan says what to order:

    Loaded 2,000 L = delivered 2,000 L + returned 0 L.
    The depot has 0 L left of 2,000 L.
    Order 1,115 L more, to be at the depot by the start of Sun 17 Jan.
    Plan again now with that as a --restock, since it may change the runs from the first day.

The printed runs don't count on the order, and leave three towers at risk before it comes. So **plan
again at once,** here with `--stock 2000 --restock 2027-01-17:1115`. Now the relays
Gwagwalada and Kwali leave some of the early fuel to the others, and no tower is at risk:

    Run  Day         Time   Place       Liters
      1  Fri 8 Jan   07:00  depot        2,000  loaded
                     08:30  Gwagwalada     207  needed
                     09:20  Kwali          347  needed
                     10:10  Yangoji        255  needed
                     11:15  Abaji          507  needed
                     12:55  Rubochi        511  needed
                     15:15  Kuje           173  needed
                     16:30  depot            0  returned

      2  Sun 17 Jan  07:00  depot        1,115  loaded
                     09:00  Dobi           139  needed
                     10:00  Gwagwalada     269  needed
                     11:10  Yangoji        192  needed
                     12:15  Abaji          229  needed
                     13:55  Rubochi        240  needed
                     17:00  depot           46  returned

      3  Wed 20 Jan  07:00  depot           46  loaded
                     08:50  Kwali           46  needed
                     10:40  depot            0  returned

    Loaded 3,161 L = delivered 3,115 L + returned 46 L.
    The depot gets 1,115 L on Sun 17 Jan.
    The depot has 0 L left of 3,115 L.

- `--restock` needs `--stock`, and may be given many times, in any order. Each is whole liters, from 1
  to a billion, and those of one day add up. One before the first day is refused, and one after the
  last is left out.
- A plan is *short* if it has a tower at risk on a day when the plan without `--stock` keeps it safe.
  Only a short plan has an order. With the order as one more restock the plan isn't short, and with a
  liter less or a day later it still is.
- That holds for the same sheets and options. If you leave out `--start`, give `--ready`, or the
  clock moves on between the two plans.

## What is proved, and what is only tested

When a rule is *proved*, the compiler has shown that it holds for every input. When it's *only tested*,
it held on the examples and the random districts that were tried. Both take your readings, burn rates,
outage hours and road times as true. The proofs are about the plan that the program works out, since
reading your input and printing the plan are only tested.

### Checked each time you plan

The program checks its own plan against five rules. If one is broken, it stops and prints no plan.
That this never happens is only tested.

1. **The liters add up.** Liters loaded equal liters delivered plus liters returned. No load is more
   than the tanker holds, or than the depot has at that moment.
2. **Each day's deliveries fit in the tank.**
3. **Runs start and end in daylight.** None starts before the tanker is ready, and no two overlap.
4. **An order is just enough.** With it the plan isn't short, and with a liter less or a day later it
   is. That doesn't make it the smallest or the latest order that would do.
5. **No tower at risk is passed over** for a top-up or a lower tower. Even if all of those stops were
   given up, one more stop or run couldn't bring it more fuel before a day when it's at risk. This
   check doesn't try moving or splitting other towers' deliveries. It also leaves out the stops that
   NOTES.md says aren't made, at a tank that's nearly full or very small.

The first four checks are proved to catch any breach. The fifth is proved to catch the two cases under
"Proved about relays", and is otherwise only tested.

### Proved of every plan that passes those checks

- **No stop spills,** whenever in the day the expected outage comes, and however many stops the tower
  has that day.
- **No risk is left out.** A tank stays above its reserve on each day that it isn't listed as at risk,
  through the day after the two weeks.
- **There are no false alarms.** On a day that's listed, some timing of the outages does take the tank
  to its reserve. No tower is listed without such a day, or twice.
- **The times add up.** Each arrival and each return allows exactly for the loading, the stops and the
  drives before it, so every stop is made in daylight. Finding the drive times is only tested.
- **The driver gets the whole break.** No minute of it is counted as work, and no run starts in it. An
  arrival or a return may fall on the minute that it begins, but not later in it.
- **Top-ups take nothing from the needed stops.** Each of those keeps its run, its order and its
  liters, though it may come later in the day. No run is added for a top-up.
- **With `--stock`, there's an order exactly when the plan is short.** The program judges that, and
  checks the order, by making trial plans. It's only tested that those match what you'd get by leaving
  out `--stock`, or by adding the `--restock`.

### Proved about relays

These two rules are about a relay that's at risk tomorrow, has a road to it, and can hold over two
days' fuel above its reserve. Its *room* is what's sure to fit on top of all of today's deliveries.

- **It doesn't share a load.** If it has room for one more liter, a run that brings it needed fuel
  today carries no top-up, and nothing for the towers behind it.
- **It isn't left waiting while there's fuel.** Suppose that it has room for half a day's fuel, that
  the round trip fits in today's working hours, and that today's only stops, if any, are top-ups or at
  towers behind it. Then, up to the next restock, the plan has no top-up, gives the towers behind it
  no fuel, and holds back none of the relay's needed fuel for a later day.

### Only tested

These rules are about which towers are kept safe.

- Given enough fuel, time to serve every tower on every day, and a whole first day, no tank is low or
  dry on more days than if it were filled daily. One that can hold over three days' fuel above its
  reserve is then safe after the first day.
- A relay is nearly always at risk no sooner, and on no more days, than if no lower tower needed
  anything. That isn't a promise, and "What the planner can miss" has a district where it fails.
- With no limit on the stock, no tower is left at risk on a day that one more stop would save, once
  another tower's stop is brought forward at no cost. The same section has the exceptions.
- Bringing a stop forward for a tower costs no safe day to another of the same or a higher rank. It's
  never done in a plan that's safe without it.
- No tower is left at risk while another has early fuel that a restock could bring it in time, if the
  tanker has time for both stops. With time and room to spare, a delivery is only split for lack of
  fuel, and its later part comes on the last day that's in time.

These are about what the plan tells you.

- When only fuel is short, or only time, that's the reason given for a risk. Time is also named if a
  late start leaves a tank low or dry on the second day.
- A run that waits for the break starts as soon as it ends. A plan with a break has the same stops and
  risks as one whose days are that much shorter.
- Every place that the roads name is the depot, is in the table of tanks, or is printed as a junction.

The program's other jobs are only tested too. It reads the sheets, the options and the clock, projects
an old reading, finds the quickest drives, and works out which towers are behind which. It chooses the
order of a day's stops, and which towers get top-ups. It finds the days that a tank may be dry and the
other reasons for a risk, prints the plan, and sets the exit code.

## What the planner can miss

The planner looks for short routes, and may miss the shortest. If a tower is at risk, it tries bringing
each other stop forward onto an earlier run, with as many of its liters as fit there. It makes the move
if that saves the tower a low or a dry day and costs no tower one. For a relay, lower towers may have to
give way as well.

It can still leave a tower at risk for "no time" that a perfect plan would save, **even if no day is
nearly full,** and the order of the rows can decide that. It doesn't search every plan, so it can miss
one that takes more than that one move, such as:
- bringing two or more stops forward, if none of them saves a day alone;
- moving another stop to make time for the liters that didn't fit on the earlier run;
- making a stop later, swapping two, or changing the order of a run's other stops;
- bringing some of a stop's liters forward, and still stopping there on its old day;
- time that a tower at risk with more towers behind it could use, if only for a few liters;
- giving up another of the tower's own safe days, or cutting the later deliveries of a tank that holds
  no more than two days' fuel above its reserve.

Lower towers' stops can also lead the planner away from a better plan for a relay. So any relay can,
rarely, be at risk sooner or on more days than if the lower towers needed nothing, even though it's
never passed over for one. Take these towers and roads, with
`--tanker 1000 --stop-minutes 20 --start 2027-01-07`:

    A,430,100,247,,6,10,B
    B,772,100,470,,12,10,C
    C,325,100,304,,9,10,D
    D,478,100,348,,9,10,

    depot,A,187
    A,B,11
    A,D,25
    depot,C,273

The relay C is at risk on four days, from Sat 9 Jan. If D burns nothing, it's three, from Sun 10 Jan.

## How long it takes

A thousand towers take about a second, and longer if their relays form very long chains. Finding an
order takes dozens of plans, so a short plan of 300 towers takes a few seconds, and can take much
longer if many relays are at risk.

## Changing the program

Begin with src/planner.stet, which calls the planner's stages in order, and with NOTES.md, which has
the rules to keep. Each module's tests are beside it, and those of the whole command are in
src/main.tests and src/command/. A change has to pass `stet prove --thorough` and then
`stet test --thorough --scripts`.

The checks in src/priority.stet, the spec functions and the tests' slow models repeat some of the
planner's work on purpose. Keep them apart from it, so that one slip can't change both.
