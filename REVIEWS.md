# Reviews

## 7 Jan 2027, at 4894e56

**No bug found.**

### What was tried
- About 178,000 random districts of 1 to 40 towers, with breaks, late starts, shortages, restocks, small
  tanks and relays. A separate script worked out every printed time, load, fit, low day, dry day and
  exit code again. All agreed, and nothing panicked or hung.
- On part of those: planning again with the order, a liter less and a day later; the order against the
  least that arithmetic allows, where time is ample; a relay with and without lower towers; a break
  against a shorter day; and top-ups or unsplit deliveries before a restock that a tower waits for.
  The rare case in README.md, where lower towers cost a dry relay more days, didn't come up.
- Breaks on an arrival, a return, a start and a ready time, over the whole day, malformed and given twice.
- Sheets that were empty, doubled or piped in, or had a byte-order mark, repeated or misspelled headings,
  commas in numbers, stray quotes or Yoruba names. The largest amounts, a year's end and a full disk.
- Speed, with a break, daily restocks and an order: 300 towers took up to 2 s, and 1,000 took 7 s.

### For the owner to decide
README.md, NOTES.md or an earlier closing note allows each of these, but they could hurt. Each uses
`--start 2027-01-07`. The first four use `--tanker 1000` and the tower `Kuje,1000,100,190,,5,10,`.

1. **The order line doesn't say to plan again before the first run.** Only README.md does. Add the
   towers `Abaji,1000,100,700,,5,10,Dobi` and `Dobi,1000,100,1000,,1,10,`, the roads `depot,Kuje,60`,
   `depot,Abaji,30` and `Abaji,Dobi,10`, and `--stock 150`. The only run is on Sun 17 Jan, and the order
   is 662 L by Sun 10 Jan. But that order only saves Kuje if the tanker goes there on Thu 7 Jan. Someone
   who plans again when the fuel comes, which is still before the first printed run, has had Kuje at its
   reserve since Fri 8 Jan. Should the line say to plan again now?
2. **A break outside daylight gets no warning.** With the road `depot,Kuje,280`, `--break 01:00-02:00`,
   meant as 1 pm, prints the break's line and a return at 17:20, with nothing at risk. With the real
   break the tanker is back at 18:20, after dark. Should such a break be refused?
3. **A tower that only the break puts out of reach is blamed on daylight.** With that road and
   `--break 13:00-14:00`, Kuje gets no fuel, as "The round trip doesn't fit in the daylight hours." It
   takes 620 of the 660 minutes, so a break of 40 minutes would save it. Should the reason name the break?
4. **A repeated option silently takes its last value,** apart from `--break` and `--restock`. With the
   road `depot,Kuje,60`, `--stock 400 --stock 300` plans for 300 L and orders 361 L, though two restocks
   would add up. Should a repeat be refused?
5. **When time is short, a plan can order fuel that isn't needed.** Use the sheets below, with
   `--tanker 500 --ready 16:46 --break 13:00-13:30`. Without `--stock` the plan delivers 1,918 L, and the
   relay T1 is safe until Wed 20 Jan. With `--stock 1918`, T1 gets nothing and may be dry from Thu 14 Jan,
   226 L stay at the depot, and the order is 192 L more. Three of 59,000 districts got an order in this
   way. It falls under the planner's accepted limits, but should the better plan be printed if it fits?

       name,capacity,reserve,reading,read_on,burn_per_hour,outage_hours,relays_for
       T0,300,60,66,,4.2,17,T1
       T1,250,0,167,,1,21,T4
       T2,250,0,199,,2.2,23,T3
       T3,1000,200,853,,4.3,11,
       T4,500,100,153,,5.1,14,

       from,to,minutes
       depot,T0,27
       depot,T1,259
       depot,T2,279
       depot,T3,261
       depot,T4,253
       T2,T0,108
       T3,T4,239
       T4,T2,155

## 7 Jan 2027, second review, at 7f6ab71

**One bug found.** Every input here uses `--start 2027-01-07`, and the headings of the sheets above.

### Bug: a tower is left at risk for "no time", though no day is nearly full
With `--tanker 5000`, and no limit on the stock:

    Abaji,1000,100,230,,6,10,
    Bwari,2000,100,150,,4,10,
    Kuje,1000,100,230,,6,10,

    depot,Abaji,140
    Abaji,Bwari,20
    depot,Kuje,170

**The right answer** has no tower at risk, and exit 0: Abaji and Bwari on Thu 7 Jan, back at 13:50, and
Kuje on Fri 8 Jan, back at 13:40. The program prints that itself if the towers' rows are reversed, or if
Abaji has *less* fuel, with a reading of 210. SPEC.md asks for runs before any tank reaches its reserve.
README.md promises that for tanks like these, given enough fuel and time, and only excuses a miss "when
even one day is nearly full".

**The program** drives through Abaji twice on Thursday without stopping, and is back from Bwari at 13:20
with 3,150 L. Friday's run is for Abaji alone, and Kuje waits for Saturday. No day uses more than 400 of
its 660 minutes, and eleven have no run. It exits with 1, and prints:

    Kuje may be at or below its reserve: Sat 9 Jan.
      The tanker has no time for it before then.

**A tank can run dry this way.** With `--tanker 10000` and the sheets below, Kuje gets
its first fuel on Mon 11 Jan, when it may be dry, and the reason is again time. The longest day is 440
minutes. Serving Dobi and Bwari on Thursday, Kuje on Friday and Abaji on Saturday keeps them all safe,
and that's what is printed if Bwari's reading is lowered to 190.

    Abaji,2000,100,350,,8,10,
    Bwari,1000,100,350,,8,10,
    Dobi,500,100,190,,8,10,Kuje
    Kuje,2000,100,350,,8,10,

    depot,Abaji,190
    depot,Bwari,100
    Bwari,Dobi,10
    depot,Kuje,190

**How often:** a search found a safe plan that the program missed in 621 of 324,400 districts of two to
four towers, with long roads and low tanks. In 63, neither plan had a day of over 480 minutes. Following a
safe plan for a day and planning again, with readings just as projected, can also bring such a risk.

### What else was tried
- About 10,900 safe districts, followed for two weeks with a new plan each morning.
- 27,400 districts on map-like roads: a relay with and without lower towers, a restock on the first day
  against more stock and, where time is ample, each rank's fuel against arithmetic and each tank against
  daily filling. All agreed.
- 27,800 more, of up to 160 towers, with uneven roads, odd tanks or many restocks. Nothing panicked or
  hung, every risk had a reason, and no top-up came before a needed stop at a tower at risk.
- Other encodings, line ends and ways to write a date or a number; sheets that were cut short, swapped
  or behind a link; and the clock after midnight in Nigeria, in three time zones.
- Speed, with branching relays, restocks and an order: 300 towers mostly took under 10 s, but up to 21 s.

### For the owner to decide
The first three use `--tanker 2000`, and the roads `depot,Kuje,60` and `Kuje,Abaji,30`.

1. **A tower that drops out of its sheet becomes a junction, if it has two roads.** Add the road
   `Abaji,depot,20` and a column of remarks, and type ditto marks in it by hand: `Kuje,1000,100,900,,5,10,,"`
   and `Abaji,1000,100,190,,5,10,,"`. CSV reads Abaji's row as part of Kuje's remark. There's no run, no
   risk and exit 0, though Abaji may be dry on Sun 10 Jan. Should the plan name the junctions that it assumed?
2. **A reading with last year's date is taken as an empty tank.** Use `Kuje,1000,100,950,2026-01-06,5,10,Abaji`,
   `Abaji,1000,100,300,,5,10,` and `--stock 800`. All 800 L go to Kuje, which has room for 100, and Abaji
   runs dry. With 2027, both are safe. Nothing says that the reading is old. Should a very old one be refused?
3. **An empty tank that holds under half a day's fuel is only ever topped up.** With the relay
   `Kuje,100,10,0,,9,24,Abaji` and that Abaji, Kuje gets 100 L in two weeks, after Abaji's stop. It's listed
   as too small, but a daily fill would run it for 11 hours a day. NOTES.md only skips a tank that's nearly
   full. Should this one be served?
4. **A sheet in Windows' older encoding is refused for one `°` in an ignored column.** The message is "it
   isn't UTF-8 text", with no line. Should README.md say to save as "CSV UTF-8"?
