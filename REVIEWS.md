# Reviews

## 7 Jan 2027, at 4894e56

**No bug found.**

### What was tried
- About 178,000 random districts of 1 to 40 towers, with breaks, late starts, shortages, restocks, small
  tanks and relays. A separate script worked out every printed time, load, fit, low day, dry day and
  exit code again. All agreed, and nothing panicked or hung.
- On part of those: planning again with the order, a liter less and a day later; the order against the
  least that arithmetic allows, where time is ample; a relay with and without lower towers; a break
  against a shorter day; and top-ups or unsplit deliveries before a restock that a tower waits for.
  The rare case in README.md, where lower towers cost a dry relay more days, didn't come up.
- Breaks on an arrival, a return, a start and a ready time, over the whole day, malformed and given twice.
- Sheets that were empty, doubled or piped in, or had a byte-order mark, repeated or misspelled headings,
  commas in numbers, stray quotes or Yoruba names. The largest amounts, a year's end and a full disk.
- Speed, with a break, daily restocks and an order: 300 towers took up to 2 s, and 1,000 took 7 s.

### For the owner to decide
README.md, NOTES.md or an earlier closing note allows each of these, but they could hurt. Each uses
`--start 2027-01-07`. The first four use `--tanker 1000` and the tower `Kuje,1000,100,190,,5,10,`.

1. **The order line doesn't say to plan again before the first run.** Only README.md does. Add the
   towers `Abaji,1000,100,700,,5,10,Dobi` and `Dobi,1000,100,1000,,1,10,`, the roads `depot,Kuje,60`,
   `depot,Abaji,30` and `Abaji,Dobi,10`, and `--stock 150`. The only run is on Sun 17 Jan, and the order
   is 662 L by Sun 10 Jan. But that order only saves Kuje if the tanker goes there on Thu 7 Jan. Someone
   who plans again when the fuel comes, which is still before the first printed run, has had Kuje at its
   reserve since Fri 8 Jan. Should the line say to plan again now?
2. **A break outside daylight gets no warning.** With the road `depot,Kuje,280`, `--break 01:00-02:00`,
   meant as 1 pm, prints the break's line and a return at 17:20, with nothing at risk. With the real
   break the tanker is back at 18:20, after dark. Should such a break be refused?
3. **A tower that only the break puts out of reach is blamed on daylight.** With that road and
   `--break 13:00-14:00`, Kuje gets no fuel, as "The round trip doesn't fit in the daylight hours." It
   takes 620 of the 660 minutes, so a break of 40 minutes would save it. Should the reason name the break?
4. **A repeated option silently takes its last value,** apart from `--break` and `--restock`. With the
   road `depot,Kuje,60`, `--stock 400 --stock 300` plans for 300 L and orders 361 L, though two restocks
   would add up. Should a repeat be refused?
5. **When time is short, a plan can order fuel that isn't needed.** Use the sheets below, with
   `--tanker 500 --ready 16:46 --break 13:00-13:30`. Without `--stock` the plan delivers 1,918 L, and the
   relay T1 is safe until Wed 20 Jan. With `--stock 1918`, T1 gets nothing and may be dry from Thu 14 Jan,
   226 L stay at the depot, and the order is 192 L more. Three of 59,000 districts got an order in this
   way. It falls under the planner's accepted limits, but should the better plan be printed if it fits?

       name,capacity,reserve,reading,read_on,burn_per_hour,outage_hours,relays_for
       T0,300,60,66,,4.2,17,T1
       T1,250,0,167,,1,21,T4
       T2,250,0,199,,2.2,23,T3
       T3,1000,200,853,,4.3,11,
       T4,500,100,153,,5.1,14,

       from,to,minutes
       depot,T0,27
       depot,T1,259
       depot,T2,279
       depot,T3,261
       depot,T4,253
       T2,T0,108
       T3,T4,239
       T4,T2,155
