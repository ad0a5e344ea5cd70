# Notes

## Rules that must always hold
1. Every liter that's loaded is delivered or brought back, and the tanker never loads more than it holds or than the depot has. No liter is loaded before it has reached the depot.
2. No tank is overfilled.
3. No run starts before the tanker is ready, every run starts and finishes within the daylight hours, and the tanker is never on two runs at once.
4. When fuel or time is short, a tower that others depend on is protected before the towers behind it. That includes what's left of the first day, and holds before a restock and after it.
5. A tower that may reach its reserve is always listed as at risk, even if that only comes of a late start.
6. A top-up never takes fuel or time that a tower needs, before a restock or after it.
7. Planning again with the order as one more restock leaves no tower at risk on a day when unlimited fuel would keep it safe.
8. No minute of the driver's break is counted as loading, driving or time at a tower.
9. Making time for one tower never costs a relay ahead of it a safe day.
10. Every place that the roads name is the depot, is in the table of tanks, or is printed as a junction.

## Other rules that a user would notice

### Tanks
- A delivery has to fit on top of the morning's level, since the day's whole outage may come after the tanker.
- A tank that would end a day exactly at its reserve has reached it.
- A tank that may have run dry isn't taken to be read again, so its level stays uncertain by up to a day's fuel. A tank with under three days' fuel above its reserve can then be at risk to the end of the plan, and get a run every day.
- A tank with room for less than half a day's fuel gets no needed stop, unless that keeps it above its reserve or keeps it from running dry.

### Who gets the fuel and the time
- Ranks count even between unrelated chains. A rank gets its fuel for the whole plan before a lower one gets any, even if the lower one runs dry first, and it only gives up early fuel that a restock can replace in time. A tower at risk takes time, room on board and fuel from any lower rank, even for a few liters. If a relay can't be saved, such as one with no road, the towers behind it are still served.
- Towers of one rank share a shortage a day at a time. The one that would run dry first with no delivery goes first on every day, for both fuel and time. So a small tank that wants a run each day can keep an equal from any, even once that one is dry.
- If the depot has no more for a tower at risk, the tower's own later fuel comes sooner. Its later deliveries are also cut to make room in its tank, unless that holds no more than two days' fuel above its reserve.
- A delivery is only split for another tower if that costs its own tower no safe day. If several could be, one that needs no extra stop goes first, then the one that can spare the most, and then the lowest rank. The later part comes on the last day that's in time and on which the tanker has time for it. It waits even if an earlier run passes by, so it can get a run of its own.
- When a stop is brought forward, what doesn't fit on the earlier run comes later, even if that takes a run for one liter. The old run's other stops may join their towers' next deliveries, if that costs them nothing. A relay gets the move even if lower ranks lose more safe days than it gains, but they only lose any if its rank would be saved fewer days without that. The time that's made goes first to a higher rank at risk, even for a few liters that save it no day, and if that leaves the lower tower with no gain, the stop isn't moved.

### Runs
- There's one tanker, which may run on every day of the week, and several times a day. It leaves as full as the depot can make it at that moment, and what it brings back is stock again. Deliveries are whole liters.
- A tower that's at risk on the day of its delivery is visited as early as that day's runs allow, and no extra stop is put before it.
- Spare fuel first fills the tanks that are already on a run, and then nearby ones, with relays first in both. An extra stop has to bring at least a quarter of the tank.
- A break may be partly outside the daylight hours, and only the part inside them takes any time. One that covers them all leaves no runs.
- A time that's given with `--ready` is used even if it has passed.

### Restocks and orders
- A restock on the first day is planned for just as if it were part of the stock. One that's dated after the last day has to be well formed, and needs `--stock`, like any other.
- An order is made as late as it can be, and then as small. One of over a billion liters has to be given as several restocks of that day. If time is short too, an order can change which towers are at risk without making them fewer, and a plan can have an order though its risks are all put down to time.

### Risks
- A tower only has an entry if its own tank is at risk, even if it's out of reach or behind a relay that's at risk. A relay's entry names the towers behind it.
- A risk is put down to fuel if the depot has none, or none yet, for a delivery that the tower could use, and to time if the tanker couldn't have made one. Either or both can be named, even for a tank that's too small. A late start counts as a lack of time, but whether a round trip fits in the daylight hours is judged by a whole day, less the break.

### The sheets
- Names ignore case, and can't have a semicolon. No tower can be named depot.
- Each junction is named once, in the order and spelling in which the roads first have it, with a row's `from` before its `to`.
- A row is skipped if all the columns that are read are blank, even if another column has a remark.
- These are refused: a ring of relays, a reading that's above the capacity or dated after the start, a road that's listed twice in one direction, and a junction with only one neighbor, which is probably a misspelled tower.
- Readings, burn rates and outage hours can have two decimal places. To keep sums from overflowing, an amount can be at most a billion liters, a burn rate a million liters an hour, and a road a million minutes.
