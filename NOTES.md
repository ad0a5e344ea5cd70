# Notes

## Open questions
1. A stop is to be brought forward when that costs no tower anything. Rule 4 goes further, so it's also brought forward for a relay when that costs a lower rank safe days, even in an unrelated chain and even more days than the relay gains. Is that wanted?
2. By rule 4, time that's made goes first to a higher rank at risk, even for a few liters that save it no day. If that leaves a lower tower with no gain, the stop isn't moved. Should the lower tower get the time?

## Rules that must always hold
1. Every liter that's loaded is delivered or brought back, and the tanker never loads more than it holds or than the depot has. No liter is loaded before it has reached the depot.
2. No tank is overfilled.
3. No run starts before the tanker is ready, every run starts and finishes within the daylight hours, and the tanker is never on two runs at once.
4. When fuel or time is short, a tower that others depend on is protected before the towers behind it. That includes what's left of the first day, and holds before a restock and after it.
5. A tower that may reach its reserve is always listed as at risk, even if that only comes of a late start.
6. A top-up never takes fuel or time that a tower needs, before a restock or after it.
7. Planning again with the order as one more restock leaves no tower at risk on a day when unlimited fuel would keep it safe.
8. No minute of the driver's break is counted as loading, driving or time at a tower.
9. Making time for one tower never costs a relay ahead of it a safe day.
10. Every place that the roads name is the depot, is in the table of tanks, or is printed as a junction.

## Other rules that a user would notice
- The break doesn't make the day longer. A run that it would push past the end of daylight isn't made, so a break can change the runs, the risks and the order, and not only the times.
- A break may be partly outside the daylight hours, and only the part inside them takes any time. One that covers them all leaves no runs.
- A stop is only brought forward to make time if that saves a tower a low or a dry day. What doesn't fit on the earlier run comes later, even if that takes a run for one liter.
- When a stop is brought forward, the run's other stops may join their towers' next deliveries, if that costs them nothing.
- A lower rank can lose safe days when a stop is brought forward for a relay, but only if the relay's rank would be saved fewer days without that.
- A restock on the first day is planned for just as if it were part of the stock.
- A restock that's dated after the last day still has to be well formed, and still needs `--stock`.
- A delivery is only split for another tower if that costs its own tower no safe day. If several could be, one that needs no extra stop goes first, then the one that can spare the most, and then the lowest rank.
- The later part of a split delivery waits for its last day even if an earlier run passes by, so it can get a run of its own.
- If the tanker has no time for the later part of a split delivery on the last day that's in time, it comes on the latest day that has.
- Whether a tower would be safe with no limit on the stock is judged by the plan that's printed without `--stock`. If time is short too, an order can therefore change which towers are at risk without making them fewer, and a plan can have an order though its risks are all put down to time.
- An order is made as late as it can be, and then as small. If time is short too, a quite different one may also do, though not one of a liter less or a day later. One of over a billion liters has to be given as several restocks of that day.
- There's one tanker, which may run on every day of the week, and several times a day.
- The worst timing of the outages is assumed, both ways. The whole outage may come before the tanker, so a delivery only protects the days after it. It may also come after the tanker, so a delivery has to fit on top of the morning's level.
- A stop may fill a tank to the brim, and leaves no room to spare.
- A tank that may have run dry isn't taken to be read again, so its level stays uncertain by up to a day's fuel. A tank with under three days' fuel above its reserve can then be at risk to the end of the plan, and get a run every day.
- A time that's given with `--ready` is taken as it is, even if it has passed.
- A tank that would end a day exactly at its reserve has reached it.
- Towers are ranked by how many others are behind them, even in unrelated chains. A rank gets its fuel for the whole plan before a lower one gets any, even if the lower one runs dry first. It only gives up early fuel that a restock can replace in time.
- Towers of one rank share a shortage a day at a time, and the one that would run dry first with no delivery goes first.
- Among equals, that same tower gets the time on every day. So a small tank that wants a run each day can keep an equal from any, even once that one is dry.
- A tower at risk takes time, room on board and fuel from any lower rank, even if that only brings it a few liters. If the depot has no more, its own later fuel is brought forward. Its later deliveries are also cut to make room in its tank, unless that holds no more than two days' fuel above its reserve.
- If a relay can't be saved, such as one with no road, the towers behind it are still served.
- A tower behind a relay that's at risk is named in the relay's entry. It only has its own entry if its own tank is at risk.
- The tanker leaves as full as the depot can make it at that moment, and what it brings back is stock again.
- Spare fuel first fills the tanks that are already on a run, and then nearby ones, with relays first in both. An extra stop has to bring at least a quarter of the tank, and no run is made just for top-ups.
- A tower that's at risk on the day of its delivery is visited as early as that day's runs allow, and no extra stop is put before it.
- A tank that's nearly full gets no stop for less than half a day's fuel, unless that keeps it above its reserve or keeps it from running dry.
- A risk is put down to fuel if the depot has none, or none yet, for a delivery that the tower could use, and to time if the tanker couldn't have made one. Either or both can be named, even for a tank that's too small. A late start counts as a lack of time, but whether a round trip fits in the daylight hours is judged by a whole day, less the break.
- A tower that's out of reach is only listed if its tank is at risk.
- A row is skipped if all the columns that are read are blank, even if another column has a remark.
- Each junction is named once, in the order and spelling in which the roads first have it, with a row's `from` before its `to`. Junctions don't change the exit code.
- Names ignore case, and can't have a semicolon. No tower can be named depot.
- These are refused: a ring of relays, a reading that's above the capacity, dated after the start or dated more than 90 days before it, a road that's listed twice in one direction, and a junction with only one neighbor, which is probably a misspelled tower.
- Readings, burn rates and outage hours can have two decimal places. Deliveries are whole liters.
- To keep sums from overflowing, an amount can be at most a billion liters, a burn rate a million liters an hour, and a road a million minutes.
