# Notes

## Open questions
- **What makes fuel short?** The spec names no supply. It's taken to be one figure, the depot's stock for the whole two weeks. A restock partway through isn't planned for, so plan again when it comes.
- **When in the day does the grid fail?** Only the hours are given, so the worst is assumed both ways. The whole outage may come before the tanker, so a delivery only protects the days after it. It may also come after the tanker, so a delivery has to fit on top of the morning's level.
- **How many tankers are there?** One, which may run on every day of the week, and several times a day.

## Rules that must always hold
1. Every liter that's loaded is delivered or brought back, and the tanker never loads more than it holds or than the depot has.
2. No tank is overfilled.
3. Every run starts and finishes within the daylight hours, and the tanker is never on two runs at once.
4. When fuel or time is short, a tower that others depend on is protected before the towers behind it.
5. A tower that may reach its reserve is always listed as at risk.
6. A top-up never takes fuel or time that a tower needs.
