# Notes

## Open questions about the spec
None.

## Rules that must always hold
The lottery:
1. With the same key, roster and pass, every station picks the same winner, in whatever order it lists the stations.
2. The winner is on the roster and can see the pass. If there's such a station, exactly one wins the pass.
3. Taking a station off the roster changes the winner only of passes that it held.
4. A station with zero weight never wins a pass that a station with positive weight can see. Nor does a plan give it one, even if the pass prefers it.
5. Weighted comparisons are exact, for any weights. Nothing is rounded in them, and nothing overflows.
6. Stations win the passes that they contest in proportion to their weights.
7. A new version of this package picks the same winners and makes the same plans as the old one, since stations don't upgrade together. So every byte of a name or a pass's id counts, just as it's given. When no pass names a preferred station, a plan and its retirements are those of the versions that had no preferences.
8. A pass's standings have each station that could take it once, and each would win if those above it were retired.
9. A key can't be read back, printed or logged, even from a plan, since whoever has it can predict every winner. Nor does a test's report, a trace or `stet eval` show it, in any form.

Plans:

10. Stations with the same inputs, including preferences, get the same plan, however anything is listed.
11. No antenna is double-booked or used while it's down. That counts the turnaround after each pass, for times and turnarounds of any size.
12. A new plan leaves a pass untracked only if nobody in its line has room.
13. Retiring a station from a plan moves only that station's passes.
14. In a new plan, a pass's preference never changes the outcome of a pass of higher priority.
15. A preference is never an error, never moves a pass in the order, and never displaces a pass that's already booked.
16. When a plan's bookings are carried into the next, no antenna is double-booked across the two, counting each plan's own turnaround.

Callers:

17. No call panics, and a program that says `must not panic` can be released whichever calls it makes.

## Other rules
- A priority is any Int, so it can be negative.
- If a plan's input has several faults, the refusal names one of them. Which one can depend on how the input is listed.
