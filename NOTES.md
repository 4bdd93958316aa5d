# Notes

## Open questions about the spec
- May callers lose the ability to give `Roster`, `Pass` and `RosterError` traits of their own, as in `Roster is Labeled { … }`? Stet doesn't allow that through an alias, and callers' source has to keep compiling, so roster.stet is a part of the public module, and the code for plans still imports that module to name them. If they may, roster.stet can be a module of its own, which ends the cycle of imports.

## Rules that must always hold
In the lottery and in plans:
1. Stations with the same inputs, including preferences, pick the same winners and make the same plans, however anything is listed.
2. A new version of this package picks the same winners, and makes the same plans and retirements, as every older one, since stations don't upgrade together. That includes versions without preferences, when no pass names one. So every byte of a name or a pass's id counts, just as it's given.
3. Removing a station from a roster, or retiring it from a plan, moves only the passes that it held.
4. A station with zero weight never gets a pass that a station with positive weight can see, even if the pass prefers it.
5. A key can't be read back, printed or logged, even from a plan, since whoever has it can predict every winner. Nor does a test's report, a trace or `stet eval` show it, in any form.
6. No call panics, and a program that says `must not panic` can be released whichever calls it makes.

In the lottery:

7. The winner is on the roster and can see the pass. If there's such a station, exactly one wins the pass.
8. Weighted comparisons are exact, for any weights. Nothing is rounded in them, and nothing overflows.
9. Stations win the passes that they contest in proportion to their weights.
10. A pass's standings have each station that could take it once, and each would win if those above it were retired.

In plans:

11. No antenna is double-booked or used while it's down, within a plan or across two when the first one's bookings are carried into the next. That counts each plan's own turnaround after each pass, for times and turnarounds of any size.
12. A new plan leaves a pass untracked only if nobody in its line has room.
13. A preference is never an error, never moves a pass in the order, and never displaces a pass that's already booked. In a new plan, it never changes the outcome of a pass of higher priority.

## Other rules
- A priority is any Int, so it can be negative.
- If a plan's input has several faults, the refusal names one of them. Which one can depend on how the input is listed.
