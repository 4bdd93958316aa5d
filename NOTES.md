# Notes

## Open questions about the spec
- **What does a weight promise?** The spec calls them capacity weights, and gives no formula. We take it that a station's share of the passes that it contests is in proportion to its weight. Plain `hash × weight` doesn't give that (weights of 2 and 1 would split 75 to 25), so the hash goes through an integer logarithm first.
- **Who takes a pass that only stations of zero weight can see?** The spec only says that they lose to a positive weight. We give it to one of them, with equal chances, so that it's still tracked. A station that must take nothing has to come off the roster.
- **How do stations come to describe a pass in the same way?** The spec takes that as given, and so do we. The caller supplies the pass's id and the stations that can see it. Stations that supply different ones may pick different winners.
- **What should happen while an edit has reached only some stations?** The spec assumes one roster, but stations can't count on reaching each other. Rosters have no versions, and an edit takes effect at once. If one of three equal stations retires itself before the others hear of it, a third of their passes go untracked. README.md gives an order that tracks those twice instead. The alternative is for each edit to name the time when it takes effect.
- **Should `wins` fail for a name that isn't on the roster?** It returns false, which suits a retired station. But a station that misspells its own name gets the same answer, so its share of passes goes untracked with no warning. The alternative is to fail with `not_listed`, which a retired station would have to catch.

## Rules that must always hold
1. With the same key, roster and pass, every station picks the same winner, in whatever order it lists the stations.
2. The winner is on the roster and can see the pass. If there's such a station, exactly one takes the pass.
3. Taking a station off the roster changes the winner only of passes that it held.
4. A station with zero weight never wins a pass that a station with positive weight can see.
5. Weighted comparisons are exact, for any weights. Nothing is rounded in them, and nothing overflows.
6. Stations share the passes that they contest in proportion to their weights.
7. A new version of this package picks the same winners as the old one, since stations don't upgrade together. So every byte of a name or a pass's id counts, just as it's given.
8. A pass's standings have each station that could take it once, and each would win if those above it were retired.
9. A key can't be read back, printed or logged, since whoever has it can predict every winner.
