# Reviews

## 2027-01-07, at d7d746a
**No bug found.**

### What was tried
All of it was from a separate program that added the package.
- A model in Python, written from README.md's steps with its own SipHash and table of logarithms, agreed on every score, delay, winner, standing, outcome, schedule and refusal in 20,012 random cases. They had many ties, preferences, up to five retirements, bad input, odd names (empty, NUL, 300 bytes, two spellings of é), and the largest weights, priorities, times and turnarounds.
- 5,000 cases without preferences gave the same answers as the version before preferences (311db30).
- Shares over 200,000 passes matched the weights, including 1 to 1,000, weights near 2^64 and standbys alone.
- Large inputs: a million passes, all tied or booked latest first on one antenna (1.2 s each), a pass with 100,000 windows (0.3 s), retiring all 100 stations from 100,000 passes (1.8 s), and 1.28 million downtimes (7 s).
- Nine malformed keys were refused. A key didn't leak through fields, patterns, a wrapping record, JSON, ordering, hashing, `trace` or a failure from `main`.
- README.md's two examples print what it says, and the demo and the benchmark run.

### For the owner to decide
Each of these follows the published steps, but could cost a user a pass. They were seen with the key `6b1f0c9ad2e4478391a5be07c3d8f265` and the roster svalbard 3, kiruna 2, tromso 1, rooftop 0. Changing how a plan is made would set old and new stations at odds (rule 7 in NOTES.md).

1. **With plans, no order is safe for rolling out a roster edit.** Svalbard and kiruna both see p1 at 0–600 and p4 at 300–900. Raise kiruna's weight to 20, on its own roster first, as README.md advises. Kiruna's new plan and svalbard's old one each give that station p1, so nobody tracks p4. In the other order, nobody tracks p1. README.md does say that plans need the same roster, but it also said, with no exception, that this order drops no pass. It now says that this holds only for `wins`. Should it tell stations how to change plans together?
2. **A retirement doesn't know what time it is.** Svalbard and kiruna both see p1 at 0–600 and p5 at 700–1300, and kiruna's turnaround is 200. Svalbard has both, tracks p1, and is retired at 650. The plan now gives p1, which is over, to kiruna, and so p5 is busy while kiruna stands idle. `outcome("p1")` names kiruna too, which would mislead someone who is comparing logs. README.md doesn't warn of either. Should `retire` leave past passes alone?
3. **A busy pass stays busy after a retirement, even beside an idle standby.** Only svalbard sees p1 at 0–600, and svalbard and rooftop see p5 at 300–900, so p5 is busy. Once svalbard is retired, p5 is still busy. A plan made without svalbard gives it to rooftop.
4. **A retirement can drop a high priority and keep a low one.** Svalbard and kiruna see p1 at 0–600, at priority 9, and only kiruna sees p4 at 300–900, at priority 0. Once svalbard is retired, p1 is busy, and kiruna keeps p4.
5. **A preference can cost another group its pass.** With the passes in 4 both at priority 0, both are tracked. If p1 prefers kiruna, p4 is busy while svalbard stands idle.
6. **A standby doesn't cover for a station that's down.** Svalbard and rooftop see p1 at 0–600, and svalbard's antenna is down all day. p1 is busy. Nor is a preference for rooftop met while svalbard can see the pass, which is the open question in NOTES.md.
7. **Mistakes in the input can go unnoticed.** A pass whose only window is for `Kiruna` is unseen, and a preference for `Kiruna` is passed over. Nothing lets two stations compare their inputs, though even the order of retirements matters: if svalbard and tromso see p1, and kiruna and tromso see p4, all at 0–600, tromso gets the pass of whichever was retired first.
