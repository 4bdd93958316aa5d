# Reviews

## 2027-01-07, at d7d746a
**No bug found.**

### What was tried
All of it was from a separate program that added the package.
- A model in Python, written from README.md's steps with its own SipHash and table of logarithms, agreed on every score, delay, winner, standing, outcome, schedule and refusal in 20,012 random cases. They had many ties, preferences, up to five retirements, bad input, odd names (empty, NUL, 300 bytes, two spellings of é), and the largest weights, priorities, times and turnarounds.
- 5,000 cases without preferences gave the same answers as the version before preferences (311db30).
- Shares over 200,000 passes matched the weights, including 1 to 1,000, weights near 2^64 and standbys alone.
- Large inputs: a million passes, all tied or booked latest first on one antenna (1.2 s each), a pass with 100,000 windows (0.3 s), retiring all 100 stations from 100,000 passes (1.8 s), and 1.28 million downtimes (7 s).
- Nine malformed keys were refused. A key didn't leak through fields, patterns, a wrapping record, JSON, ordering, hashing, `trace` or a failure from `main`.
- README.md's two examples print what it says, and the demo and the benchmark run.

### For the owner to decide
Each of these follows the published steps, but could cost a user a pass. They were seen with the key `6b1f0c9ad2e4478391a5be07c3d8f265` and the roster svalbard 3, kiruna 2, tromso 1, rooftop 0. Changing how a plan is made would set old and new stations at odds (rule 7 in NOTES.md).

1. **With plans, no order is safe for rolling out a roster edit.** Svalbard and kiruna both see p1 at 0–600 and p4 at 300–900. Raise kiruna's weight to 20, on its own roster first, as README.md advises. Kiruna's new plan and svalbard's old one each give that station p1, so nobody tracks p4. In the other order, nobody tracks p1. README.md does say that plans need the same roster, but it also said, with no exception, that this order drops no pass. It now says that this holds only for `wins`. Should it tell stations how to change plans together?
2. **A retirement doesn't know what time it is.** Svalbard and kiruna both see p1 at 0–600 and p5 at 700–1300, and kiruna's turnaround is 200. Svalbard has both, tracks p1, and is retired at 650. The plan now gives p1, which is over, to kiruna, and so p5 is busy while kiruna stands idle. `outcome("p1")` names kiruna too, which would mislead someone who is comparing logs. README.md doesn't warn of either. Should `retire` leave past passes alone?
3. **A busy pass stays busy after a retirement, even beside an idle standby.** Only svalbard sees p1 at 0–600, and svalbard and rooftop see p5 at 300–900, so p5 is busy. Once svalbard is retired, p5 is still busy. A plan made without svalbard gives it to rooftop.
4. **A retirement can drop a high priority and keep a low one.** Svalbard and kiruna see p1 at 0–600, at priority 9, and only kiruna sees p4 at 300–900, at priority 0. Once svalbard is retired, p1 is busy, and kiruna keeps p4.
5. **A preference can cost another group its pass.** With the passes in 4 both at priority 0, both are tracked. If p1 prefers kiruna, p4 is busy while svalbard stands idle.
6. **A standby doesn't cover for a station that's down.** Svalbard and rooftop see p1 at 0–600, and svalbard's antenna is down all day. p1 is busy. Nor is a preference for rooftop met while svalbard can see the pass, which is the open question in NOTES.md.
7. **Mistakes in the input can go unnoticed.** A pass whose only window is for `Kiruna` is unseen, and a preference for `Kiruna` is passed over. Nothing lets two stations compare their inputs, though even the order of retirements matters: if svalbard and tromso see p1, and kiruna and tromso see p4, all at 0–600, tromso gets the pass of whichever was retired first.

## 2027-01-07, at 0ba8b6a
This looked where the review above didn't. **It found one minor bug, and no wrong winner or plan.**

### Bug: a caller's tests and `stet eval` print the key
**Input.** In a program that has added the package, put the 16 bytes `topsecret-key-16` in key.bin, beside this file, and run `stet test` on it.

```stet
import federation/pass_lottery { Plan, Roster, SharedKey }

const key_file: [u8] = embed "key.bin"

pub fn key() -> SharedKey {
  var raw = [u8(0); 16]
  raw.copy_from(key_file)
  SharedKey(raw)
}

test "refused" { expect Plan(key(), Roster(), []) fails :repeated_id(_) }
```

**The right answer.** The test fails without showing the key. Rule 9 in NOTES.md says that a key can't be "printed or logged, even from a plan", and README.md says the same. Stet can do that, since it doesn't show a record that has a `secret` field.

**What it did.** It printed `it gave plan.Plan { passes: [], ledger: Ledger { key: SharedKey { bytes: "topsecret-key-16" }, …`. `trace(key())` in a failing test prints the key too. So does `stet eval`, unasked, after a line such as `var plan = Plan(key(), Roster(), []); plan.retire("x")`.

**Who it could hurt.** A group that checks its passes with the real key in CI, or an operator who settles a dispute in `stet eval` and shares the output. It's minor because tests and `stet eval` don't see the environment, so a key that's kept only in `FEDERATION_KEY` doesn't get there. A running program hid the key from `trace` and from panics, in plain, development and debug builds.

### What else was tried
- **Stations on different builds.** A release, a plain build, a development build, JavaScript and Wasm all matched a new Python model on every score, delay, winner, standing, outcome and schedule in 3,100 cases, read from JSON. Times straddled 2^31, 2^32, 2^53 and 2^63, and names and ids included characters that sort differently in UTF-8 and UTF-16. An ARM build compiled, but wasn't run.
- **Long days.** 100 of those cases had 1,500 to 4,000 passes. In 89, one antenna got more than the 256 bookings that fill a timeline's block.
- **Copies.** In every case, editing the roster left the plan alone, and retiring a station left earlier copies of the plan alone.
- **The ticket's seven cases** gave the outcomes that it lists.
- **Fairness,** over 200,000 consecutive orbit numbers with a key of all zeros. Second place was shared by weight, and winners 1, 2, 10, 14 and 256 orbits apart showed no link.
- **Awkward sizes,** each under 2 s: 100,000 passes with distinct priorities, with starts that rise and then fall, or with ids that share 1,000 bytes; one pass with 100,000 windows among 100,000 small ones; and 100,000 stations with 64 antennas.
- **Shipping.** `stet release` passes in the package and in a caller, and so does `stet prove deps`, though `stet add` leaves out proofs/.
- **Other ways to the key** don't compile: the binary format, `==`, `..key`, a plan's fields and the private modules.

### For the owner to decide
The numbers go on from the list above, with the same key and roster. Cases 8 to 11 follow the published steps.

8. **Two plans in a row can double-book an antenna.** Svalbard and kiruna see p1 at 86100–86700, in one day's plan, and p5 at 86400–87000, in the next day's. Both go to svalbard's only antenna, while kiruna stands idle. One plan with both gives p5 to kiruna, and so does entering p1's booking as a downtime in the second plan. Every federation will meet this, and README.md doesn't mention it. Should it say how to carry bookings over?
9. **After a retirement, a low priority's preference can cost a high priority its pass.** Svalbard and tromso see p1 at 0–600, at priority 9, and kiruna and tromso see p4 at 300–900, at priority 0. Once svalbard is retired, both are tracked. But if p4 prefers tromso, p1 is busy, while kiruna stands idle. The ticket's rule only covers a new plan.
10. **A window's length counts for nothing.** Kiruna sees p1 at 0–600, and svalbard only at 290–300. Svalbard takes it, so 10 seconds are tracked where 600 could be. Should README.md tell callers to leave out windows that are too short to use?
11. **Taking the lowest antenna can drop a pass that would fit.** Svalbard has two antennas, and antenna 2 is down at 700–1000. Only it sees p1 at 0–600 and p5 at 300–900. p1 goes on antenna 1 and p5 is busy, though both fit the other way round.
12. **A program that says `must not panic` can't be released if it makes a plan,** though README.md says that no call panics. With just `Plan(SharedKey([7; 16]), Roster(), [])` and a call to `schedule`, `stet release` reports "an unproved guard at deps/federation.pass_lottery/asking.stet:52, and 5 other places". No panic was seen, and the same program proves inside this package's folder, so it may be a limit of the toolchain. A caller that only uses the lottery is released, and so is one that says `must only panic explicitly`.

## The owner's answers to both reviews
- The key is sealed, so tests and `stet eval` no longer print it.
- Case 8: `carry_over` takes one plan's bookings into the next.
- Case 12: such a program is now released.
- Cases 2 and 10: the behavior stands, and README.md warns of it.
- Every other case stands as it is. A preference is no exception for a standby.
