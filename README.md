# pass_lottery
This package lets ground stations agree, without talking, on which of them takes each contested pass. Each keeps the same secret key and the same roster of weights, and works out the answer by keyed rendezvous hashing. Stations share passes in proportion to their weights, and retiring one moves only the passes that it held.

There are two ways to use it, and all stations must choose the same one:
- **Use [`wins`](#picking-a-winner) if a station can always track the passes that it wins.** It ignores time, so a station can win two at once.
- **Use a [plan](#planning-around-busy-antennas) if passes can overlap, or antennas can be down.** It hands a pass on when its winner is busy, but every station needs every pass and everyone's equipment.

## Getting started
Add the package to a Stet program with `stet add PATH/TO/THIS/FOLDER federation/pass_lottery`. Each example below is a whole program. Save it as src/main.stet, and run it like this:

```sh
stet build
FEDERATION_KEY=6b1f0c9ad2e4478391a5be07c3d8f265 tmp/main
```

For real use, make a key from 16 random bytes, as `openssl rand -hex 16` does, and [keep it secret](#keeping-the-key-secret).

## Picking a winner
```stet
import federation/pass_lottery { Pass, Roster, SharedKey }
import settings

fn main() -> u8 {
  secret = settings.secret("FEDERATION_KEY")
  key = SharedKey.from_hex(secret?.expose() else "") else {
    Log.line("set FEDERATION_KEY to 32 hex digits")
    return 2
  }

  var roster = Roster.new()
  roster.add("svalbard", 3)
  roster.add("kiruna", 2)

  pass = Pass { id: "57166/18342", visible_to: ["kiruna", "svalbard"] }
  if roster.wins(key, pass, "kiruna") { Console.print("tracking {pass.id}") }
  0
}
```

That prints `tracking 57166/18342`. `stet run demo/main.stet` goes on to retire a station and settle a dispute.

| Call | What it does |
|-|-|
| `SharedKey.new(bytes)`, `SharedKey.from_hex(text)` | Makes a key from 16 bytes, or from 32 hex digits. |
| `roster.add(station, weight)` | Adds a station, with any u64 as its weight. It fails if the station is already listed. |
| `roster.set_weight(station, weight)`, `roster.remove(station)` | Changes or retires a station. They fail if it isn't listed. |
| `roster.weight(station)` | Returns its weight, or none if it isn't listed. |
| `roster.winner(key, pass)` | Returns the winner, or none if no listed station can see the pass. |
| `roster.wins(key, pass, station)` | Says whether that station wins. |
| `roster.standings(key, pass)` | Returns each contender's weight and score, with the winner's first. |

### Running a federation
- **Describe each pass in the same way everywhere.** Make its id from shared facts, such as catalog and orbit numbers, and not from one station's rise time. Work out `visible_to` from the same orbital elements. Stations that disagree on either may both track a pass, or both leave it.
- **Names are compared byte for byte,** so `Kiruna` isn't `kiruna`. In `visible_to`, names that aren't on the roster are passed over, and order and repeats make no difference.
- **Check a station's own name when it starts,** with `roster.weight(name)`. If it's misspelled, `wins` is always false, and nobody tracks that station's passes.
- **A station of zero weight is a *standby*.** Standbys evenly share the passes that only they can see, and take no others. To stop a station altogether, remove it.
- **Make one roster edit at a time.** Edit a station's own roster first if it's added or gains weight, and last if it's retired or loses weight. Until every station has the edit, some passes are tracked twice, and in the other order they'd be dropped. This only helps with `wins`, since plans made from different rosters can drop passes in either order.
- **When two logs disagree,** compare the two stations' `standings` for the pass. Other scores mean another key or pass id. Another weight means another roster. A missing station is missing from the roster or from `visible_to`. If the standings match, check the name that each station gave to `wins`.

## Planning around busy antennas
A `Plan` gives each pass to an antenna that has room.

```stet
import federation/pass_lottery { Downtime, Equipment, Plan, Roster, SharedKey, TimedPass, Window }
import settings

fn main() -> u8 {
  secret = settings.secret("FEDERATION_KEY")
  key = SharedKey.from_hex(secret?.expose() else "") else {
    Log.line("set FEDERATION_KEY to 32 hex digits")
    return 2
  }

  var roster = Roster.new()
  roster.add("svalbard", 3)
  roster.add("kiruna", 2)

  passes = [
    TimedPass { id: "p1", windows: [Window { station: "svalbard", start: 0, end: 600 }] },
    TimedPass { id: "p5", windows: [
      Window { station: "svalbard", start: 300, end: 900 },
      Window { station: "kiruna", start: 360, end: 960 },
    ] },
  ]

  var equipment = Map<Text, Equipment>()
  downtime = Downtime { antenna: 1, start: 0, end: 400 }
  equipment["kiruna"] = Equipment { antennas: 2, turnaround: 60, downtimes: [downtime] }

  plan = Plan.new(key, roster, passes, equipment)
  for booking in plan.schedule("kiruna") {
    Console.print("{booking.pass_id} on antenna {booking.antenna} at {booking.start}")
  }

  0
}
```

That prints `p5 on antenna 2 at 360`. Svalbard wins both passes, but it's still tracking p1 when p5 rises.

| Call | What it does |
|-|-|
| `Plan.new(key, roster, passes, equipment)` | Makes a plan. A pass's `priority` is 0 by default, and its `preferred` is none. A station that `equipment` leaves out has one antenna, no turnaround and no downtime. |
| `plan.outcome(id)` | Returns `:tracked(station, antenna)`, `:unseen` or `:busy`. It fails for an unknown id. |
| `plan.schedule(station)` | Returns the id, antenna and window of each of its passes, by start and then antenna. It fails if the station isn't on the plan's roster. |
| `plan.retire(station)` | Takes it off the plan's roster, and offers its passes to the others. It fails if the station isn't there. |
| `plan.carry_over(roster, equipment)` | Returns the next plan's equipment, with [this plan's bookings as downtimes](#one-plan-after-another). |

Times and turnarounds are whole seconds, of any u64 size. `Plan.new` refuses these, with a `PlanError` that names the pass or station:
- a repeated id
- two windows for one station in a pass, or a window that doesn't end after it starts, even if the station isn't on the roster
- fewer than 1 or more than 64 antennas
- a downtime that doesn't end after it starts, or is for an antenna that doesn't exist
- equipment for a station that isn't on the roster

When you use a plan:
- **Act on `schedule`, and not on `wins`.** A plan may give a pass to a station that didn't win it.
- **Stations need the same key, roster, passes, preferences and equipment,** even for passes that they can't see, since one difference can move many passes. How the inputs are listed makes no difference.
- **A window's length never earns a station the pass.** A winner's ten seconds beat another station's ten minutes. So leave out windows that are too short to use, by the same rule at every station.
- **A plan has its own copy of the roster.** Editing a `Roster` doesn't change a plan, and `retire` doesn't change the `Roster`.

### Preferring a station
A pass may name one station to ask before the lottery's winner, as in `TimedPass { id: "p1", windows, preferred: "tromso" }`. **Upgrade every station to a version that has preferences before any pass names one.**

A preference is only a wish, and is never an error. It's passed over if the station has no room, has no window for the pass or isn't on the roster, so a misspelled name goes unnoticed. A standby is passed over too, unless only standbys can see the pass. A preference that's met can leave a pass of the same or a lower priority untracked.

### Retiring a station
- **Every station must make the same retirements, in the same order.**
- **Retiring a station isn't the same as planning without it.** `retire` moves only that station's passes, and a fresh plan may differ more. So a station that restarts should plan from the original roster, and then repeat the retirements.
- **A retirement rewrites the past.** `retire` isn't given a time, so it offers all of the station's passes again, even those that are over. A new booking for such a pass misleads whoever is comparing logs, and with its turnaround can block a pass that's still to come. To look up earlier passes, keep `before = copy plan` from before the retirement, and call `before.outcome(id)`.

### One plan after another
A plan knows nothing of the one before it, so it could book an antenna that's still tracking yesterday's last pass. So make each plan with the equipment that the earlier one's `carry_over` returns.

```stet
import federation/pass_lottery { Equipment, Plan, Roster, SharedKey, TimedPass, Window }
import settings

fn seen_by_both(id: Str, start: u64, end: u64) -> TimedPass {
  TimedPass { id, windows: ["svalbard", "kiruna"].map(station => Window { station, start, end }) }
}

fn main() -> u8 {
  secret = settings.secret("FEDERATION_KEY")
  key = SharedKey.from_hex(secret?.expose() else "") else {
    Log.line("set FEDERATION_KEY to 32 hex digits")
    return 2
  }

  var roster = Roster.new()
  roster.add("svalbard", 3)
  roster.add("kiruna", 2)

  var equipment = Map<Text, Equipment>()
  equipment["svalbard"] = Equipment { turnaround: 60 }

  monday = Plan.new(key, roster, [seen_by_both("p1", 86_100, 86_700)], equipment)
  carried = monday.carry_over(roster, equipment)
  tuesday = Plan.new(key, roster, [seen_by_both("p5", 86_400, 87_000)], carried)
  for booking in tuesday.schedule("kiruna") {
    Console.print("{booking.pass_id} on antenna {booking.antenna} at {booking.start}")
  }

  0
}
```

That prints `p5 on antenna 1 at 86400`. Svalbard wins both passes, but it's still tracking Monday's p1 when p5 rises.

Each booking becomes an extra downtime for its antenna, from its start until its end plus the earlier plan's turnaround, or until the largest u64 if that's sooner. Bookings of a station or an antenna that the new plan lacks are passed over, so give `carry_over` the same roster as `Plan.new`.

- **All stations must divide passes between plans alike, and carry the same bookings.** Put each pass in just one plan, by a rule that they share, such as the day of its earliest start at any station. Count every plan's times from the same moment.
- **Bookings are carried as they are at that call.** A later retirement from the earlier plan makes new ones, so every station must then carry them over and make the later plan again.
- **Only that plan's own bookings are carried,** and not those that were carried into it. If a booking can outlast the whole of the next plan, carry both plans, as in `tuesday.carry_over(roster, monday.carry_over(roster, equipment))`.
- **Save the equipment that each plan was made with.** A station that restarts needs it to make the same plan again.

## Keeping the key secret
A key is *sealed*, so a failing test, `trace` and `stet eval` never show it. They can still show the bytes or the hex that you made it from, so keep those inside the function that makes it. They may show nothing of a plan or anything else that holds a key, so look at its outcomes and schedules instead.

Stet doesn't allow a sealed value in a `const`, in a failure, in a stored function's arguments, or in a result that's passed between cores, and a test can't run a port that returns one. So make a key in a function, and pass it as an argument.

## Speed
`winner` doesn't allocate, and takes about 60 ns, plus 25 to 35 ns for each station that can see the pass (bench/main.stet). Planning 100,000 passes, each seen by 10 of 100 stations, takes about 0.5 s, with or without preferences (test/large_plan.stet). It takes up to about 2.5 s if every station has 64 antennas and they're all busy, and about 10 s if a million downtimes block them.

## What's proved
Each rule names its claims. A method's are beside its code, and the rest are in the group's file.

**The lottery** (proved/lottery.stet), for every key, roster and pass:
- Two stations pick the same winner if they have the same key, pass, and weights for the stations that can see it, listed in any order (`stations_agree`).
- The winner is on the roster and can see the pass. If there's such a station, `wins` is true of exactly one (`exactly_one_station_acts`).
- A removed station wins nothing, and every pass that it didn't hold keeps its winner (`remove_moves_only_its_passes`).
- Adding a station, or raising its weight, only moves passes to it. Lowering its weight only moves passes from it (`add_moves_passes_only_to_it`, `set_weight_moves_only_its_passes`).
- A standby never wins a pass that a station with positive weight can see (`Roster.winner`).
- Each station's score and delay, and the winner, are those that [the published steps](#how-a-winner-is-picked) give (`tickets_are_as_published`, `winner_is_as_published`).
- Weighted comparisons are exact, for any weights (`Ticket.beats`).
- `standings` has each listed station that can see the pass exactly once, with its weight, score and delay, and no other. It begins with the winner, and each later station wins once those above it are retired (`Roster.standings`, `next_in_line_wins`).
- Any 32 hex digits give the key with those bytes, and no other text gives a key (`SharedKey.from_hex`).
- A roster edit changes only the station that it names, and a refused one changes nothing (`Roster.add`, `Roster.set_weight`, `Roster.remove`).

**One plan** (proved/one_plan.stet):
- A new plan and each retirement make just the decisions that [the published steps](#how-a-plan-is-made) do (`Plan.new`, `Plan.retire`).
- Two stations with the same inputs, including preferences, however they're listed, get the same outcomes and schedules. They still do after the same retirements in the same order (`new_plans_agree`, `retirements_agree`, `answers_agree`).
- On any second an antenna has at most one pass, counting turnarounds, and none while it's down (`antennas_do_one_thing`).
- A tracked pass is in just one schedule, once: that of the station that its outcome names, with that station's window (`schedules_match_outcomes`, `antennas_do_one_thing`).
- A standby never gets a pass that a listed station with positive weight can see, even if the pass prefers it (`schedules_match_outcomes`).
- A new plan leaves a pass untracked only if every listed station that can see it has no room, or is a standby that the rule above keeps out (`no_pass_is_dropped_needlessly`). Another arrangement might still track more passes, and after a retirement a pass may stay busy though a standby could now take it.
- After a retirement the station has no passes, and only the passes that it held change their outcome. A refused retirement changes nothing (`retire_moves_only_its_passes`, `Plan.retire`).
- A plan is refused for just the inputs that are [listed above](#planning-around-busy-antennas), and the other calls fail just for an unknown id or station (`Plan.new`, `Plan.outcome`, `Plan.schedule`, `Plan.retire`).

**Preferences** (proved/preferences.stet):
- When no pass names a preferred station, a new plan follows the steps of the versions that had no preferences. A retirement always does (`plans_are_as_before`, `retirements_are_as_before`).
- In a new plan, preferences never change the order of the passes, and a pass's preference never changes the outcome of a pass of higher priority (`preferences_spare_higher_priorities`).

**Two plans in a row** (proved/plans_in_a_row.stet), when the later one is made with the roster that `carry_over` was given and the equipment that it returned:
- On no second is an antenna occupied in both, counting each plan's own turnaround. That still holds after retirements from the later plan, but not from the earlier one (`carrying_over_leaves_time`, `retirements_leave_time`, `plans_in_a_row_never_double_book`).
- Carrying over adds just the downtimes that are [described above](#one-plan-after-another), and changes nothing else about a station's equipment. It never makes good equipment bad, or bad equipment good (`Plan.carry_over`).
- Two stations that agreed on the earlier plan, and have the same inputs for the later one, agree on that too (`carrying_over_agrees`).

**No call panics or runs forever** (the `must` lines in pass_lottery.stet), so a program that says `must not panic` can use any of them. slow/caller_must_not_panic.sh checks that, and is too slow for `stet test`, so run it by hand after a change. Every module is under `must be proved`, as test/must_be_proved.sh checks, so no test can replace a proof.

### Where the proofs stop
- They compare the code with a copy of the steps in published/, and not with this page.
- They don't see an older version's code. Its sweeps are written out in published/steps_before_preferences.stet, which shares today's rules for lines, room and order. So only tests would catch a change to those rules.
- The values in the lottery's table of logarithms, `T`, aren't proved. A test checks each of the 1,025.
- They rely on Stet's standard library, whose SipHash, hex decoding, sorting and 128-bit products are proved separately, and on there being enough memory.
- They assume that stations were given the same inputs, which the package doesn't check.

## What's only tested
- Shares are in proportion to weights, and standbys and stations with similar names share evenly. The tests count wins over 4,000 to 30,000 passes, and allow four standard deviations.
- A delay is within 2 × 10^−7 of the logarithm of `score | 1`, and a higher score never has a longer one.
- The steps are the same from one version to the next. The tests pin scores, delays, winners, standings and plans that came from a separate implementation, and compare the package with plain models.
- Stations that act on `wins` drop no pass while one roster edit is reaching them in [the order above](#running-a-federation). That isn't true of stations that follow plans.
- A caller can't read a key's bytes, print it, log it or turn it into JSON, even from a plan. Nor do test reports, traces and `stet eval` show it.
- The defaults for a priority, a preference and equipment, and how long planning takes.
- Which error a refusal gives, the name in it, and its wording.

That nobody can predict winners without the key rests on SipHash, and is neither proved nor tested.

## How a winner is picked
This must never change, since stations don't upgrade together. `sip` is SipHash-2-4, texts are UTF-8, and numbers become bytes in little-endian order.
1. The pass's own key is `a` followed by `b`, where `a = sip(key, id)` and `b = sip(key, a)`.
2. A station's *score* is `sip(pass's key, name)`.
3. Its *delay* is about −log2(score / 2^64), in units of 2^−56. To be exact, shift `score | 1` left by `z` bits, until its top bit is set. Let `i` be the 10 bits below that one, and `f` the next 24. With `T(i) = floor(2^32 × log2(2048 / (1024 + i)))`, the delay is `z × 2^56 + T(i) × (2^24 − f) + T(i + 1) × f + 1`.
4. The lowest `delay / weight` wins: station A beats B if `A's delay × B's weight < B's delay × A's weight`, in 128 bits. A tie goes to the higher score, and then to the name whose bytes sort first.

The logarithm is what makes shares proportional. If scores were simply multiplied by weights, weights of 2 and 1 would split passes 75 to 25.

## How a plan is made
The plan for a given input must never change either. When no pass names a preferred station, plans and retirements are the same as in versions that had no preferences.
1. **Lines.** Windows of stations that aren't on the roster are passed over. A pass's *line* is its standings among the stations that have a window for it. If any of them has a positive weight, even a busy one, those of zero weight are left out. The first in line is the lottery's winner.
2. **Room.** A pass occupies an antenna from its window's start until its end plus the station's turnaround, a sum that's exact even beyond 64 bits. The next may begin on that very second. A downtime is over on the second that it ends. A station takes a pass on its lowest-numbered antenna that's neither occupied nor down during any of that time, including the turnaround. If there's none, it has no room.
3. **Order.** Passes are ordered by priority, highest first. Then they go by earliest start at any station on the roster, even one of zero weight, and then by the bytes of their ids. A preference doesn't move a pass in this order.
4. **Sweeps.** Each priority is finished before the next, in two sweeps:
   1. In the *first-choices sweep*, each pass, in order, goes to its preferred station, if it names one that's in its line and has room. Otherwise it goes to its lottery winner, if that has room. A preference that can't be met is passed over, and never displaces a pass that's already booked.
   2. In the *whole-line sweep*, each pass left over, in order, goes to the first station in its line that has room, whatever it prefers. If none has, the pass is *busy*, or *unseen* if its line is empty.
5. **Retiring.** The station comes off the plan's roster. The passes that it was to track are offered again in their original order, as in the whole-line sweep, with lines from the smaller roster, which a standby may now be in. Preferences play no part. Every other pass stays exactly as it was. So no pass is displaced, even by one of a higher priority, and a busy pass stays busy, whatever its line is now.
