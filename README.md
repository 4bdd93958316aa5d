# pass_lottery
Lets ground stations agree, without talking, on which of them takes each contested pass. Every station keeps the same secret key and the same roster, works out the winner for itself by keyed rendezvous hashing, and tracks only the passes that it wins. Stations share passes in proportion to their weights, and retiring one moves only the passes that it held.

Add it to a Stet program with `stet add PATH/TO/THIS/FOLDER federation/pass_lottery`.

```stet
import federation/pass_lottery { Pass, Roster, SharedKey }
import settings

fn main() -> u8 {
  secret = settings.secret("FEDERATION_KEY")
  key = SharedKey.from_hex(secret?.expose() else "") else {
    Log.line("set FEDERATION_KEY to 32 hex digits")
    return 2
  }

  var roster = Roster.new()
  roster.add("svalbard", 3)
  roster.add("kiruna", 2)
  roster.add("rooftop", 0)

  pass = Pass { id: "57166/18342", visible_to: ["kiruna", "svalbard"] }
  if roster.wins(key, pass, "kiruna") { Console.print("tracking {pass.id}") }
  0
}
```

With `FEDERATION_KEY=6b1f0c9ad2e4478391a5be07c3d8f265`, that prints `tracking 57166/18342`. Make a key of your own from 16 random bytes, as `openssl rand -hex 16` does. demo/main.stet goes on to retire a station and settle a dispute. Build it with `stet build demo/main.stet -o tmp/demo`, and run `tmp/demo`.

| Call | What it does |
|-|-|
| `SharedKey.new(bytes)`, `SharedKey.from_hex(text)` | Makes a key from 16 bytes, or from 32 hex digits. |
| `roster.add(station, weight)` | Adds a station, with any u64 as its weight. It fails if the station is already listed. |
| `roster.set_weight(station, weight)`, `roster.remove(station)` | Changes or retires a station. They fail if it isn't listed. |
| `roster.weight(station)` | Returns its weight, or none if it isn't listed. |
| `roster.winner(key, pass)` | Returns the station that takes the pass, or none if no listed station can see it. |
| `roster.wins(key, pass, station)` | Says whether that station takes it. |
| `roster.standings(key, pass)` | Returns each contender's weight and score, with the winner's first. |

`winner` takes about 60 ns, plus 25 to 35 ns for each station that can see the pass, as bench/main.stet measures it, and doesn't allocate.

## Running a federation
- **Describe each pass in the same way everywhere.** Make its id from what all stations agree on, such as a catalog number and an orbit number, and not from a station's own rise time. Work out `visible_to` from the same orbital elements. Stations that disagree on either may both track a pass, or both leave it.
- **Names are compared byte for byte,** so `Kiruna` isn't `kiruna`. A name in `visible_to` that isn't on the roster is passed over, as a retired station's should be. Order and repeats make no difference.
- **Check a station's own name when it starts,** with `roster.weight(name)`. If the name is misspelled, `wins` is always false, and nobody tracks the passes that the others leave to it.
- **A weight of zero is a standby.** It only takes passes that no station with a positive weight can see, and standbys share those evenly. To stop a station altogether, remove it.
- **Make one roster edit at a time, and mind who gets it first.** When a station is added or gains weight, edit its own roster first. When it's retired or loses weight, edit its own roster last. Some passes are then tracked twice until every station has the edit. In the other order, nobody tracks those passes.
- **When two logs disagree,** compare the two stations' `standings` for the pass. Other scores mean another key or pass id. Another weight means another roster. A missing station is missing from the roster or from `visible_to`. If the standings match, check the name that each station gave to `wins`.

## What's proved
For every key, roster and pass:
- Two stations pick the same winner if they have the same key, the same pass, and the same weights for the stations that can see it, in whatever order they list them.
- The winner is on the roster and can see the pass. If there's such a station, `wins` is true of exactly one.
- A removed station wins nothing, and every pass that it didn't hold keeps its winner.
- Adding a station, or raising its weight, only moves passes to it. Lowering its weight only moves passes from it.
- A station with zero weight never wins a pass that a station with positive weight can see.
- Two stations' weighted delays (below) are compared exactly, for any weights, and the winner comes before every other contender.
- The winner is the one that the steps below pick, and each score and delay is the one that they give, however a name or a pass's id is spelled and however long it is.
- `standings` has each listed station that can see the pass exactly once, with its weight, score and delay, and no other. It begins with the winner, and each later station wins once those above it are retired.
- `from_hex` accepts any 32 hex digits and nothing else, and gives the key with those bytes.
- A roster edit changes only the station that it names, and a refused one changes nothing.
- No call panics or runs forever.

`must be proved` covers every module, so a release is refused if one of these is left to tests. test/must_be_proved.sh checks that.

Where the proofs stop:
- They know the steps below as published.stet writes them out. It shares the table `T` with the code, so `T`'s values aren't proved. A test compares each of the 1,025 with its logarithm.
- They rely on Stet's standard library, whose SipHash, hex decoding, sorting and 128-bit products are proved separately, and on there being enough memory.
- Nothing can check that two stations were given the same key, roster and pass.

These are only tested:
- Shares are in proportion to weights, and standbys and stations with similar names share evenly. The tests count wins over 4,000 to 30,000 passes, and allow four standard deviations.
- A delay is within 2 × 10^−7 of the logarithm of `score | 1`, and a higher score never has a longer one.
- The steps themselves haven't changed. The tests pin scores, delays, winners and standings that came from a separate implementation, and compare the package with a plain model.
- No pass is dropped while one edit is reaching the stations in the order above.
- A caller can't read a `SharedKey`'s bytes, print it, log it or turn it into JSON.
- The wording of errors.

That nobody can predict winners without the key is neither proved nor tested. It rests on SipHash.

## How a winner is picked
This must never change, since stations don't upgrade together. `sip` is SipHash-2-4, texts are UTF-8, and numbers become bytes in little-endian order.
1. The pass's own key is `a` followed by `b`, where `a = sip(key, id)` and `b = sip(key, a)`.
2. A station's *score* is `sip(pass's key, name)`.
3. Its *delay* is about −log2(score / 2^64), in units of 2^−56. To be exact, shift `score | 1` left by `z` bits, until its top bit is set. Let `i` be the 10 bits below that one, and `f` the next 24. With `T(i) = floor(2^32 × log2(2048 / (1024 + i)))`, the delay is `z × 2^56 + T(i) × (2^24 − f) + T(i + 1) × f + 1`.
4. The lowest `delay / weight` wins: station A beats B if `A's delay × B's weight < B's delay × A's weight`, in 128 bits. A tie goes to the higher score, and then to the name whose bytes sort first.

The logarithm is what makes shares proportional. If scores were simply multiplied by weights, weights of 2 and 1 would split passes 75 to 25.
