// Compares the package with a slow, plain lottery, which shares none of its code.
import pass_lottery { Pass, Roster, SharedKey }
import siphash

data Station { name: Text, weight: u64 }

fn plain_score(key: [u8; 16], pass_id: Str, station: Str) -> u64 {
  first = siphash.siphash(key, pass_id).le_bytes()
  second = siphash.siphash(key, first).le_bytes()
  var pass_key = [u8(0); 16]
  for i in 0..8 { (pass_key[i], pass_key[8 + i]) = (first[i], second[i]) }
  siphash.siphash(pass_key, station)
}

fn plain_knot(index: i128) -> i128 {
  exact = (2048.0 / F64(1024 + Int(index))).log2() * F64(1 << 32)
  exact.floor().to_int() else panic("a knot is at most 2^32")
}

fn plain_delay(score: u64) -> i128 {
  var mantissa = i128(score | 1), delay: i128 = 1
  while mantissa < 1 << 63 {
    mantissa *= 2
    delay += 1 << 56
  }

  segment = mantissa / (1 << 53) - 1024
  step = mantissa % (1 << 53) / (1 << 29)
  delay + plain_knot(segment) * (1 << 24) - (plain_knot(segment) - plain_knot(segment + 1)) * step
}

fn plain_beats(key: [u8; 16], pass_id: Str, a: Station, b: Station) -> Bool {
  if (a.weight == 0) != (b.weight == 0) { return b.weight == 0 }
  (score_a, score_b) = (plain_score(key, pass_id, a.name), plain_score(key, pass_id, b.name))
  (plain_delay(score_a) * b.weight, score_b, a.name)
    < (plain_delay(score_b) * a.weight, score_a, b.name)
}

// Returns the stations that can see the pass, with the winner first.
fn plain_ranking(key: [u8; 16], stations: [Station], pass: Pass) -> List<Text> {
  var contenders = stations.filter(station => pass.visible_to.has(station.name))
  contenders.sort_with((a, b) => plain_beats(key, pass.id, a, b))
  contenders.map(station => station.name)
}

// Checks the winner, and every field of every ticket in the standings.
fn expect_plain_answers(key: [u8; 16], roster: Roster, stations: [Station], pass: Pass) {
  ranking = plain_ranking(key, stations, pass)
  expect roster.winner(SharedKey(key), pass) == ranking.first()

  standings = roster.standings(SharedKey(key), pass)
  expect standings.map(entry => "{entry.station}") == ranking
  for entry in standings {
    expect stations.has(Station { name: entry.station, weight: entry.weight })
    expect entry.score == plain_score(key, pass.id, entry.station)
    expect entry.delay == plain_delay(entry.score)
  }
}

test "the package agrees with a plain lottery on stations of any name" (
  key: [u8; 16],
  id: Text,
  weights: Map<Text, u64>,
) {
  var roster = Roster()
  for name, weight in weights { roster.add(name, weight) }
  stations = weights.map((name, weight) => Station { name, weight })
  expect_plain_answers(key, roster, stations, Pass { id, visible_to: weights.keys() })
}

// With so few names, steps often concern the same station.
type Site = kiruna | malindi | perth | svalbard | troll
type Step = put(Site, u64) | remove(Site) | contest(Text, List<Site>)

test "the package agrees with a plain lottery as the roster is edited" (
  key: [u8; 16],
  steps: List<Step>,
) {
  var roster = Roster(), stations = List<Station>()
  for site in Site.all {
    roster.add(site.name, 1)
    stations.push(Station { name: site.name, weight: 1 })
  }

  for step in steps {
    match step {
      :put(site, weight) => {
        if stations.any(station => station.name == site.name) {
          roster.set_weight(site.name, weight)
        } else {
          roster.add(site.name, weight)
        }

        stations.retain(station => station.name != site.name)
        stations.push(Station { name: site.name, weight })
      }
      :remove(site) => if stations.any(station => station.name == site.name) {
        roster.remove(site.name)
        stations.retain(station => station.name != site.name)
      }
      :contest(id, sites) => {
        pass = Pass { id, visible_to: sites.map(site => "{site.name}") }
        expect_plain_answers(key, roster, stations, pass)
      }
    }
  }
}
