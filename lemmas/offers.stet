// Shows that ledger.stet's way of offering a pass follows the published steps. This file only holds
// a proof, which is free to change.
import ../asking { is_line }
import ../plan_input { TimedPass, Window }
import ../published/plan_steps {
  Decision, Federation, Sweep, lowest_antenna, offered, stands_above, takes, tracked, untracked,
}

// Asking each station in line in turn is the same as looking for the one that takes the pass.
pub proof fn offer_follows_line(
  federation: Federation,
  made: [Decision],
  pass: TimedPass,
  sweep: Sweep,
  line: [Window],
  at: Size,
) {
  require is_line(federation.key, federation.roster, pass, line), at <= line.size
  require every decision in made { decision.pass_id != pass.id }
  require every asked in line[..at] { lowest_antenna(federation, made, asked) == 0 }

  spec after = offered(federation, made, pass, sweep)

  claim if at < line.size
      and lowest_antenna(federation, made, line[at]) > 0
      and (sweep == :lines or at == 0) {
    after == made + [tracked(pass.id, line[at], lowest_antenna(federation, made, line[at]))]
  }

  claim if sweep == :winners and (at > 0 or line.size == 0) { after == made }
  claim if sweep == :lines and at == line.size {
    after == made + [untracked(pass.id, is_seen: at > 0)]
  }

  prove every j in 0..line.size {
    every i in 0..j {
      not stands_above(federation.key, federation.roster, pass.id, line[j].station, line[i].station)
    }
  }

  prove every j in 0..line.size {
    takes(federation, made, pass, sweep, line[j])
      == (lowest_antenna(federation, made, line[j]) > 0 and every i in 0..j {
        sweep == :lines and lowest_antenna(federation, made, line[i]) == 0
      })
  }
}
