// Shows that asking the stations in a pass's line, as ledger.stet does, is the same as looking for
// the one that takes it, as the published steps do. This file only holds proofs, which are free to
// change.
import ../asking { is_line }
import ../plan_input { TimedPass, Window, are_valid_windows }
import ../published/plan_steps {
  Decision, Federation, booked, is_decided, is_first_with_room, is_winner_with_room, lowest_antenna,
  offered_to_first_choices, offered_to_whole_line, stands_above, untracked,
}

pub proof fn first_choices_offer_follows_line(
  federation: Federation,
  made: [Decision],
  pass: TimedPass,
  line: [Window],
) {
  require is_line(federation.key, federation.roster, pass, line)
  require are_valid_windows(pass.windows), not is_decided(made, pass)

  spec after = offered_to_first_choices(federation, made, pass)

  claim if line.first_where(window => window.station == pass.preferred) is some(preferred)
      and lowest_antenna(federation, made, preferred) > 0 {
    after == booked(federation, made, pass, preferred)
  } else if line.first() is some(winner) and lowest_antenna(federation, made, winner) > 0 {
    after == booked(federation, made, pass, winner)
  } else {
    after == made
  }

  line_has_no_ties(federation, pass, line)
  prove every j in 0..line.size {
    is_winner_with_room(federation, made, pass, line[j])
      == (j == 0 and lowest_antenna(federation, made, line[j]) > 0)
  }
}

// The stations before `at` have been asked, and had no room.
pub proof fn whole_line_offer_follows_line(
  federation: Federation,
  made: [Decision],
  pass: TimedPass,
  line: [Window],
  at: Size,
) {
  require is_line(federation.key, federation.roster, pass, line), at <= line.size
  require not is_decided(made, pass)
  require every asked in line[..at] { lowest_antenna(federation, made, asked) == 0 }

  spec after = offered_to_whole_line(federation, made, pass)

  claim if at < line.size and lowest_antenna(federation, made, line[at]) > 0 {
    after == booked(federation, made, pass, line[at])
  }

  claim if at == line.size { after == made + [untracked(pass.id, is_seen: at > 0)] }

  line_has_no_ties(federation, pass, line)
  prove every j in 0..line.size {
    is_first_with_room(federation, made, pass, line[j])
      == (lowest_antenna(federation, made, line[j]) > 0
        and every i in 0..j { lowest_antenna(federation, made, line[i]) == 0 })
  }
}

proof fn line_has_no_ties(federation: Federation, pass: TimedPass, line: [Window]) {
  require is_line(federation.key, federation.roster, pass, line)

  claim every j in 0..line.size {
    every i in 0..j {
      not stands_above(federation.key, federation.roster, pass.id, line[j].station, line[i].station)
    }
  }
}
