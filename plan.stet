// Plans passes around busy antennas, as README.md's "How a plan is made" says.
//
// Stations don't upgrade together, so the plan for a given input must never change.
import ./asking { in_order }
import ./ledger { Ledger }
import ./outcome { Outcome }
import ./pass_lottery { Roster }
import ./plan_input {
  Equipment, PlanError, TimedPass, are_valid_passes, check_equipment, check_passes,
  is_valid_equipment, is_valid_gear,
}
import ./published/plan_steps { Federation, gear_of, is_ordered, planned, swept, without_station }
import ./shared_key { SharedKey }
import ./station { Booking }

// The passes stay in their original order, though a retirement may change their earliest starts.
pub type Plan { internal readonly passes: List<TimedPass>, internal readonly ledger: Ledger }
  claim are_valid_passes(@passes)
  claim every id, _ in @ledger.outcomes {
    any pass in @passes { pass.id == id }
  }
  claim every pass in @passes {
    @ledger.is_settled(pass) or @ledger.outcomes.get(pass.id) == :busy
  }

// A station that `equipment` leaves out has the default: one antenna, which is always ready.
pub fn Plan.new(
  key: SharedKey,
  roster: Roster,
  passes: [TimedPass],
  equipment: Map<Text, Equipment> = Map(),
) -> Plan fails PlanError {
  // `must not panic` and `must terminate` say this too, but a proof about two plans needs it here.
  claim never panics
  claim terminates

  claim succeeds == (are_valid_passes(passes) and is_valid_equipment(roster, equipment))
  claim if succeeds {
    is_permutation(result.passes, passes)
      and is_ordered(roster, result.passes)
      and identical(result.ledger.federation(), Federation { key, roster, equipment })
      and result.ledger.decisions == planned(result.ledger.federation(), result.passes)
  }

  claim if succeeds {
    every pass in passes { result.ledger.is_settled(pass) }
  }

  check_passes(passes)
  check_equipment(roster, equipment)

  ordered = in_order(roster, passes)
  var ledger = Ledger(key, roster, equipment)
  spec blank = ledger
  var done = 0
  while done < ordered.size {
    invariant 0 <= done <= ordered.size
    invariant ledger.extends(blank) and ledger.adds_only(blank, ordered[..done])
    invariant every pass in ordered[..done] { ledger.is_settled(pass) }
    invariant if 0 < done < ordered.size { ordered[done - 1].priority > ordered[done].priority }
    invariant ledger.decisions == planned(ledger.federation(), ordered[..done])

    priority = ordered[done].priority
    end = done + ordered[done..].partition_point(pass => pass.priority == priority)
    prove ordered[..end].find_where(pass => pass.priority == priority) == done
    spec earlier = ledger
    ledger.plan_priority(ordered[done..end])
    proof ledger.keeps_settled(earlier, ordered[..done])
    done = end
  }

  Plan { passes: ordered, ledger }
}

pub fn Plan.outcome(self, pass_id: Str) -> Outcome fails PlanError {
  claim succeeds == any pass in @passes { pass.id == pass_id }
  claim if succeeds { result == @ledger.outcomes.get(pass_id) }

  @ledger.outcomes.get(pass_id) else fail :unknown_pass(pass_id)
}

// Returns the station's passes, by start and then by antenna. An unknown name is refused, or a
// station that misspelled its own would track nothing.
pub fn Plan.schedule(self, station: Str) -> List<Booking> fails PlanError {
  claim succeeds == (@ledger.roster.weight(station) is not none)
  claim if succeeds { is_permutation(result, @ledger.stations[station].bookings) }
  claim if succeeds {
    result.sorted((a, b) => (a.start, a.antenna) < (b.start, b.antenna))
  }

  listed = @ledger.stations.get(station) else fail :unknown_station(station)
  listed.schedule()
}

// Takes a station off the plan's roster, and offers its passes to the others. Nothing else moves,
// so a plan made afresh without the station may differ.
pub fn Plan.retire(edit self, station: Str) fails PlanError {
  spec before = old @ledger

  claim fails == (before.roster.weight(station) is none)
  claim if fails { identical(self, old self) }
  claim @passes == old @passes
  claim @ledger.roster.weight(station) is none
    and @ledger.roster.matches_apart_from(before.roster, station)
  claim every name, kept in @ledger.stations { kept.extends(before.stations[name]) }
  claim if succeeds {
    every pass in @passes {
      if before.is_at(pass.id, station) {
        @ledger.is_settled(pass)
      } else {
        @ledger.outcomes.get(pass.id) == before.outcomes.get(pass.id)
      }
    }
  }

  claim identical(@ledger.federation(), Federation {
    ..before.federation(),
    roster: @ledger.roster,
  })

  claim if succeeds {
    @ledger.decisions == swept(
      @ledger.federation(),
      without_station(before.decisions, station),
      @passes,
      :whole_line,
    )
  }

  @ledger.withdraw(station)

  // The other stations' passes stay settled, but a busy one's line may have changed.
  prove every pass in @passes {
    if before.is_settled(pass) and not before.is_at(pass.id, station) {
      @ledger.is_settled(pass) or @ledger.outcomes.get(pass.id) == :busy
    }
  }

  spec withdrawn = @ledger
  @ledger.sweep_whole_line(@passes)
  proof @ledger.keeps_settled(withdrawn, @passes)
}

// Returns the equipment to make the next plan with, given that plan's roster and its own equipment.
// Each booking becomes a downtime, unless the next plan lacks its station or its antenna.
pub fn Plan.carry_over(
  self,
  roster: Roster,
  equipment: Map<Text, Equipment> = Map(),
) -> Map<Text, Equipment> {
  claim is_valid_equipment(roster, result) == is_valid_equipment(roster, equipment)
  claim every name: Text {
    if roster.weight(name) is not none and @ledger.stations.get(name) is some(station) {
      station.is_carried_over(gear_of(equipment, name), gear_of(result, name))
    } else {
      result.get(name) == equipment.get(name)
    }
  }

  var carried = copy equipment
  for name, station in @ledger.stations {
    invariant every other: Text {
      if roster.weight(other) is not none
          and not _rest.has(other)
          and @ledger.stations.get(other) is some(done) {
        carried.get(other) is some(gear)
          and done.is_carried_over(gear_of(equipment, other), gear)
          and is_valid_gear(gear) == is_valid_gear(gear_of(equipment, other))
      } else {
        carried.get(other) == equipment.get(other)
      }
    }

    if roster.weight(name) is none { continue }
    carried[name] = station.carry_over(equipment.get(name) else Equipment {})
  }

  carried
}
