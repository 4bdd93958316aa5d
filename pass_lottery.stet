// Lets ground stations agree, without talking, on which of them takes each contested pass. A
// Roster picks a pass's winner, and a Plan shares out many passes around busy antennas.
//
// This file only lists the public names. Each file's code rests only on those before it here:
// - the lottery: shared_key, delay, ticket, roster
// - plans: plan_input, outcome, timeline, station, asking, ledger, plan
//
// Their claims hold them to the frozen steps in published/. proved.stet leads to the other rules.

pub module

must be proved
must not panic
must terminate

import ./delay
import ./outcome
import ./plan
import ./plan_input
import ./shared_key
import ./station
import ./ticket

// This declares Pass, Roster and RosterError. It's a part, and not a module with aliases here,
// because a caller can't write `Roster is ItsOwnTrait` of an alias. So the code for plans imports
// those three from this module, and should import nothing else from it.
part roster

pub type SharedKey = shared_key.SharedKey
pub type Ticket = ticket.Ticket
pub type Delay = delay.Delay

pub type Plan = plan.Plan
pub type Outcome = outcome.Outcome
pub type Booking = station.Booking
pub type TimedPass = plan_input.TimedPass
pub type Window = plan_input.Window
pub type Equipment = plan_input.Equipment
pub type Downtime = plan_input.Downtime
pub type PlanError = plan_input.PlanError
