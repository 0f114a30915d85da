// Keeps a machine that gathering empties on for a while, so that a move which fails can go back.

import ./cluster { Seconds }
import ./ledger { Ledger }
import ./room { Occupancy }

pub type WaysBack { ways: List<WayBack> = [] }

type WayBack {
  machine: Int,
  // The services that gathering moves off it.
  leavers: List<Int>,
  // When it would have been powered off, if it hadn't waited.
  emptied_at: Seconds? = none,
}

pub fn WaysBack.new() -> WaysBack { WaysBack {} }

// Opens one to each machine that a service leaves, as its target goes from `before` to `after`.
pub fn open_ways_back(ledger: Ledger, before: [Int?], after: [Int?]) -> WaysBack {
  var ways = List.filled_by(ledger.machines.size, machine => WayBack { machine, leavers: [] })
  for service, target in after {
    origin = ledger.services[service].machine() else before[service] else continue
    if target is not none and target != origin { ways[origin].leavers.push(service) }
  }

  WaysBack { ways: ways.filter(way => not way.leavers.is_empty()) }
}

pub fn WaysBack.lead_to(self, machine: Int) -> Bool { @ways.any(way => way.machine == machine) }

pub fn WaysBack.stop_waiting_for(edit self, is_not_coming: [Bool]) {
  for edit way in @ways { way.leavers.retain(service => not is_not_coming[service]) }
}

pub fn WaysBack.close_finished(edit self, occupancy: Occupancy) {
  for edit way in @ways { way.note_if_empty(occupancy.ledger, occupancy.now) }
  @ways.retain(way => not way.is_over(occupancy))
}

fn WayBack.note_if_empty(edit self, ledger: Ledger, now: Seconds) {
  if not ledger.places().has(some(@machine)) { @emptied_at = @emptied_at else now }
}

fn WayBack.is_over(self, occupancy: Occupancy) -> Bool {
  Occupancy { cluster, ledger, targets, now } = occupancy
  have_arrived =
    @leavers.all(at => ledger.services[at] is :running(machine) and targets[at] == machine)

  // Only the power-off is sure to end a stuck service, and it can't start elsewhere until then.
  has_stuck_service = ledger.services.any(state => state.is_stuck_on(@machine, now))

  have_arrived
    or has_stuck_service
    or (@emptied_at is some(time) and Int(now) - time >= cluster.policy.fallback_time)
}
