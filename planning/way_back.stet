// Keeps a machine that gathering empties on for a while, so that a move which fails can go back.

import ./cluster { Cluster, Seconds }
import ./ledger { Ledger }

pub type WayBack {
  pub readonly machine: Int,
  // The services that gathering moves off it.
  leavers: List<Int>,
  // When it would have been powered off, if it hadn't waited.
  emptied_at: Seconds? = none,
}

// Returns one for each machine that a service leaves, as its target goes from `before` to `after`.
pub fn open_ways_back(ledger: Ledger, before: [Int?], after: [Int?]) -> List<WayBack> {
  var ways = List.filled_by(ledger.machines.size, machine => WayBack { machine, leavers: [] })
  for service, target in after {
    origin = ledger.services[service].machine() else before[service] else continue
    if target is not none and target != origin { ways[origin].leavers.push(service) }
  }

  ways.filter(way => not way.leavers.is_empty())
}

pub fn WayBack.stop_waiting_for(edit self, is_not_coming: [Bool]) {
  @leavers.retain(service => not is_not_coming[service])
}

pub fn WayBack.note_if_empty(edit self, ledger: Ledger, now: Seconds) {
  if not ledger.places().has(some(@machine)) { @emptied_at = @emptied_at else now }
}

pub fn WayBack.is_over(
  self,
  cluster: Cluster,
  ledger: Ledger,
  targets: [Int?],
  now: Seconds,
) -> Bool {
  have_arrived =
    @leavers.all(at => ledger.services[at] is :running(machine) and targets[at] == machine)

  // Only the power-off is sure to end a stuck service, and it can't start elsewhere until then.
  has_stuck_service = ledger.services.any(state => state.is_stuck_on(@machine, now))

  have_arrived
    or has_stuck_service
    or (@emptied_at is some(time) and Int(now) - time >= cluster.policy.fallback_time)
}
