// Works out from the targets which services have to stop, and which can't start until a restart.

import ./ledger { ServiceState }
import ./room { Occupancy }
import ./rules { is_up }

// Says which services have to stop: for good, for a hold, because a need went down, or because they
// or their needs are moving.
pub fn find_leavers(occupancy: Occupancy, is_held_off: [Bool]) -> List<Bool> {
  proved require occupancy.ledger.services.size == occupancy.cluster.services.size
  claim result.size == occupancy.ledger.services.size
  claim every at, state in occupancy.ledger.services {
    if is_up(state) and (occupancy.targets.get(at) is some(none) or is_held_off.get(at) == true) {
      result[at]
    }
  }

  Occupancy { cluster, ledger, targets, now } = occupancy
  may_move = occupancy.has_room_for_moves()
  var is_leaving = List.filled(cluster.services.size, false)
  for service in cluster.start_order {
    state = ledger.services[service]
    target = targets[service]
    is_moving = may_move
      and target is some(machine)
      and state.machine() != machine
      and ledger.may_try(cluster, service, machine, now)

    is_leaving[service] = state.is_active()
      and (target is none
        or is_held_off[service]
        or ledger.is_interrupted[service]
        or is_moving
        or cluster.services[service].needs.any(need => is_leaving[need]))
  }

  is_leaving
}

// Starting it would be a restart, and not the end of a move or a try after a failure.
pub fn needs_restart(state: ServiceState, is_kept_up: Bool) -> Bool {
  not state.is_active() and not is_kept_up
}

// Says which services have to wait for a restart: those that need one, and those that use one that
// waits, unless they're up and don't have to stop.
pub fn find_waiting(occupancy: Occupancy, is_kept_up: [Bool], is_held_off: [Bool]) -> List<Bool> {
  proved require occupancy.ledger.services.size == occupancy.cluster.services.size

  is_leaving = find_leavers(occupancy, is_held_off)
  var is_waiting = List.filled(is_leaving.size, false)
  for at in occupancy.cluster.start_order {
    state = occupancy.ledger.services[at]
    runs_on = state.is_active() and not is_leaving[at]
    is_waiting[at] = needs_restart(state, is_kept_up[at])
      or (not runs_on and occupancy.cluster.services[at].needs.any(need => is_waiting[need]))
  }

  is_waiting
}
