// Proposes the actions that would bring the cluster nearer to its goals. A proposal may be
// premature: the ledger drops it, and it's made again at the next step.

import ./cluster { Cluster }
import ./conditions { Conditions }
import ./goals { Goals }
import ./leavers { find_leavers }
import ./ledger { Action, Ledger, Placement }
import ./precedence { find_crowders }
import ./rules { is_no_held_start, is_no_restart, is_up, leaves_time, may_be_on }

pub fn propose(
  cluster: Cluster,
  ledger: Ledger,
  goals: Goals,
  conditions: Conditions,
) -> List<Action> {
  proved require ledger.services.size == cluster.services.size
  claim if not conditions.may_restart {
    every action in result {
      is_no_restart(action, goals.is_kept_up)
        and leaves_time(action, cluster, conditions.seconds_left, conditions.shutdown_time)
    }
  }

  claim every action in result {
    if action is :start(placement) { goals.targets.get(placement.service) is some(some(_)) }
  }

  claim every action in result { is_no_held_start(action, goals.is_held_off) }
  claim every at, state in ledger.services {
    if is_up(state) and (goals.is_given_up(at) or goals.is_held_off.get(at) == true) {
      any action in result {
        action is :stop(placement)
          and placement.service == at
          and may_be_on(state, placement.machine)
      }
    }
  }

  claim if not conditions.is_last_call() {
    every action in result {
      if action is :power_off(machine) { cluster.daemon_machine != machine }
    }
  }

  claim if conditions.is_last_call() {
    every machine in 0..cluster.machines.size {
      if cluster.daemon_machine == machine {
        result.last() is some(:power_off(last)) and last == machine
      } else {
        any action in result { action is :power_off(other) and other == machine }
      }
    }
  }

  occupancy = goals.occupancy(cluster, ledger, conditions.now)
  is_leaving = find_leavers(occupancy, goals.is_held_off)
  is_used = ledger.still_used(cluster, conditions.now)
  var actions = List<Action>()
  for service, state in ledger.services {
    // The ledger only waits for direct users, and a failure may have taken one out of the chain.
    is_too_soon = ledger.is_interrupted[service]
      and is_used[service]
      and goals.is_kept_up[service]
      and not goals.is_held_off[service]
    if is_leaving[service] and not is_too_soon and state.machine() is some(machine) {
      actions.push(:stop(Placement { service, machine }))
    }
  }

  for machine in 0..cluster.machines.size {
    is_spare = goals.is_spare(cluster, machine)
    if cluster.daemon_machine != machine and (conditions.is_last_call() or is_spare) {
      actions.push(:power_off(machine))
    }

    if conditions.may_restart { actions.push(:power_on(machine)) }
  }

  crowders = if conditions.may_restart {
    find_crowders(occupancy, is_leaving, goals.is_held_off)
  } else {
    Set<Int>()
  }

  for at, service in cluster.services {
    machine = goals.targets[at] else continue
    has_time = conditions.seconds_left >= service.start_time + conditions.shutdown_time
    if (conditions.may_restart or (goals.is_kept_up[at] and has_time))
        and not goals.is_held_off[at]
        and not crowders.has(at)
        and not service.needs.any(need => is_leaving[need]) {
      actions.push(:start(Placement { service: at, machine }))
    }
  }

  if conditions.is_last_call() and cluster.daemon_machine is some(machine) {
    actions.push(:power_off(machine))
  }

  actions
}
