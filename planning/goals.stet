// Decides where each service should be, and proposes the actions that would get it there. A
// proposal may be premature: the ledger drops it, and it's made again at the next step.

import ./cluster { Cluster, Seconds }
import ./ledger { Action, Ledger, Placement }
import ./timetable { Plan }

pub type Goals {
  // The machine that each service should run on, or none if it should be stopped.
  pub readonly targets: List<Int?>,
}

pub fn Goals.new(ledger: Ledger) -> Goals {
  Goals { targets: ledger.services.map(state => state.machine()) }
}

// Gives up whatever is due. That isn't undone if the estimate rises, as it does when the load
// falls.
pub fn Goals.follow(edit self, plan: Plan, now: Seconds) {
  for service, stop_at in plan.stop_at {
    if now >= stop_at { @targets[service] = none }
  }
}

// With `is_last_call`, every machine is due to be powered off.
pub fn Goals.shutdown_actions(
  self,
  cluster: Cluster,
  ledger: Ledger,
  is_last_call: Bool,
) -> List<Action> {
  var actions = List<Action>()
  for service, state in ledger.services {
    if @targets[service] is none and state.machine() is some(machine) {
      actions.push(:stop(Placement { service, machine }))
    }
  }

  for machine in 0..cluster.machines.size {
    if cluster.daemon_machine != machine and is_last_call { actions.push(:power_off(machine)) }
  }

  if is_last_call and cluster.daemon_machine is some(machine) { actions.push(:power_off(machine)) }
  actions
}
