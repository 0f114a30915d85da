// Decides where each service should be, and proposes the actions that would get it there. A
// proposal may be premature: the ledger drops it, and it's made again at the next step.

import ./cluster { Cluster, Seconds }
import ./ledger { Action, Ledger, Placement }
import ./timetable { Plan }

pub type Goals {
  // The machine that each service should run on, or none if it should be stopped.
  pub readonly targets: List<Int?>,
}

pub fn Goals.new(ledger: Ledger) -> Goals { Goals { targets: ledger.places() } }

// Gives up whatever is due. That isn't undone if the estimate rises, as it does when the load
// falls.
pub fn Goals.follow(edit self, plan: Plan, now: Seconds) {
  for service, stop_at in plan.stop_at {
    if now >= stop_at { @targets[service] = none }
  }
}

// With `is_last_call`, every machine is due to be powered off.
pub fn Goals.shutdown_actions(
  self,
  cluster: Cluster,
  ledger: Ledger,
  is_last_call: Bool,
) -> List<Action> {
  var actions = List<Action>()
  for service, state in ledger.services {
    if state.machine() is some(machine) and @targets[service] != machine {
      actions.push(:stop(Placement { service, machine }))
    }
  }

  for machine in 0..cluster.machines.size {
    if cluster.daemon_machine != machine and is_last_call { actions.push(:power_off(machine)) }
  }

  if is_last_call and cluster.daemon_machine is some(machine) { actions.push(:power_off(machine)) }
  actions
}

// Sends services home. It waits for machines that are on their way up, so that a service isn't
// started only to be stopped again when one that it needs goes home.
pub fn Goals.recover(edit self, cluster: Cluster, ledger: Ledger, now: Seconds) {
  if ledger.machines.all(state => state is :on) {
    @targets = cluster.services.map(service => some(service.home))
  } else if ledger.machines.all(state => state.is_on_or_overdue(now)) {
    @make_do(cluster, ledger)
  }
}

// Some machine hasn't come back, so essential services get first call on the others.
fn Goals.make_do(edit self, cluster: Cluster, ledger: Ledger) {
  for at, service in cluster.services {
    if service.importance == :essential { @aim_if_room(cluster, ledger, at, service.home) }
  }

  for at, service in cluster.services {
    for machine in service.can_move_to {
      if service.importance == :essential and @targets[at] is none {
        @aim_if_room(cluster, ledger, at, machine)
      }
    }
  }

  for at, service in cluster.services { @aim_if_room(cluster, ledger, at, service.home) }
}

fn Goals.aim_if_room(edit self, cluster: Cluster, ledger: Ledger, service: Int, machine: Int) {
  if @targets[service] != machine
      and ledger.machines[machine] is :on
      and cluster.services[service].memory <= cluster.free_memory(@targets, machine) {
    @targets[service] = machine
  }
}

pub fn Goals.restart_actions(self, cluster: Cluster) -> List<Action> {
  var actions = List.filled_by(cluster.machines.size, machine => Action.power_on(machine))
  for service, target in @targets {
    if target is some(machine) { actions.push(:start(Placement { service, machine })) }
  }

  actions
}
