// The words in which the claims are stated. They're kept apart from the code that they judge, and
// call none of it.

import ./cluster { Cluster, Policy, Service, Setup }
import ./failures { Failures, Subject }
import ./ledger { Action, Census, Ledger, MachineState, Order, Placement, ServiceState }
import ./power { Estimate, Gauge, Power, Reading }
import ./timetable { Plan, Timetable }

// ---- What the daemon gave ----

pub spec fn is_as_given(cluster: Cluster, setup: Setup) -> Bool {
  cluster.machines == setup.machines
    and cluster.policy == setup.policy
    and cluster.daemon_machine == setup.daemon_machine
    and only_gained_importance(cluster.services, setup.services)
}

pub spec fn only_gained_importance(services: [Service], given: [Service]) -> Bool {
  services.size == given.size and every at, service in services {
    Int(service.importance) >= Int(given[at].importance)
      and identical(service, Service { ..given[at], importance: service.importance })
  }
}

pub spec fn is_as_found(ledger: Ledger, census: Census) -> Bool {
  ledger.services.size == census.services_running_on.size
    and ledger.machines.size == census.machines_on.size
    and every at, state in ledger.services {
      state is :stopped | :running(_) and place_of(state) == census.services_running_on[at]
    }
    and every at, state in ledger.machines {
      if census.machines_on[at] { state is :on } else { state is :off }
    }
    and every id in ledger.service_runs { id == 0 }
    and every id in ledger.machine_runs { id == 0 }
    and ledger.failures.undated.is_empty()
    and ledger.failures.tallies.is_empty()
}

// ---- States ----

pub spec fn is_up(state: ServiceState) -> Bool { state is :starting(_) | :running(_) }

pub spec fn is_gone(state: ServiceState, now: Int) -> Bool {
  match state {
    :stopped => true
    :stopping(pending) => pending.deadline < now
    :starting(_) | :running(_) => false
  }
}

pub spec fn all_are_gone(states: [ServiceState], now: Int) -> Bool {
  every state in states { is_gone(state, now) }
}

pub spec fn place_of(state: ServiceState) -> Int? {
  match state {
    :stopped => none
    :running(machine) => machine
    :starting(pending) | :stopping(pending) => pending.machine
  }
}

pub spec fn may_be_on(state: ServiceState, machine: Int) -> Bool {
  place_of(state) is some(place) and place == machine
}

pub spec fn is_down(state: MachineState) -> Bool { state is :off | :halting(_) }

// A service is only up on a machine that's on, and none lingers on one that's off or booting.
pub spec fn has_power(state: ServiceState, machines: [MachineState]) -> Bool {
  machine = place_of(state) else return true
  machines.get(machine) is some(:on)
    or (state is :stopping(_) and machines.get(machine) is some(:halting(_)))
}

// ---- Storage goes last, and a service is in one place ----

// The rules that an order has to obey, given the services' states before and after its step.
pub spec fn was_safe(
  action: Action,
  cluster: Cluster,
  before: [ServiceState],
  after: [ServiceState],
  now: Int,
) -> Bool {
  before.size == after.size == cluster.services.size and match action {
    // **Storage.** Every user had stopped or timed out, and isn't started in the same step.
    :stop(Placement { service, .. }) => 0 <= service < after.size
      and after[service] is :stopping(stop)
      and stop.deadline == now + cluster.services[service].stop_time
      and users_are_gone(service, cluster, before, now)
      and users_are_gone(service, cluster, after, now)
    // **One place.** It was known to be stopped, and is now on this machine alone.
    :start(Placement { service, machine }) => 0 <= service < after.size
      and before[service] is :stopped
      and may_be_on(after[service], machine)
      and (machine == cluster.services[service].home
        or cluster.services[service].can_move_to.has(machine))
      // **Storage.** What it needs was running, and isn't stopped in the same step.
      and every need in cluster.services[service].needs {
        before.get(need) is some(:running(_)) and after.get(need) is some(:running(_))
      }
    // **Storage.** All that is on the machine had stopped or timed out, and so had their users.
    :power_off(machine) =>
      is_free_to_go(machine, cluster, before, now) and is_free_to_go(machine, cluster, after, now)
    :power_on(_) => true
  }
}

pub spec fn users_are_gone(
  storage: Int,
  cluster: Cluster,
  states: [ServiceState],
  now: Int,
) -> Bool {
  states.size == cluster.services.size and every user, state in states {
    if cluster.services[user].needs.has(storage) { is_gone(state, now) }
  }
}

spec fn is_free_to_go(machine: Int, cluster: Cluster, states: [ServiceState], now: Int) -> Bool {
  every at, state in states {
    if may_be_on(state, machine) {
      is_gone(state, now) and users_are_gone(at, cluster, states, now)
    }
  }
}

// Nothing uses a service that has been told to stop, for as long as that stop lasts.
pub spec fn nothing_uses_what_is_stopping(
  cluster: Cluster,
  states: [ServiceState],
  now: Int,
) -> Bool {
  every at, state in states {
    if state is :stopping(_) { users_are_gone(at, cluster, states, now) }
  }
}

// A step never forgets where a service may be running, and never cuts its stop time short.
pub spec fn nothing_is_presumed_gone(
  before: [ServiceState],
  after: [ServiceState],
  now: Int,
) -> Bool {
  after.size == before.size and every at in 0..after.size {
    (if is_gone(after[at], now) or before[at] is :stopping(_) { after[at] == before[at] })
      and (before[at] is :stopped or place_of(after[at]) == place_of(before[at]))
  }
}

// ---- Memory ----

// The memory of all that may be running on a machine, including what has hung there.
pub spec fn memory_in_use(machine: Int, cluster: Cluster, states: [ServiceState]) -> Int {
  last = states.last() else return 0
  at = states.size - 1
  memory_in_use(machine, cluster, states[..at])
    + if may_be_on(last, machine) { cluster.services.get(at)?.memory else 0 } else { 0 }
}

pub spec fn starts_fit(orders: [Order], cluster: Cluster, after: [ServiceState]) -> Bool {
  every order in orders {
    if order.action is :start(Placement { machine, .. }) {
      cluster.machines.get(machine) is some(host)
        and memory_in_use(machine, cluster, after) <= host.memory
    }
  }
}

// ---- Orders and reports ----

pub spec fn service_order(state: ServiceState) -> Int? {
  match state {
    :starting(pending) | :stopping(pending) => pending.order
    :stopped | :running(_) => none
  }
}

pub spec fn machine_order(state: MachineState) -> Int? {
  match state {
    :booting(pending) | :halting(pending) => pending.order
    :off | :on => none
  }
}

// Some service or machine is waiting for this order to be confirmed.
pub spec fn awaits(ledger: Ledger, id: Int) -> Bool {
  any state in ledger.services { service_order(state) == id }
    or any state in ledger.machines { machine_order(state) == id }
}

// No two things wait for the same id, or for one that hasn't been given yet.
pub spec fn has_distinct_ids(
  services: [ServiceState],
  machines: [MachineState],
  next_id: Int,
) -> Bool {
  every at, state in services {
    if service_order(state) is some(id) {
      id < next_id
        and every other in 0..services.size { other == at or service_order(services[other]) != id }
        and every other in machines { machine_order(other) != id }
    }
  }
    and every at, state in machines {
      if machine_order(state) is some(id) {
        id < next_id and every other in 0..machines.size {
          other == at or machine_order(machines[other]) != id
        }
      }
    }
}

// The orders have the next ids in turn, and a state only changes in order to wait for one of them,
// which says to do just that. So nothing can time out without having been told to stop.
pub spec fn records(after: Ledger, before: Ledger, orders: [Order]) -> Bool {
  after.next_id == before.next_id + orders.size
    and after.services.size == before.services.size
    and after.machines.size == before.machines.size
    and every at, order in orders { order.id == before.next_id + at }
    and every at, state in after.services {
      state == before.services[at]
        or (service_order(state) is some(id)
          and orders.get(id - before.next_id) is some(order)
          and puts_service_in(order.action, at, state))
    }
    and every at, state in after.machines {
      state == before.machines[at]
        or (machine_order(state) is some(id)
          and orders.get(id - before.next_id) is some(order)
          and puts_machine_in(order.action, at, state))
    }
}

spec fn puts_service_in(action: Action, at: Int, state: ServiceState) -> Bool {
  match action {
    :stop(Placement { service, machine }) =>
      service == at and state is :stopping(_) and may_be_on(state, machine)
    :start(Placement { service, machine }) =>
      service == at and state is :starting(_) and may_be_on(state, machine)
    :power_off(_) | :power_on(_) => false
  }
}

spec fn puts_machine_in(action: Action, at: Int, state: MachineState) -> Bool {
  match action {
    :power_off(machine) => machine == at and state is :halting(_)
    :power_on(machine) => machine == at and state is :booting(_)
    :stop(_) | :start(_) => false
  }
}

// Whatever begins to wait in a step is given just the time that the daemon said it takes.
pub spec fn sets_deadlines(after: Ledger, before: Ledger, cluster: Cluster, now: Int) -> Bool {
  after.services.size == before.services.size == cluster.services.size
    and after.machines.size == before.machines.size == cluster.machines.size
    and every at, state in after.services {
      state == before.services[at]
        or (state is :starting(start) and start.deadline == now + cluster.services[at].start_time)
        or (state is :stopping(stop) and stop.deadline == now + cluster.services[at].stop_time)
    }
    and every at, state in after.machines {
      state == before.machines[at]
        or (state is :booting(boot) and boot.deadline == now + cluster.machines[at].boot_time)
        or (state is :halting(halt) and halt.deadline == now + cluster.machines[at].halt_time)
    }
}

// No stop or halt has longer to go than its whole time.
pub spec fn has_fair_deadlines(ledger: Ledger, cluster: Cluster, now: Int) -> Bool {
  ledger.services.size == cluster.services.size
    and ledger.machines.size == cluster.machines.size
    and every at, state in ledger.services {
      if state is :stopping(stop) { stop.deadline <= now + cluster.services[at].stop_time }
    }
    and every at, state in ledger.machines {
      if state is :halting(halt) { halt.deadline <= now + cluster.machines[at].halt_time }
    }
}

// The order is the service's pending stop, or the pending power-off of the machine that it's on.
pub spec fn is_ended_by(ledger: Ledger, service: Int, order: Int) -> Bool {
  state = ledger.services.get(service) else return false
  machine = place_of(state) else return false
  (state is :stopping(stop) and stop.order == order)
    or (ledger.machines.get(machine) is some(:halting(halt)) and halt.order == order)
}

// What was waiting for the order is done, and nothing else has changed.
pub spec fn reflects_report(after: Ledger, before: Ledger, id: Int) -> Bool {
  after.next_id == before.next_id
    and after.services.size == before.services.size
    and after.machines.size == before.machines.size
    and every at, state in before.services {
      if is_ended_by(before, at, id) {
        after.services[at] is :stopped
      } else if state is :starting(start) and start.order == id {
        after.services[at] is :running(machine) and machine == start.machine
      } else {
        after.services[at] == state
      }
    }
    and every at, state in before.machines {
      match state {
        :booting(boot) if boot.order == id => after.machines[at] is :on
        :halting(halt) if halt.order == id => after.machines[at] is :off
        else => after.machines[at] == state
      }
    }
}

// ---- Runs, and reports that they've ended ----

// The service may be running, and its latest start had this id.
pub spec fn is_service_run(ledger: Ledger, service: Int, id: Int) -> Bool {
  ledger.service_runs.get(service) == id
    and ledger.services.get(service) is some(:starting(_) | :running(_) | :stopping(_))
}

pub spec fn is_machine_run(ledger: Ledger, machine: Int, id: Int) -> Bool {
  ledger.machine_runs.get(machine) == id
    and ledger.machines.get(machine) is some(:booting(_) | :on | :halting(_))
}

// Each start and power-on begins a run with its own id. Every other run is as it was, and none that
// has ended comes back.
pub spec fn records_runs(after: Ledger, before: Ledger, orders: [Order]) -> Bool {
  after.services.size == before.services.size
    and after.machines.size == before.machines.size
    and every order in orders {
      match order.action {
        :start(placement) => is_service_run(after, placement.service, order.id)
        :power_on(machine) => is_machine_run(after, machine, order.id)
        :stop(_) | :power_off(_) => true
      }
    }
    and every at, id in after.service_runs {
      if before.services[at] is :stopped and after.services[at] is not :stopped {
        id >= before.next_id
      } else {
        id == before.service_runs[at]
      }
    }
    and every at, id in after.machine_runs {
      if before.machines[at] is :off and after.machines[at] is not :off {
        id >= before.next_id
      } else {
        id == before.machine_runs[at]
      }
    }
}

pub spec fn keeps_runs(after: Ledger, before: Ledger) -> Bool {
  after.next_id == before.next_id
    and after.service_runs == before.service_runs
    and after.machine_runs == before.machine_runs
}

// The order is complete, and nothing has failed.
pub spec fn just_confirms(after: Ledger, before: Ledger, id: Int) -> Bool {
  reflects_report(after, before, id)
    and keeps_runs(after, before)
    and identical(after.failures, before.failures)
}

// The service has stopped, and has one more failure where it was. Nothing else has changed.
pub spec fn ends_service_run(after: Ledger, before: Ledger, service: Int) -> Bool {
  state = before.services.get(service) else return false
  machine = place_of(state) else return false
  keeps_runs(after, before)
    and adds_failure(after.failures, before.failures, :service(Placement { service, machine }))
    and after.machines == before.machines
    and after.services.size == before.services.size
    and every at, was in before.services {
      if at == service { after.services[at] is :stopped } else { after.services[at] == was }
    }
}

// The machine is off, and what was on it has stopped. The machine alone has one more failure.
pub spec fn ends_machine_run(after: Ledger, before: Ledger, machine: Int) -> Bool {
  keeps_runs(after, before)
    and adds_failure(after.failures, before.failures, :machine(machine))
    and after.machines.size == before.machines.size
    and after.services.size == before.services.size
    and every at, was in before.machines {
      if at == machine { after.machines[at] is :off } else { after.machines[at] == was }
    }
    and every at, was in before.services {
      if may_be_on(was, machine) {
        after.services[at] is :stopped
      } else {
        after.services[at] == was
      }
    }
}

// To count as moving, a service has to have been up since it was last due to stop.
pub spec fn keeps_only_what_was_up(after: [Bool], before: [Bool], states: [ServiceState]) -> Bool {
  after.size == before.size == states.size and every at, is_kept in after {
    if is_kept { before[at] or is_up(states[at]) }
  }
}

// ---- Trying again ----

pub spec fn adds_failure(after: Failures, before: Failures, subject: Subject) -> Bool {
  identical(after.tallies, before.tallies) and every other: Subject {
    after.undated.has(other) == (other == subject or before.undated.has(other))
  }
}

// The failures that haven't been forgotten.
pub spec fn failure_count(failures: Failures, subject: Subject, policy: Policy, now: Int) -> Int {
  tally = failures.tallies.get(subject) else return 0
  if now >= tally.last_at + policy.forget_time { 0 } else { tally.count }
}

// Each failure that was reported since the last reading is dated now, and adds one to its count.
pub spec fn dates_failures(after: Failures, before: Failures, policy: Policy, now: Int) -> Bool {
  after.undated.is_empty() and every subject: Subject {
    if before.undated.has(subject) {
      after.tallies.get(subject) is some(tally)
        and tally.last_at == now
        and tally.count == failure_count(before, subject, policy, now) + 1
    } else {
      after.tallies.get(subject) == before.tallies.get(subject)
    }
  }
}

pub spec fn is_barred(failures: Failures, subject: Subject, policy: Policy, now: Int) -> Bool {
  failure_count(failures, subject, policy, now) > policy.retries
}

pub spec fn is_held_back(failures: Failures, subject: Subject, policy: Policy, now: Int) -> Bool {
  is_barred(failures, subject, policy, now)
    or (failures.tallies.get(subject) is some(tally) and now < tally.last_at + policy.retry_wait)
}

pub spec fn heeds_failures(orders: [Order], failures: Failures, policy: Policy, now: Int) -> Bool {
  every order in orders {
    match order.action {
      :start(placement) => not is_held_back(failures, :service(placement), policy, now)
      :power_on(machine) => not is_held_back(failures, :machine(machine), policy, now)
      :stop(_) | :power_off(_) => true
    }
  }
}

// ---- Holds ----

// One service is now held, or isn't, and every other is as it was.
pub spec fn sets_hold(after: [Bool], before: [Bool], service: Int, is_held: Bool) -> Bool {
  after.size == before.size and every at in 0..after.size {
    after[at] == if at == service { is_held } else { before[at] }
  }
}

// Needs have no circles, so this marks just what's held and all that use it, directly or not.
pub spec fn adds_users(is_held_off: [Bool], is_held: [Bool], cluster: Cluster) -> Bool {
  is_held_off.size == is_held.size == cluster.services.size
    and every at, service in cluster.services {
      is_held_off[at]
        == (is_held[at] or any need in service.needs { is_held_off.get(need) == true })
    }
}

pub spec fn is_no_held_start(action: Action, is_held: [Bool]) -> Bool {
  if action is :start(placement) { is_held.get(placement.service) == false } else { true }
}

// What's held off is only still up if one of its users has yet to stop or time out.
pub spec fn stops_for_holds(
  states: [ServiceState],
  is_held_off: [Bool],
  cluster: Cluster,
  now: Int,
) -> Bool {
  states.size == is_held_off.size and every at, state in states {
    if is_held_off[at] and is_up(state) { not users_are_gone(at, cluster, states, now) }
  }
}

// ---- The estimate ----

// A draw of 0 stands for the full load of the machines that aren't off, and never for no load at
// all.
pub spec fn assumed_draw(reading: Reading, cluster: Cluster, states: [MachineState]) -> Int {
  if reading.draw > 0 { return reading.draw }
  watts = range_list(0, cluster.machines.size)
    .sum(at => if states.get(at) is some(:off) { 0 } else { cluster.machines[at].watts })

  max(cluster.policy.other_watts + watts, 1)
}

// How many whole seconds the reading's charge lasts.
pub spec fn time_left(reading: Reading, cluster: Cluster, states: [MachineState]) -> Int {
  reading.charge * 36 / (assumed_draw(reading, cluster, states) * 10)
}

// Less time is left than before, or just as much with no mains since, or the battery will be empty
// no later.
pub spec fn has_fallen(estimate: Estimate, power: Power, now: Int) -> Bool {
  before = power.outage else return false
  estimate.seconds_left < before.seconds_left
    or (estimate.seconds_left == before.seconds_left and power.mains_since is none)
    or now + estimate.seconds_left <= before.empty_at
}

// How long mains had been on, by the readings that came before this one.
spec fn time_on_mains(power: Power, now: Int) -> Int { now - (power.mains_since else now) }

// The times are in order, and nothing has been counted backward.
pub spec fn is_from_past_readings(power: Power, now: Int) -> Bool {
  (power.mains_since else now) <= now
    and if power.gauge is some(gauge) {
      gauge.read_at <= (power.mains_since else now) and gauge.watts > 0 and gauge.drawn >= 0
    }
}

// The gauge is this reading's. Its count is 0 unless the last reading on battery had the same
// charge, and then it has grown by that one's draw, for as long as mains was off.
pub spec fn counts_draw(gauge: Gauge, power: Power, reading: Reading, watts: Int) -> Bool {
  gauge.read_at == reading.now
    and gauge.charge == reading.charge
    and gauge.watts == watts
    and gauge.drawn
      == if power.gauge is some(last) and last.charge == reading.charge {
        last.drawn + last.watts * (reading.now - last.read_at - time_on_mains(power, reading.now))
      } else {
        0
      }
}

// When the charge, less what has been drawn from it, runs out at the present draw.
pub spec fn runs_out_at(gauge: Gauge) -> Int {
  gauge.read_at + max(gauge.charge * 36 - gauge.drawn * 10, 0) / max(gauge.watts * 10, 1)
}

// The plan counts on all the charge that hasn't been drawn, or at least on the time that it did
// before. Unless the reading gives less than the last, time on mains hasn't used any of that.
pub spec fn gives_up_no_time(estimate: Estimate, gauge: Gauge, power: Power, now: Int) -> Bool {
  estimate.empty_at >= runs_out_at(gauge)
    or (power.outage is some(before)
      and estimate.empty_at >= before.empty_at
      and (estimate.seconds_left < before.seconds_left
        or estimate.empty_at >= before.empty_at + time_on_mains(power, now)))
}

// ---- Restarts ----

pub spec fn has_been_steady(power: Power, cluster: Cluster, now: Int) -> Bool {
  power.mains_since is some(since) and since + cluster.policy.steady_time <= now
}

pub spec fn is_fit_to_restart(
  reading: Reading,
  power: Power,
  cluster: Cluster,
  shutdown_time: Int,
) -> Bool {
  has_been_steady(power, cluster, reading.now)
    and covers_restart(
      reading.charge,
      max(full_load(cluster), reading.draw),
      cluster,
      shutdown_time,
    )
}

pub spec fn full_load(cluster: Cluster) -> Int {
  cluster.policy.other_watts + cluster.machines.sum(machine => machine.watts)
}

// The charge would see any boot or start through, and then a shutdown.
pub spec fn covers_restart(charge: Int, watts: Int, cluster: Cluster, shutdown_time: Int) -> Bool {
  covers(charge, watts, shutdown_time)
    and every machine in cluster.machines {
      covers(charge, watts, machine.boot_time + shutdown_time)
    }
    and every service in cluster.services {
      covers(charge, watts, service.start_time + shutdown_time)
    }
}

// A milliwatt-hour is 3.6 watt-seconds.
pub spec fn covers(charge: Int, watts: Int, seconds: Int) -> Bool {
  charge * 36 >= watts * seconds * 10
}

pub spec fn is_no_restart(action: Action, is_kept_up: [Bool]) -> Bool {
  match action {
    :start(placement) => is_kept_up.get(placement.service) == true
    :power_on(_) => false
    :stop(_) | :power_off(_) => true
  }
}

// If it's a start, there are enough seconds to see it through and then shut down.
pub spec fn leaves_time(
  action: Action,
  cluster: Cluster,
  seconds: Int,
  shutdown_time: Int,
) -> Bool {
  if action is :start(placement) {
    cluster.services.get(placement.service) is some(service)
      and seconds >= service.start_time + shutdown_time
  } else {
    true
  }
}

// ---- Shutting down in time ----

// A service that's due isn't started, and is told to stop as soon as its users are gone.
pub spec fn stops_on_time(
  after: Ledger,
  before: Ledger,
  cluster: Cluster,
  plan: Plan,
  now: Int,
) -> Bool {
  after.services.size == before.services.size == plan.stop_at.size
    and every at, state in after.services {
      if now >= plan.stop_at[at] {
        if not is_up(before.services[at]) {
          state == before.services[at]
        } else {
          state is :stopping(_) or not users_are_gone(at, cluster, after.services, now)
        }
      }
    }
}

// No machine is powered on, and at the last call all are powered off, once the services are gone.
pub spec fn powers_off_on_time(after: Ledger, before: Ledger, plan: Plan, now: Int) -> Bool {
  after.machines.size == before.machines.size
    and every at, state in before.machines {
      if is_down(state) { after.machines[at] == state }
    }
    and if now >= plan.power_off_at and all_are_gone(after.services, now) {
      every state in after.machines { is_down(state) }
    }
}

// Once the daemon's machine has been told to power off, nobody is left to carry out an order. So
// that's the last of the step's orders, and every machine has been told by then.
pub spec fn leaves_daemon_for_last(orders: [Order], cluster: Cluster, after: Ledger) -> Bool {
  every at, order in orders {
    if order.action is :power_off(machine) and cluster.daemon_machine == machine {
      at == orders.size - 1 and every state in after.machines { is_down(state) }
    }
  }
}

// Nothing is up at its last chance, and what's going down was told to less than a poll after it.
pub spec fn is_on_schedule(
  ledger: Ledger,
  cluster: Cluster,
  timetable: Timetable,
  empty_at: Int,
  now: Int,
) -> Bool {
  poll_time = cluster.policy.poll_time
  last_call = empty_at - timetable.power_off_lead
  ledger.services.size == cluster.services.size
    and ledger.machines.size == cluster.machines.size
    and every at, state in ledger.services {
      last_chance = empty_at - timetable.lead(at)
      match state {
        :stopped => true
        :starting(_) | :running(_) => now < last_chance
        :stopping(stop) => stop.deadline < last_chance + poll_time + cluster.services[at].stop_time
      }
    }
    and every at, state in ledger.machines {
      match state {
        :off => true
        :booting(_) | :on => now < last_call
        :halting(halt) => halt.deadline < last_call + poll_time + cluster.machines[at].halt_time
      }
    }
}

// Each machine is off, or its halt time ends before `time`, or it would if it were told at the next
// poll.
pub spec fn will_be_off_by(ledger: Ledger, setup: Setup, time: Int, now: Int) -> Bool {
  ledger.machines.size == setup.machines.size and every at, state in ledger.machines {
    match state {
      :off => true
      :halting(halt) => halt.deadline < time
      :booting(_) | :on => now + setup.policy.poll_time + setup.machines[at].halt_time < time
    }
  }
}
