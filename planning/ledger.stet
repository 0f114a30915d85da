// Keeps track of what is running where, and is the only place where orders are made. The rest of
// the planner proposes actions, and the ledger lets through the ones that are safe now.

import ./cluster { Cluster, Seconds }
import ./failures { Failures }
import ./rules { all_are_gone, awaits, ends_machine_run, ends_service_run, has_distinct_ids }
import ./rules { has_power, heeds_failures, is_down, is_ended_by, is_gone, is_up, just_confirms }
import ./rules { leaves_daemon_for_last, may_be_on, memory_in_use, nothing_is_presumed_gone }
import ./rules { nothing_uses_what_is_stopping, place_of, records, records_runs, sets_deadlines }
import ./rules { starts_fit, users_are_gone, was_safe }

pub data Placement { service: Int, machine: Int }

// `power_off` and `power_on` hold the machine's position.
pub type Action = stop(Placement) | start(Placement) | power_off(Int) | power_on(Int)

// The daemon confirms an order by its id once the action is complete.
pub data Order { id: Int, action: Action }

// An order that hasn't been confirmed. It has timed out once the time is past its deadline.
pub data Pending { order: Int, machine: Int, deadline: Int }

// `running` holds the machine's position. A service that has timed out is still `stopping`, since
// it may still be running.
pub type ServiceState = stopped | starting(Pending) | running(Int) | stopping(Pending)
pub type MachineState = off | booting(Pending) | on | halting(Pending)

// Returns the machine that the service may be running on.
pub fn ServiceState.machine(self) -> Int? {
  match self {
    :stopped => none
    :running(machine) => machine
    :starting(pending) | :stopping(pending) => pending.machine
  }
}

pub fn ServiceState.is_active(self) -> Bool { self is :starting(_) | :running(_) }

pub fn ServiceState.active_on(self) -> Int? {
  if @is_active() { @machine() } else { none }
}

// The clock counts whole seconds, so at the deadline itself part of a second may still be owed.
pub fn ServiceState.has_stopped_or_timed_out(self, now: Seconds) -> Bool {
  self is :stopped or (self is :stopping(pending) and now > pending.deadline)
}

// Its start or its stop has timed out, and hasn't been confirmed.
pub fn ServiceState.is_hung(self, now: Seconds) -> Bool {
  self is :starting(pending) | :stopping(pending) and now > pending.deadline
}

// Its stop has hung on that machine, so it may keep its memory there for ever. A hung start isn't
// stuck, since the service can still be told to stop.
pub fn ServiceState.is_stuck_on(self, machine: Int, now: Seconds) -> Bool {
  self is :stopping(pending) and pending.machine == machine and @is_hung(now)
}

// What the daemon finds when it starts.
pub data Census {
  // Whether each machine is on.
  machines_on: List<Bool>,
  // The machine that each service is running on, or may be, if any.
  services_running_on: List<Int?>,
}

pub type BadCensus =
  | wrong_machine_count
  | wrong_service_count
  | daemon_machine_is_off
  // This holds the service's position.
  | machine_is_not_on(Int)

pub type Ledger {
  pub readonly services: List<ServiceState>,
  pub readonly machines: List<MachineState>,
  pub readonly next_id: Int = 1,
  // The id of the order that last started each service, or 0 if none has.
  pub readonly service_runs: List<Int>,
  // The id of the order that last powered each machine on, or 0 if none has.
  pub readonly machine_runs: List<Int>,
  // Whether each service, or one that it uses, has gone down since it was last started.
  pub readonly is_interrupted: List<Bool>,
  // Whether each machine has gone down since it was last on.
  pub readonly has_failed: List<Bool>,
  pub readonly failures: Failures = Failures(),
}
  claim has_distinct_ids(@services, @machines, @next_id)
  claim every state in @services { has_power(state, @machines) }
  claim @service_runs.size == @services.size and @machine_runs.size == @machines.size
  claim every id in @service_runs { id < @next_id }
  claim every id in @machine_runs { id < @next_id }

pub fn Ledger.new(cluster: Cluster, census: Census) -> Ledger fails BadCensus {
  if census.machines_on.size != cluster.machines.size { fail :wrong_machine_count }
  if census.services_running_on.size != cluster.services.size { fail :wrong_service_count }
  if cluster.daemon_machine is some(machine) and not census.machines_on[machine] {
    fail :daemon_machine_is_off
  }

  for service, place in census.services_running_on {
    if place is some(machine) and census.machines_on.get(machine) != true {
      fail :machine_is_not_on(service)
    }
  }

  Ledger {
    services: census.services_running_on.map(place => if place is some(machine) {
      ServiceState.running(machine)
    } else {
      :stopped
    }),
    machines: census.machines_on.map(is_on => if is_on { MachineState.on } else { :off }),
    service_runs: List.filled(cluster.services.size, 0),
    machine_runs: List.filled(cluster.machines.size, 0),
    is_interrupted: List.filled(cluster.services.size, false),
    has_failed: List.filled(cluster.machines.size, false),
  }
}

// Turns each proposal that's allowed into an order, in sequence, and drops the others.
pub fn Ledger.issue(edit self, cluster: Cluster, proposals: [Action], now: Seconds) -> List<Order> {
  proved require @services.size == cluster.services.size
  proved require @machines.size == cluster.machines.size
  proved require nothing_uses_what_is_stopping(cluster, @services, now)
  claim nothing_uses_what_is_stopping(cluster, @services, now)
  claim every order in result { proposals.has(order.action) }
  claim every order in result {
    was_safe(order.action, cluster, (old self).services, @services, now)
  }

  claim nothing_is_presumed_gone(old @services, @services, now)
  claim starts_fit(result, cluster, @services)
  claim records(self, old self, result)
  claim records_runs(self, old self, result)
  claim identical(@failures, old @failures)
  claim heeds_failures(result, @failures, cluster.policy, now)
  claim sets_deadlines(self, old self, cluster, now)
  claim leaves_down(self, old self, proposals)
  claim refuses_nothing_safe(self, old self, cluster, proposals, now)
  claim if not powers_on(proposals) { leaves_daemon_for_last(result, cluster, self) }

  var orders = List<Order>()
  for done, action in proposals {
    invariant sets_deadlines(self, old self, cluster, now)
    invariant leaves_down(self, old self, proposals)
    invariant refuses_nothing_safe(self, old self, cluster, proposals[..done], now)
    invariant nothing_is_presumed_gone(old @services, @services, now)
    invariant records(self, old self, orders)
    invariant records_runs(self, old self, orders)
    invariant heeds_failures(orders, @failures, cluster.policy, now)
    invariant starts_fit(orders, cluster, @services)
    invariant if not powers_on(proposals) { leaves_daemon_for_last(orders, cluster, self) }
    invariant nothing_uses_what_is_stopping(cluster, @services, now)
    invariant every order in orders {
      was_safe(order.action, cluster, (old self).services, @services, now)
    }

    invariant every order in orders {
      if order.action is :power_off(machine) { @machines.get(machine) is some(:halting(_)) }
    }

    invariant every order in orders {
      if order.action is :start(placement) { not is_gone(@services[placement.service], now) }
    }

    if @allows(cluster, action, now) { orders.push(@record(cluster, action, now)) }
  }

  orders
}

spec fn powers_on(proposals: [Action]) -> Bool {
  any action in proposals { action is :power_on(_) }
}

// What's down stays as it is, unless there's a proposal to bring it up.
spec fn leaves_down(after: Ledger, before: Ledger, proposals: [Action]) -> Bool {
  after.services.size == before.services.size
    and after.machines.size == before.machines.size
    and every at, state in before.services {
      is_up(state)
        or after.services[at] == state
        or any action in proposals { action is :start(placement) and placement.service == at }
    }
    and every at, state in before.machines {
      not is_down(state) or after.machines[at] == state or powers_on(proposals)
    }
}

// A stop is only dropped for the sake of a user. If every service is gone and nothing is to be
// powered on, a power-off is only dropped to keep the daemon's machine for last.
spec fn refuses_nothing_safe(
  after: Ledger,
  before: Ledger,
  cluster: Cluster,
  proposals: [Action],
  now: Int,
) -> Bool {
  every action in proposals {
    if action is :stop(Placement { service, machine })
        and before.services.get(service) is some(state)
        and is_up(state)
        and may_be_on(state, machine)
        and users_are_gone(service, cluster, after.services, now) {
      after.services.get(service) is some(:stopping(_))
    }
  }
    and if all_are_gone(after.services, now) and not powers_on(proposals) {
      every action in proposals {
        if action is :power_off(machine) and cluster.daemon_machine != machine {
          after.machines.get(machine) is some(:off | :halting(_))
        }
      }
        and if proposals.last() is some(:power_off(machine)) {
          after.machines.get(machine) is some(:off | :halting(_))
            or any other, state in after.machines { other != machine and not is_down(state) }
        }
    }
}

fn Ledger.allows(self, cluster: Cluster, action: Action, now: Seconds) -> Bool {
  match action {
    :stop(placement) => @may_stop(cluster, placement, now)
    :start(placement) => @may_start(cluster, placement, now)
    :power_off(machine) => @may_power_off(cluster, machine, now)
    :power_on(machine) =>
      @machines[machine] is :off and @failures.may_try(:machine(machine), cluster.policy, now)
  }
}

fn Ledger.may_stop(self, cluster: Cluster, placement: Placement, now: Seconds) -> Bool {
  state = @services[placement.service]
  if not state.is_active() or state.machine() != placement.machine { return false }
  for at, user in cluster.services {
    if user.needs.has(placement.service) and not @services[at].has_stopped_or_timed_out(now) {
      return false
    }
  }

  true
}

pub fn Ledger.may_start(self, cluster: Cluster, placement: Placement, now: Seconds) -> Bool {
  service = cluster.services[placement.service]
  @services[placement.service] is :stopped
    and @machines[placement.machine] is :on
    and service.can_run_on(placement.machine)
    and @may_try(cluster, placement.service, placement.machine, now)
    and service.needs.all(need => @services[need] is :running(_) and not @is_interrupted[need])
    and service.memory <= @room_on(cluster, placement.machine)
    and not (@is_interrupted[placement.service] and @still_used(cluster, now)[placement.service])
}

// Says, for each service, whether one that uses it, directly or not, has yet to stop or time out.
pub fn Ledger.still_used(self, cluster: Cluster, now: Seconds) -> List<Bool> {
  var is_used = List.filled(@services.size, false)
  for _, user in reverse cluster.start_order {
    if is_used[user] or not @services[user].has_stopped_or_timed_out(now) {
      for need in cluster.services[user].needs { is_used[need] = true }
    }
  }

  is_used
}

// Returns what's left of a machine's memory beside all that may be running there.
pub fn Ledger.room_on(self, cluster: Cluster, machine: Int) -> Int {
  claim result == cluster.machines[machine].memory - memory_in_use(machine, cluster, @services)

  cluster.room_beside(machine, at => @services[at].machine() == machine)
}

// Returns the machine that each service may be running on.
pub fn Ledger.places(self) -> List<Int?> { @services.map(state => state.machine()) }

pub fn Ledger.all_are_on_or_overdue(self, now: Seconds) -> Bool {
  for machine, state in @machines {
    is_awaited = match state {
      :on => false
      :off => true
      :booting(pending) | :halting(pending) => now <= pending.deadline
    }

    if is_awaited and not @has_failed[machine] { return false }
  }

  true
}

fn Ledger.may_power_off(self, cluster: Cluster, machine: Int, now: Seconds) -> Bool {
  if @machines[machine] is :off | :halting(_) { return false }

  // Once the daemon's machine has gone, there's nobody to give the remaining orders.
  if cluster.daemon_machine == machine
      and @machines.count(state => state is :on | :booting(_)) > 1 {
    return false
  }

  @services.all(state => state.machine() != machine or state.has_stopped_or_timed_out(now))
}

fn Ledger.record(edit self, cluster: Cluster, action: Action, now: Seconds) -> Order {
  proved require @allows(cluster, action, now)
  claim every machine, host in cluster.machines {
    if memory_in_use(machine, cluster, old @services) <= host.memory
        or (action is :start(placement) and placement.machine == machine) {
      memory_in_use(machine, cluster, @services) <= host.memory
    }
  }

  id = @next_id
  @next_id += 1
  match action {
    :stop(Placement { service, machine }) => {
      deadline = Int(now) + cluster.services[service].stop_time
      @services[service] = :stopping(Pending { order: id, machine, deadline })
    }
    :start(Placement { service, machine }) => {
      deadline = Int(now) + cluster.services[service].start_time
      @services[service] = :starting(Pending { order: id, machine, deadline })
      (@service_runs[service], @is_interrupted[service]) = (id, false)
    }
    :power_off(machine) => {
      deadline = Int(now) + cluster.machines[machine].halt_time
      @machines[machine] = :halting(Pending { order: id, machine, deadline })
    }
    :power_on(machine) => {
      deadline = Int(now) + cluster.machines[machine].boot_time
      @machines[machine] = :booting(Pending { order: id, machine, deadline })
      @machine_runs[machine] = id
    }
  }

  Order { id, action }
}

// Returns false, and changes nothing, if nothing is waiting for that order.
pub fn Ledger.confirm(edit self, order: Int) -> Bool {
  claim result == awaits(old self, order)
  claim just_confirms(self, old self, order)
  claim if not result { identical(self, old self) }

  claim every at, state in @services {
    if state is :stopping(_) { state == (old @services)[at] }
  }

  // **One place.** A service only leaves a machine when its own stop, or that machine's power-off,
  // is confirmed.
  claim every at in 0..@services.size {
    place_of(@services[at]) == place_of((old @services)[at])
      or (@services[at] is :stopped and is_ended_by(old self, at, order))
  }

  for at in 0..@services.size {
    if @services[at] is :starting(pending) and pending.order == order {
      @services[at] = :running(pending.machine)
      return true
    }

    if @services[at] is :stopping(pending) and pending.order == order {
      @services[at] = :stopped
      return true
    }
  }

  for machine in 0..@machines.size {
    if @machines[machine] is :booting(pending) and pending.order == order {
      (@machines[machine], @has_failed[machine]) = (:on, false)
      return true
    }

    if @machines[machine] is :halting(pending) and pending.order == order {
      @machines[machine] = :off

      // Whatever hung there has gone with it.
      for edit state in @services {
        if state.machine() == machine { state = :stopped }
      }

      return true
    }
  }

  false
}

// Says whether a service may be running, and was started by that order.
pub fn Ledger.has_service_run(self, service: Int, order: Int) -> Bool {
  @service_runs.get(service) == order and @services[service] is not :stopped
}

// Says whether a machine may be on, and was powered on by that order.
pub fn Ledger.has_machine_run(self, machine: Int, order: Int) -> Bool {
  @machine_runs.get(machine) == order and @machines[machine] is not :off
}

// Records that a service which was up has crashed, or has failed to start.
pub fn Ledger.fail_service(edit self, cluster: Cluster, service: Int) {
  claim ends_service_run(self, old self, service)

  machine = @services[service].machine() else panic("it was up")
  @failures.add(:service(Placement { service, machine }))
  (@services[service], @is_interrupted[service]) = (:stopped, true)
  @interrupt_users(cluster)
}

// Records that a machine has died or has failed to boot, and has taken its services with it.
pub fn Ledger.fail_machine(edit self, cluster: Cluster, machine: Int) {
  claim ends_machine_run(self, old self, machine)

  @failures.add(:machine(machine))
  for at in 0..@services.size {
    if @services[at].active_on() == machine { @is_interrupted[at] = true }
    if @services[at].machine() == machine { @services[at] = :stopped }
  }

  (@machines[machine], @has_failed[machine]) = (:off, true)
  @interrupt_users(cluster)
}

fn Ledger.interrupt_users(edit self, cluster: Cluster) {
  for at in cluster.start_order {
    if cluster.services[at].needs.any(need => @is_interrupted[need]) { @is_interrupted[at] = true }
  }
}

pub fn Ledger.date_failures(edit self, cluster: Cluster, now: Seconds) {
  @failures.date(cluster.policy, now)
}

pub fn Ledger.bars(self, cluster: Cluster, service: Int, machine: Int, now: Seconds) -> Bool {
  @failures.bars(:service(Placement { service, machine }), cluster.policy, now)
}

pub fn Ledger.bars_from_home(self, cluster: Cluster, service: Int, now: Seconds) -> Bool {
  @bars(cluster, service, cluster.services[service].home, now)
}

pub fn Ledger.may_try(self, cluster: Cluster, service: Int, machine: Int, now: Seconds) -> Bool {
  @failures.may_try(:service(Placement { service, machine }), cluster.policy, now)
}
