// What the daemon says about its cluster, and what follows from that alone.
//
// A machine or a service is known by its position in the list that the daemon gave. Amounts are
// u32s and positions are checked here, so that no number from C can break a type's range.

import ./rules { adds_users, is_as_given, only_gained_importance }

pub type Seconds = u32
pub type Watts = u32
pub type Megabytes = u32

// A service counts as being as important as the most important one that needs it.
pub type Importance = optional | normal | essential

pub data Machine {
  // What it draws under full load.
  watts: Watts,
  // The memory that it has for services.
  memory: Megabytes,
  boot_time: Seconds,
  halt_time: Seconds,
}

pub data Service {
  importance: Importance,
  start_time: Seconds,
  // A stop that isn't confirmed within this time has timed out.
  stop_time: Seconds,
  memory: Megabytes,
  // The services that it uses, such as its storage.
  needs: List<Int>,
  // The machine that it runs on in normal times.
  home: Int,
  // The other machines that it can run on.
  can_move_to: List<Int>,
}

pub fn Service.can_run_on(self, machine: Int) -> Bool {
  machine == @home or @can_move_to.has(machine)
}

pub data Policy {
  // The longest time between two steps.
  poll_time: Seconds,
  // How long before the battery is empty every machine should be off.
  margin: Seconds,
  // Nothing is shed or gathered this soon after an outage begins.
  ride_through: Seconds,
  // How long before the final shutdown optional services stop.
  shed_ahead: Seconds,
  // How long before the final shutdown normal services stop and essential ones are gathered.
  gather_ahead: Seconds,
  // How long mains has to stay on to count as steady.
  steady_time: Seconds,
  // What else the battery feeds, such as a switch.
  other_watts: Watts,
  // A machine, or a service on one machine, is barred while it has more failures than this.
  retries: u32,
  // How long after a failure the same thing may be tried again.
  retry_wait: Seconds,
  // How long after its last failure a count is forgotten, which ends any bar.
  forget_time: Seconds,
  // The longest that a machine which gathering has emptied stays on, in case a move fails.
  fallback_time: Seconds,
}

pub data Setup {
  machines: List<Machine>,
  services: List<Service>,
  policy: Policy,
  // The machine that the daemon runs on, if it's one of these. It's powered off last.
  daemon_machine: Int?,
}

// Each case holds the position of the service or the machine that's at fault.
pub type BadSetup =
  | no_machines
  | no_poll_time
  | unknown_daemon_machine
  | machine_without_watts(Int)
  | machine_over_memory(Int)
  | service_with_unknown_machine(Int)
  | service_with_unknown_need(Int)
  | service_with_circular_needs(Int)

// A setup that has been checked.
pub type Cluster {
  pub readonly machines: List<Machine>,
  // Each has the importance that it inherits from its users.
  pub readonly services: List<Service>,
  pub readonly policy: Policy,
  pub readonly daemon_machine: Int?,
  // Every service comes after the ones that it needs.
  pub readonly start_order: List<Int>,
}
  claim @policy.poll_time > 0
  claim puts_needs_first(@start_order, @services)
  claim every at in 0..@services.size { @start_order.has(at) }

// The list has no service twice, and each comes after all that it needs.
pub spec fn puts_needs_first(order: [Int], services: [Service]) -> Bool {
  every position, at in order {
    0 <= at < services.size
      and not order[..position].has(at)
      and every need in services[at].needs { order[..position].has(need) }
  }
}

pub fn Cluster.new(setup: Setup) -> Cluster fails BadSetup {
  claim if succeeds { is_as_given(result, setup) }

  check_positions(setup)
  if setup.policy.poll_time == 0 { fail :no_poll_time }
  for at, machine in setup.machines {
    if machine.watts == 0 { fail :machine_without_watts(at) }
    needed = setup.services.sum(service => if service.home == at { Int(service.memory) } else { 0 })
    if needed > machine.memory { fail :machine_over_memory(at) }
  }

  start_order = order_by_needs(setup.services)
  Cluster {
    machines: setup.machines,
    services: with_inherited_importance(setup.services, start_order),
    policy: setup.policy,
    daemon_machine: setup.daemon_machine,
    start_order,
  }
}

// It says that it's essential, or an essential service needs it, directly or not.
pub fn Cluster.is_essential(self, service: Int) -> Bool {
  @services[service].importance == :essential
}

// Returns what's left of a machine's memory beside the services that count, which may be less than
// nothing. room.stet says which services count for what.
pub fn Cluster.room_beside(self, machine: Int, counts: fn(Int) -> Bool) -> Int {
  var used = 0
  for at, service in @services {
    if counts(at) { used += service.memory }
  }

  @machines[machine].memory - used
}

// Marks all that use a marked service too, directly or not.
pub fn Cluster.with_users(self, is_marked: [Bool]) -> List<Bool> {
  proved require is_marked.size == @services.size
  claim adds_users(result, is_marked, self)

  var marks = copy is_marked
  for position, at in @start_order {
    invariant every other, service in @services {
      marks[other]
        == (is_marked[other]
          or (@start_order[..position].has(other)
            and any need in service.needs { marks.get(need) == true }))
    }

    if @services[at].needs.any(need => marks[need]) { marks[at] = true }
  }

  marks
}

fn check_positions(setup: Setup) fails BadSetup {
  machine_count = setup.machines.size
  if machine_count == 0 { fail :no_machines }
  if setup.daemon_machine is some(machine) and not 0 <= machine < machine_count {
    fail :unknown_daemon_machine
  }

  for at, service in setup.services {
    if not 0 <= service.home < machine_count
        or not service.can_move_to.all(machine => 0 <= machine < machine_count) {
      fail :service_with_unknown_machine(at)
    }

    if not service.needs.all(need => 0 <= need < setup.services.size) {
      fail :service_with_unknown_need(at)
    }
  }
}

// If there's a circle, it names the first service that's in one or waits for one.
fn order_by_needs(services: [Service]) -> List<Int> fails BadSetup {
  claim if succeeds {
    puts_needs_first(result, services) and every at in 0..services.size { result.has(at) }
  }

  var order = List<Int>(), is_placed = List.filled(services.size, false)
  while is_placed.find(false) is some(first_left) {
    size_before = order.size
    for at, service in services {
      invariant puts_needs_first(order, services)
      invariant every other in 0..services.size { is_placed[other] == order.has(other) }

      if not is_placed[at] and service.needs.all(need => is_placed[need]) {
        is_placed[at] = true
        order.push(at)
      }
    }

    if order.size == size_before { fail :service_with_circular_needs(first_left) }
  }

  order
}

fn with_inherited_importance(take services: List<Service>, start_order: [Int]) -> List<Service> {
  claim only_gained_importance(result, old services)

  for _, user in reverse start_order {
    importance = services[user].importance
    for need in copy services[user].needs {
      if Int(services[need].importance) < Int(importance) { services[need].importance = importance }
    }
  }

  services
}
