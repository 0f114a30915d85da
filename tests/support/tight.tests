// Draws small clusters that have little memory to spare. A test's input is a seed for many of them,
// since few have the contest that it's looking for.

import random
import ../../planning/cluster { Importance, Setup }
import ../../planning/ledger { Census }
import ../../planning/samples { found_at, machine, service, two_machines }
import ./daemon { Daemon }
import ./facts { is_essential }

pub const service_count = 4

// A service may need any other, wherever that is in the list. Half the machines have no memory to
// spare when all are at home.
pub fn draw_setup(edit rng: random.Rng, machine_count: Int) -> Setup {
  var order = List.filled_by(service_count, at => at)
  rng.shuffle(edit order)
  var services = List.filled(service_count, service(:essential, 0))
  for position, at in order {
    var can_move_to = List.filled_by(machine_count, host => host).filter(_ => rng.below(4) > 0)
    rng.shuffle(edit can_move_to)
    importance = if rng.below(3) > 0 { Importance.essential } else { :optional }
    needs = order[..position].filter(_ => rng.below(3) == 0)
    services[at] =
      service(importance, rng.below(machine_count), needs, can_move_to, u32(1 + rng.below(3)))
  }

  machines = List.filled_by(machine_count, host => {
    used = services.filter(one => one.home == host).sum(one => Int(one.memory))
    machine(u32(20 + 20 * rng.below(6)), u32(used + rng.below(2) * rng.below(8)))
  })

  var setup = Setup { ..two_machines(), machines, services }
  (setup.policy.steady_time, setup.policy.forget_time) = (10, 60)
  setup
}

// Each service is found stopped, or on any machine.
pub fn draw_census(edit rng: random.Rng, setup: Setup) -> Census {
  machine_count = setup.machines.size
  found_at(setup, setup.services.map(_ => if rng.below(2) == 0 {
    some(rng.below(machine_count))
  } else {
    none
  }))
}

// It's essential and stopped, and has all that it needs.
pub fn only_lacks_room(daemon: Daemon, setup: Setup, at: Int) -> Bool {
  is_essential(setup, at)
    and daemon.place_of(at) is none
    and setup.services[at].needs.all(need => daemon.planner.services()[need] is :running(_))
}
