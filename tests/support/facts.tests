// What the tests work out for themselves about a setup. None of it calls the planner's code.

import ../../planning/cluster { Setup }

pub fn depends_on(setup: Setup, user: Int, storage: Int) -> Bool {
  setup.services[user].needs.any(need => need == storage or depends_on(setup, need, storage))
}

// A service is essential if it says so, or if one that's essential needs it.
pub fn is_essential(setup: Setup, at: Int) -> Bool {
  for user, service in setup.services {
    if service.needs.has(at) and is_essential(setup, user) { return true }
  }

  setup.services[at].importance == :essential
}

pub fn is_allowed(setup: Setup, at: Int, machine: Int) -> Bool {
  setup.services[at].home == machine or setup.services[at].can_move_to.has(machine)
}

// Says whether a service fits on a machine, beside those that count.
pub fn fits(setup: Setup, at: Int, machine: Int, counts: fn(Int) -> Bool) -> Bool {
  var room = Int(setup.machines[machine].memory)
  for other, service in setup.services {
    if counts(other) { room -= service.memory }
  }

  setup.services[at].memory <= room
}

// A World or a Daemon, which knows how the cluster is now.
pub trait Witness {
  is_on(self, machine: Int) -> Bool
  is_barred_from(self, at: Int, machine: Int) -> Bool
}

// Says whether a service could run on a machine, if only those that count were there.
pub fn has_place<W: Witness>(
  witness: W,
  setup: Setup,
  at: Int,
  machine: Int,
  counts: fn(Int) -> Bool,
) -> Bool {
  is_allowed(setup, at, machine)
    and witness.is_on(machine)
    and not witness.is_barred_from(at, machine)
    and fits(setup, at, machine, counts)
}
