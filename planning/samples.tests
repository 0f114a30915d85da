// The clusters that the tests share. A machine or a service has the same number in all of them.

import ./cluster { Importance, Machine, Policy, Service, Setup }
import ./ledger { Action, Census, Placement }

pub const tower = 0
pub const nas = 1
pub const mini = 2

// `pair` has the first three of these, and `closet` has all six.
pub const database = 0
pub const app = 1
pub const games = 2
pub const disks = 3
pub const dns = 4
pub const photos = 5

pub fn machine(watts: u32, memory: u32) -> Machine {
  Machine { watts, memory, boot_time: 60, halt_time: 20 }
}

pub fn service(
  importance: Importance,
  home: Int,
  needs: [Int] = [],
  can_move_to: [Int] = [],
  memory: u32 = 1000,
  stop_time: u32 = 10,
) -> Service {
  Service { importance, start_time: 10, stop_time, memory, needs, home, can_move_to }
}

const policy = Policy {
  poll_time: 5,
  margin: 60,
  ride_through: 30,
  shed_ahead: 1200,
  gather_ahead: 900,
  steady_time: 120,
  other_watts: 0,
  retries: 1,
  retry_wait: 20,
  forget_time: 600,
  fallback_time: 100,
}

// Tower and nas, with no services yet. The daemon is outside the cluster.
pub fn two_machines(retries: u32 = 1) -> Setup {
  Setup {
    machines: [machine(120, 16_000), machine(40, 4000)],
    services: [],
    policy: Policy { ..policy, retries },
    daemon_machine: none,
  }
}

// The same with mini, which draws least.
pub fn three_machines(retries: u32 = 1) -> Setup {
  var setup = two_machines(retries)
  setup.machines.push(machine(20, 2000))
  setup
}

// Returns the new service's number, so that a test can name it.
pub fn add(edit setup: Setup, take new_service: Service) -> Int {
  setup.services.push(new_service)
  setup.services.size - 1
}

// If a Daemon is on battery from time 0, it's empty at 2025, and gathering is due at 1010.
pub fn pair() -> Setup {
  services = [
    service(:essential, tower, can_move_to: [nas]),
    service(:essential, tower, needs: [database], can_move_to: [nas]),
    service(:optional, tower),
  ]

  Setup { ..two_machines(), services }
}

// The pair, but games lives on nas, and leaves no room there for the database.
pub fn games_on_nas(importance: Importance = :optional) -> Setup {
  var setup = pair()
  setup.services[games] = service(importance, nas, memory: 3500)
  setup
}

// Four essential services on tower, each of which needs the one before it.
pub fn chain_of_four() -> Setup {
  services = List.filled_by(4, at => service(:essential, tower, if at > 0 { [at - 1] } else { [] }))
  Setup { ..two_machines(), services }
}

// The database and the disks are only essential because the app needs them.
pub fn closet() -> Setup {
  services = [
    service(:normal, tower, needs: [disks], can_move_to: [nas]),
    service(:essential, tower, needs: [database], can_move_to: [nas, mini]),
    service(:optional, tower),
    service(:optional, nas),
    service(:essential, mini, can_move_to: [nas, tower]),
    service(:normal, nas, needs: [disks]),
  ]

  Setup {
    machines: three_machines().machines,
    services: services.map(each_one => Service { ..each_one, stop_time: 30 }),
    policy: Policy { ..policy, gather_ahead: 600, fallback_time: 0 },
    daemon_machine: nas,
  }
}

// The closet, with every service tied to its home.
pub fn tied_closet() -> Setup {
  var setup = closet()
  for edit each_one in setup.services { each_one.can_move_to = [] }
  setup
}

// The closet's machines and policy, with no services yet. The daemon is outside the cluster.
pub fn bare_closet() -> Setup { Setup { ..closet(), services: [], daemon_machine: none } }

// The census finds every machine on, apart from those that are listed.
pub fn found_at(setup: Setup, places: [Int?], off: [Int] = []) -> Census {
  machines_on = List.filled_by(setup.machines.size, at => not off.has(at))
  Census { machines_on, services_running_on: places }
}

pub fn all_at_home(setup: Setup) -> Census {
  found_at(setup, setup.services.map(each_one => some(each_one.home)))
}

pub fn stop(what: Int, on: Int) -> Action { :stop(Placement { service: what, machine: on }) }
pub fn start(what: Int, on: Int) -> Action { :start(Placement { service: what, machine: on }) }
