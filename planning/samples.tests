// The clusters that the tests share. A machine or a service has the same number in all of them.

import ./cluster { Importance, Machine, Policy, Service, Setup }
import ./ledger { Action, Census, Placement }

pub const tower = 0
pub const nas = 1
pub const mini = 2

// `pair` has the first three of these, and `closet` has all six.
pub const database = 0
pub const app = 1
pub const games = 2
pub const disks = 3
pub const dns = 4
pub const photos = 5

pub fn machine(watts: u32, memory: u32) -> Machine {
  Machine { watts, memory, boot_time: 60, halt_time: 20 }
}

pub fn service(
  importance: Importance,
  home: Int,
  needs: [Int] = [],
  can_move_to: [Int] = [],
  memory: u32 = 1000,
  stop_time: u32 = 10,
) -> Service {
  Service { importance, start_time: 10, stop_time, memory, needs, home, can_move_to }
}

const policy = Policy {
  poll_time: 5,
  margin: 60,
  ride_through: 30,
  shed_ahead: 1200,
  gather_ahead: 900,
  steady_time: 120,
  other_watts: 0,
  retries: 1,
  retry_wait: 20,
  forget_time: 600,
  fallback_time: 100,
}

// If a Daemon is on battery from time 0, it's empty at 2025, and gathering is due at 1010.
pub fn pair() -> Setup {
  Setup {
    machines: [machine(120, 16_000), machine(40, 4000)],
    services: [
      service(:essential, tower, can_move_to: [nas]),
      service(:essential, tower, needs: [database], can_move_to: [nas]),
      service(:optional, tower),
    ],
    policy,
    daemon_machine: none,
  }
}

// The database and the disks are only essential because the app needs them.
pub fn closet() -> Setup {
  services = [
    service(:normal, tower, needs: [disks], can_move_to: [nas]),
    service(:essential, tower, needs: [database], can_move_to: [nas, mini]),
    service(:optional, tower),
    service(:optional, nas),
    service(:essential, mini, can_move_to: [nas, tower]),
    service(:normal, nas, needs: [disks]),
  ]

  Setup {
    machines: [machine(120, 16_000), machine(40, 4000), machine(20, 2000)],
    services: services.map(each_one => Service { ..each_one, stop_time: 30 }),
    policy: Policy { ..policy, gather_ahead: 600, fallback_time: 0 },
    daemon_machine: nas,
  }
}

pub fn all_at_home(setup: Setup) -> Census {
  Census {
    machines_on: List.filled(setup.machines.size, true),
    services_running_on: setup.services.map(each_one => some(each_one.home)),
  }
}

pub fn stop(what: Int, on: Int) -> Action { :stop(Placement { service: what, machine: on }) }
pub fn start(what: Int, on: Int) -> Action { :start(Placement { service: what, machine: on }) }
