// The closet that the tests share.

import ./cluster { Importance, Machine, Policy, Service, Setup }
import ./ledger { Action, Census, Placement }

pub const nas = 0
pub const tower = 1
pub const mini = 2

pub const disks = 0
pub const database = 1
pub const home_control = 2
pub const dns = 3
pub const photos = 4
pub const games = 5

pub fn machine(watts: u32, memory: u32) -> Machine {
  Machine { watts, memory, boot_time: 60, halt_time: 20 }
}

pub fn service(
  importance: Importance,
  home: Int,
  needs: [Int] = [],
  can_move_to: [Int] = [],
  memory: u32 = 1000,
) -> Service {
  Service { importance, start_time: 10, stop_time: 30, memory, needs, home, can_move_to }
}

pub fn closet() -> Setup {
  Setup {
    machines: [machine(40, 4000), machine(120, 16_000), machine(20, 2000)],
    services: [
      service(:optional, nas),
      service(:normal, tower, needs: [disks], can_move_to: [nas]),
      service(:essential, tower, needs: [database], can_move_to: [nas, mini]),
      service(:essential, mini, can_move_to: [nas, tower]),
      service(:normal, nas, needs: [disks]),
      service(:optional, tower),
    ],
    policy: Policy {
      poll_time: 5,
      margin: 60,
      ride_through: 30,
      shed_ahead: 1200,
      gather_ahead: 600,
      steady_time: 120,
      other_watts: 0,
      retries: 1,
      retry_wait: 20,
      forget_time: 600,
      fallback_time: 0,
    },
    daemon_machine: nas,
  }
}

pub fn all_at_home(setup: Setup) -> Census {
  Census {
    machines_on: List.filled(setup.machines.size, true),
    services_running_on: setup.services.map(each_one => some(each_one.home)),
  }
}

pub fn stop(what: Int, on: Int) -> Action { :stop(Placement { service: what, machine: on }) }
pub fn start(what: Int, on: Int) -> Action { :start(Placement { service: what, machine: on }) }
