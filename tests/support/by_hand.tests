// Steps a planner by hand, for examples that choose each reading's time, charge and draw.

import ../../outage { Planner }
import ../../planning/cluster { Setup }
import ../../planning/ledger { Action, Census, ServiceState }
import ../../planning/power { Reading }
import ../../planning/samples { all_at_home, closet }

pub fn running(setup: Setup) -> Planner { Planner(setup, all_at_home(setup)) }

// The daemon's machine has booted by itself after the battery ran out.
pub fn cold(setup: Setup) -> Planner {
  services_running_on: List<Int?> = List.filled(setup.services.size, none)
  Planner(setup, Census { machines_on: [false, true, false], services_running_on })
}

// The planner has taken its first reading, on mains at 0.
pub fn begun(setup: Setup, census: Census) -> Planner {
  var planner = Planner(setup, census)
  expect obey(edit planner, mains(0, 3600)) == []
  planner
}

// The power failed at 0, and gathering is due when the ride-through ends at 30.
pub fn about_to_gather(setup: Setup) -> Planner {
  var planner = running(setup)
  expect obey(edit planner, battery(0, 730)) == []
  planner
}

// At 180 W, each second takes 50 mWh.
pub fn battery(now: Int, left: Int) -> Reading {
  Reading { now: u32(now), is_on_mains: false, charge: u32(left * 50), draw: 180 }
}

pub fn mains(now: Int, left: Int) -> Reading { Reading { ..battery(now, left), is_on_mains: true } }

// Steps as a daemon would whose commands all hang.
pub fn hang(edit planner: Planner, reading: Reading) -> List<Action> {
  planner.step(reading).map(order => order.action)
}

// Steps as a daemon would whose commands all finish at once.
pub fn obey(edit planner: Planner, reading: Reading) -> List<Action> {
  orders = planner.step(reading)
  for order in orders { expect planner.confirm(order.id) }
  orders.map(order => order.action)
}

// Steps every second for ten seconds, with the same time left.
pub fn settle(edit planner: Planner, reading: Reading) -> List<Action> {
  var actions = List<Action>()
  for later in 0..10 {
    actions += obey(edit planner, Reading { ..reading, now: u32(reading.now + later) })
  }

  actions
}

// Drains the battery at a steady rate, and returns each action with its time.
pub fn drain(edit planner: Planner, empty_at: Int, does_hang: Bool = false) -> List<(Int, Action)> {
  var log = List<(Int, Action)>()
  for now in 0..empty_at by 5 {
    reading = battery(now, empty_at - now)
    actions = if does_hang { hang(edit planner, reading) } else { obey(edit planner, reading) }
    for action in actions { log.push((now, action)) }
  }

  log
}

// Returns the machine that each service may be running on.
pub fn places(planner: Planner) -> List<Int?> { planner.services().map(state => state.machine()) }

pub fn is_closet_at_home(planner: Planner) -> Bool {
  planner.services() == closet().services.map(service => ServiceState.running(service.home))
}
