// Examples of where a service goes after gathering, when others are stopping at the same reading.

import ../planning/cluster { Setup }
import ../planning/samples { machine, mini, nas, pair, service, start, stop, tower }
import ./support/daemon { quiet_until }

const disks = 0
const dns = 1
const database = 2

// The daemon runs on mini, and gathering moves nothing.
fn trio() -> Setup {
  services = [
    service(:essential, nas),
    service(:essential, nas, can_move_to: [tower, mini]),
    service(:essential, tower, needs: [disks]),
  ]

  Setup {
    ..pair(),
    machines: pair().machines + [machine(20, 2000)],
    services,
    daemon_machine: mini,
  }
}

test "a service that has lost its storage for good is no reason for its machine to be on" {
  var daemon = quiet_until(1100, trio(), :battery)
  daemon.kill(nas)
  expect daemon.run_to(2025) == [
    (1105, stop(database, tower)),
    (1105, start(dns, mini)),
    (1110, :power_off(tower)),
    (1925, stop(dns, mini)),
    (1940, :power_off(mini)),
  ]
}

test "nor is one that's held" {
  var setup = trio()
  setup.services[database].needs = []
  var daemon = quiet_until(1100, setup, :battery)
  daemon.kill(nas)
  daemon.hold(database)
  expect daemon.run_to(1900)
    == [(1105, stop(database, tower)), (1105, start(dns, mini)), (1110, :power_off(tower))]
}

test "but one whose storage finds another place is" {
  var setup = trio()
  setup.services[disks].can_move_to = [mini]
  setup.services.push(service(:essential, nas))  // So that gathering leaves nas on.
  var daemon = quiet_until(1100, setup, :battery)
  daemon.kill(nas)
  expect daemon.run_to(1900) == [
    (1105, stop(database, tower)),
    (1105, start(dns, tower)),
    (1110, start(disks, mini)),
    (1115, start(database, tower)),
  ]
}

test "a displaced service waits for the room of one that's stopping for good, if that saves watts" {
  var setup = trio()
  setup.services.push(service(:essential, mini, needs: [disks], memory: 2000))
  var daemon = quiet_until(1100, setup, :battery)
  daemon.kill(nas)
  expect daemon.run_to(1900) == [
    (1105, stop(database, tower)),
    (1105, stop(3, mini)),
    (1110, :power_off(tower)),
    (1110, start(dns, mini)),
  ]
}
