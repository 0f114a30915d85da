// Examples of where a service goes after gathering, when others are stopping at the same reading.

import ../planning/cluster { Setup }
import ../planning/samples { add, mini, nas, service, start, stop, three_machines, tower }
import ./support/daemon { quiet_until }

const nas_storage = 0
const displaced = 1
const tower_user = 2

// The daemon runs on mini, and gathering moves nothing.
fn with_storage_on_nas() -> Setup {
  services = [
    service(:essential, nas),
    service(:essential, nas, can_move_to: [tower, mini]),
    service(:essential, tower, needs: [nas_storage]),
  ]

  Setup { ..three_machines(), services, daemon_machine: mini }
}

test "a service that has lost its storage for good is no reason for its machine to be on" {
  var daemon = quiet_until(1100, with_storage_on_nas(), :battery)
  daemon.kill(nas)
  expect daemon.run_to(2025) == [
    (1105, stop(tower_user, tower)),
    (1105, start(displaced, mini)),
    (1110, :power_off(tower)),
    (1925, stop(displaced, mini)),
    (1940, :power_off(mini)),
  ]
}

test "a held service is no reason for its machine to be on" {
  var setup = with_storage_on_nas()
  setup.services[tower_user].needs = []
  var daemon = quiet_until(1100, setup, :battery)
  daemon.kill(nas)
  daemon.hold(tower_user)
  expect daemon.run_to(1900)
    == [(1105, stop(tower_user, tower)), (1105, start(displaced, mini)), (1110, :power_off(tower))]
}

test "a service whose storage finds another place is a reason for its machine to be on" {
  var setup = with_storage_on_nas()
  setup.services[nas_storage].can_move_to = [mini]
  setup.services.push(service(:essential, nas))  // So that gathering leaves nas on.
  var daemon = quiet_until(1100, setup, :battery)
  daemon.kill(nas)
  expect daemon.run_to(1900) == [
    (1105, stop(tower_user, tower)),
    (1105, start(displaced, tower)),
    (1110, start(nas_storage, mini)),
    (1115, start(tower_user, tower)),
  ]
}

test "a displaced service waits for the room of one that's stopping for good, if that saves watts" {
  var setup = with_storage_on_nas()
  mini_user = add(edit setup, service(:essential, mini, needs: [nas_storage], memory: 2000))
  var daemon = quiet_until(1100, setup, :battery)
  daemon.kill(nas)
  expect daemon.run_to(1900) == [
    (1105, stop(tower_user, tower)),
    (1105, stop(mini_user, mini)),
    (1110, :power_off(tower)),
    (1110, start(displaced, mini)),
  ]
}
