// Examples of going home to a machine on which a guest has hung, so that there isn't room for all.

import ../planning/cluster { Importance, Setup }
import ../planning/ledger { Census }
import ../planning/samples { add, database, found_at, nas, pair, service, start, stop, tower }
import ../planning/samples { two_machines }
import ./support/daemon { Daemon }

// The tests take the roamer and the user in either order.
fn crowded_nas(roamer: Int, user: Int) -> Setup {
  var services = List.filled(3, service(:essential, tower, can_move_to: [nas]))
  services[roamer] = service(:essential, nas, can_move_to: [tower], memory: 2000)
  services[user] = service(:essential, nas, needs: [database], memory: 2000)
  Setup { ..pair(), services }
}

test "a service is tried again at home, ahead of one that waits for a hung stop" {
  (roamer, user) = each((1, 2), (2, 1))
  var census = Census { machines_on: [true, true], services_running_on: [nas, nas, nas] }
  census.services_running_on[roamer] = tower
  var daemon = Daemon(crowded_nas(roamer, user), :mains, census)
  daemon.hanging = [stop(database, nas)]
  stops = [(120, stop(roamer, tower)), (120, stop(user, nas))]
  expect daemon.run_to(200)
    == [stops[roamer - 1], stops[user - 1], (125, stop(database, nas)), (125, start(roamer, nas))]

  daemon.crash(roamer)
  expect daemon.run_to(1000) == [(225, start(roamer, nas))]
  is_confirmed = each(false, true)
  if is_confirmed { daemon.finish(stop(database, nas)) }

  expect daemon.run_to(86_400)
    == if is_confirmed { [(1005, start(database, tower)), (1010, start(user, nas))] } else { [] }
}

test "a service goes home once when its bar ends, though another there waits for a hung stop" {
  (roamer, user) = each((1, 2), (2, 1))
  var setup = crowded_nas(roamer, user)
  setup.policy.retries = 0
  var daemon = Daemon(setup, :mains)
  daemon.hanging = [stop(database, nas)]
  for (time, at) in [(100, roamer), (200, database)] {
    _ = daemon.run_to(time)
    daemon.crash(at)
  }

  _ = daemon.run_to(805)
  expect daemon.run_to(1000) == [(810, stop(database, nas)), (810, start(roamer, nas))]
  daemon.crash(roamer)
  expect daemon.run_to(86_400)
    == [(1005, start(roamer, tower)), (1605, stop(roamer, tower)), (1610, start(roamer, nas))]
}

const hung_guest = 0
const homebound = 1
const retried = 2

// The guest has hung on nas, and the service that's to be retried has just crashed there. The
// homebound one is on tower, and waits for room on nas.
fn behind_hung_guest(guest_memory: u32, homebound_memory: u32, retried_memory: u32) -> Daemon {
  services = [
    service(:optional, tower, memory: guest_memory),
    service(:essential, nas, can_move_to: [tower], memory: homebound_memory),
    service(:essential, nas, memory: retried_memory),
  ]

  setup = Setup { ..two_machines(), services }
  var daemon = Daemon(setup, :battery, found_at(setup, [nas, tower, nas]))
  daemon.hanging = [stop(hung_guest, nas)]
  daemon.hold(hung_guest)
  expect daemon.run_to(20) == [(0, stop(hung_guest, nas))]
  daemon.supply = :mains
  expect daemon.run_to(200) == []
  daemon.crash(retried)
  daemon
}

test "a service isn't stopped for room that one which waits to be tried again will take" {
  var daemon = behind_hung_guest(1000, 2000, 2000)
  expect daemon.run_to(2000) == [(225, start(retried, nas))]
}

test "a move isn't turned back by a service that couldn't use the room" {
  var daemon = behind_hung_guest(3000, 1000, 2000)
  expect daemon.run_to(2000) == [(205, stop(homebound, tower)), (210, start(homebound, nas))]
}

test "a service that's going home takes the room of one that waits to be tried again, if it's essential" {
  importance = each(Importance.essential, Importance.optional)
  var setup = two_machines()
  guest = add(edit setup, service(:optional, tower))
  local = add(edit setup, service(:essential, nas, memory: 2000))
  mover = add(edit setup, service(importance, nas, can_move_to: [tower], memory: 2000))

  census = found_at(setup, [nas, nas, tower])
  var daemon = Daemon(setup, :mains, census)
  daemon.hanging = [stop(guest, nas)]
  expect daemon.run_to(0) == []
  daemon.hold(guest)
  expect daemon.run_to(200) == [(5, stop(guest, nas))]
  daemon.crash(local)
  beside_guest = daemon.run_to(1000)
  daemon.finish(stop(guest, nas))
  if importance == :essential {
    expect beside_guest == [(205, stop(mover, tower)), (210, start(mover, nas))]
    expect daemon.run_to(2000) == [(1005, start(local, nas))]
  } else {
    expect beside_guest == [(225, start(local, nas))]
    expect daemon.run_to(2000) == [(1005, stop(mover, tower)), (1010, start(mover, nas))]
  }
}
