// Examples of going home to a machine on which a guest has hung, so that there isn't room for all.

import ../planning/cluster { Importance, Setup }
import ../planning/ledger { Census }
import ../planning/samples { database, nas, pair, service, start, stop, tower }
import ./support/daemon { Daemon }

// The tests take the roamer and the user in either order.
fn crowded_nas(roamer: Int, user: Int) -> Setup {
  var services = List.filled(3, service(:essential, tower, can_move_to: [nas]))
  services[roamer] = service(:essential, nas, can_move_to: [tower], memory: 2000)
  services[user] = service(:essential, nas, needs: [database], memory: 2000)
  Setup { ..pair(), services }
}

test "a service is tried again at home, ahead of one that waits for a hung stop" {
  (roamer, user) = each((1, 2), (2, 1))
  var census = Census { machines_on: [true, true], services_running_on: [nas, nas, nas] }
  census.services_running_on[roamer] = tower
  var daemon = Daemon(crowded_nas(roamer, user), :mains, census)
  daemon.hanging = [stop(database, nas)]
  stops = [(120, stop(roamer, tower)), (120, stop(user, nas))]
  expect daemon.run_to(200)
    == [stops[roamer - 1], stops[user - 1], (125, stop(database, nas)), (125, start(roamer, nas))]

  daemon.crash(roamer)
  expect daemon.run_to(1000) == [(225, start(roamer, nas))]
  is_confirmed = each(false, true)
  if is_confirmed { daemon.finish(stop(database, nas)) }

  expect daemon.run_to(86_400)
    == if is_confirmed { [(1005, start(database, tower)), (1010, start(user, nas))] } else { [] }
}

test "a service goes home once when its bar ends, though another there waits for a hung stop" {
  (roamer, user) = each((1, 2), (2, 1))
  var setup = crowded_nas(roamer, user)
  setup.policy.retries = 0
  var daemon = Daemon(setup, :mains)
  daemon.hanging = [stop(database, nas)]
  for (time, at) in [(100, roamer), (200, database)] {
    _ = daemon.run_to(time)
    daemon.crash(at)
  }

  _ = daemon.run_to(805)
  expect daemon.run_to(1000) == [(810, stop(database, nas)), (810, start(roamer, nas))]
  daemon.crash(roamer)
  expect daemon.run_to(86_400)
    == [(1005, start(roamer, tower)), (1605, stop(roamer, tower)), (1610, start(roamer, nas))]
}

// Service 0 has hung on nas. Service 1 is on tower, and waits for room at home on nas.
// Service 2 has just crashed there.
fn behind_hung_guest(guest: u32, mover: u32, local: u32) -> Daemon {
  services = [
    service(:optional, tower, memory: guest),
    service(:essential, nas, can_move_to: [tower], memory: mover),
    service(:essential, nas, memory: local),
  ]

  census = Census { machines_on: [true, true], services_running_on: [nas, tower, nas] }
  var daemon = Daemon(Setup { ..pair(), services }, :battery, census)
  daemon.hanging = [stop(0, nas)]
  daemon.hold(0)
  expect daemon.run_to(20) == [(0, stop(0, nas))]
  daemon.supply = :mains
  expect daemon.run_to(200) == []
  daemon.crash(2)
  daemon
}

test "a service isn't stopped for room that one which waits to be tried again will take" {
  var daemon = behind_hung_guest(1000, 2000, 2000)
  expect daemon.run_to(2000) == [(225, start(2, nas))]
}

test "a move isn't turned back by a service that couldn't use the room" {
  var daemon = behind_hung_guest(3000, 1000, 2000)
  expect daemon.run_to(2000) == [(205, stop(1, tower)), (210, start(1, nas))]
}

// Games has hung on nas, web is waiting for room there, and dns has just crashed there.
test "a service that's going home takes the room of one that waits to be tried again, if it's essential" {
  (games, dns, web) = (0, 1, 2)
  importance = each(Importance.essential, Importance.optional)
  services = [
    service(:optional, tower),
    service(:essential, nas, memory: 2000),
    service(importance, nas, can_move_to: [tower], memory: 2000),
  ]

  census = Census { machines_on: [true, true], services_running_on: [nas, nas, tower] }
  var daemon = Daemon(Setup { ..pair(), services }, :mains, census)
  daemon.hanging = [stop(games, nas)]
  expect daemon.run_to(0) == []
  daemon.hold(games)
  expect daemon.run_to(200) == [(5, stop(games, nas))]
  daemon.crash(dns)
  beside_games = daemon.run_to(1000)
  daemon.finish(stop(games, nas))
  if importance == :essential {
    expect beside_games == [(205, stop(web, tower)), (210, start(web, nas))]
    expect daemon.run_to(2000) == [(1005, start(dns, nas))]
  } else {
    expect beside_games == [(225, start(dns, nas))]
    expect daemon.run_to(2000) == [(1005, stop(web, tower)), (1010, start(web, nas))]
  }
}
