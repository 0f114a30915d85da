// Examples of the known limits that README.md lists. They record what the library does today, and
// not what it has to do.

import ../planning/ledger { Census }
import ../planning/samples { add, app, database, found_at, games, games_on_nas, mini, nas, pair }
import ../planning/samples { service, start, stop, three_machines, tower, two_machines }
import ./support/daemon { Daemon }

// The database has been gathered on nas, and has failed twice on tower since the power came back.
fn failed_to_go_home() -> Daemon {
  var setup = games_on_nas()
  setup.policy.forget_time = 3600
  var daemon = Daemon(setup, :battery)
  _ = daemon.run_to(1195)
  (daemon.supply, daemon.failing) = (:mains, [start(database, tower)])
  expect daemon.run_to(1500) == [
    (1320, :power_on(tower)),
    (1325, stop(app, nas)),
    (1330, stop(database, nas)),
    (1335, start(database, tower)),
    (1335, start(games, nas)),
    (1360, start(database, tower)),
  ]

  daemon.failing = []
  daemon
}

test "a service that fails to go home has no way back, and stays down until its bar ends" {
  var daemon = failed_to_go_home()
  expect daemon.run_to(6000) == [(4965, start(database, tower)), (4970, start(app, tower))]
}

test "a service that has failed to go home gets its old room back if its new tenant is held" {
  var daemon = failed_to_go_home()
  daemon.hold(games)
  expect daemon.run_to(6000) == [
    (1505, stop(games, nas)),
    (1510, start(database, nas)),
    (1515, start(app, tower)),
    (4965, stop(app, tower)),
    (4970, stop(database, nas)),
    (4975, start(database, tower)),
    (4980, start(app, tower)),
  ]
}

test "a hang on the way home keeps a second service down" {
  var setup = two_machines()
  guest = add(edit setup, service(:essential, tower, can_move_to: [nas]))
  second = add(edit setup, service(:essential, nas, can_move_to: [tower], memory: 3500))
  census = found_at(setup, [nas, tower])
  var daemon = Daemon(setup, :mains, census)
  daemon.hanging = [stop(guest, nas)]
  expect daemon.run_to(1000) == [(120, stop(guest, nas)), (120, stop(second, tower))]
  daemon.finish(stop(guest, nas))
  expect daemon.run_to(2000) == [(1005, start(guest, tower)), (1005, start(second, nas))]
}

test "gathering waits for a held service that hangs in the room that it needs" {
  var daemon = Daemon(games_on_nas(), :battery)
  daemon.hanging = [stop(games, nas)]
  expect daemon.run_to(100) == []
  daemon.hold(games)
  expect daemon.run_to(1500) == [(105, stop(games, nas))]
  daemon.finish(stop(games, nas))
  expect daemon.run_to(2025) == [
    (1505, stop(app, tower)),
    (1510, stop(database, tower)),
    (1515, start(database, nas)),
    (1520, start(app, nas)),
    (1525, :power_off(tower)),
    (1910, stop(app, nas)),
    (1925, stop(database, nas)),
    (1930, :power_off(nas)),
  ]
}

test "a daemon that restarts in mid-move leaves the movers stopped until the power is steady" {
  var before = Daemon(pair(), :battery)
  expect before.run_to(1015).last() == (1015, stop(database, tower))
  places = before.planner.services().map(state => state.machine())

  var daemon =
    Daemon(pair(), :battery, Census { machines_on: [true, true], services_running_on: places })
  expect daemon.run_to(500) == []
  daemon.supply = :mains
  expect daemon.run_to(2000)
    == [(625, start(database, tower)), (625, start(games, tower)), (630, start(app, tower))]
}

test "beside a hung guest, a crashed service stays down while room is kept for its own user" {
  var setup = two_machines()
  storage = add(edit setup, service(:essential, nas, memory: 2000))
  user = add(edit setup, service(:essential, nas, needs: [storage], memory: 2000))
  guest = add(edit setup, service(:optional, tower, memory: 2000))

  census = found_at(setup, [nas, none, nas])
  var daemon = Daemon(setup, :mains, census)
  daemon.hanging = [stop(guest, nas)]
  expect daemon.run_to(200) == [(120, stop(guest, nas))]
  daemon.crash(storage)
  expect daemon.run_to(1000) == []
  daemon.finish(stop(guest, nas))
  expect daemon.run_to(2000)
    == [(1005, start(storage, nas)), (1005, start(guest, tower)), (1010, start(user, nas))]
}

test "storage that was found without a need is stopped by a hold, even if it's released in time" {
  var setup = pair()
  storage = add(edit setup, service(:essential, tower))
  setup.services[database].needs = [storage]
  census = Census { machines_on: [true, true], services_running_on: [tower, tower, tower, none] }
  var daemon = Daemon(setup, :battery, census)
  expect daemon.run_to(10) == []
  daemon.hold(database)
  expect daemon.run_to(15) == [(15, stop(app, tower))]
  daemon.release(database)
  expect daemon.run_to(700) == [(20, stop(database, tower)), (695, stop(games, tower))]
}

test "after an untidy census, a dead machine keeps a guest in the only room of essential storage" {
  // The guest fills nas, and the user fills the guest's home, tower.
  var setup = three_machines()
  storage = add(edit setup, service(:essential, nas, memory: 3000))
  user = add(edit setup, service(:essential, nas, needs: [storage], can_move_to: [tower]))
  guest = add(edit setup, service(:optional, tower, memory: 3000))

  setup.machines[tower].memory = 3000
  census = found_at(setup, [none, tower, nas], off: [mini])
  var daemon = Daemon(setup, :mains, census)
  daemon.hanging = [:power_on(mini)]
  expect daemon.run_to(1000) == [(120, :power_on(mini))]
  daemon.finish(:power_on(mini))
  expect daemon.run_to(2000) == [
    (1005, stop(user, tower)),
    (1005, stop(guest, nas)),
    (1010, start(storage, nas)),
    (1010, start(guest, tower)),
    (1015, start(user, nas)),
  ]
}
