// Examples of who gets the free room at a restart or a release.

import ../planning/cluster { Setup }
import ../planning/ledger { Census }
import ../planning/samples { app, database, games, games_on_nas, machine, mini, nas, service }
import ../planning/samples { start, stop, tower, two_machines }
import ./support/daemon { Daemon, quiet_until }

// The database is barred from tower from 230.
fn Daemon.bar_database(edit self) {
  _ = @run_to(200)
  @crash(database)
  @failing = [start(database, tower)]
  expect @run_to(225) == [(205, stop(app, tower)), (225, start(database, tower))]
  @failing = []
}

test "at a restart, a barred essential service has first call on free room" {
  var setup = games_on_nas()
  setup.policy.forget_time = 3600
  var daemon = Daemon(setup, :battery)
  daemon.bar_database()
  _ = daemon.run_to(1930)
  expect daemon.planner.machines() == [:off, :off]
  expect daemon.run_to(2095) == []
  daemon.supply = :mains
  expect daemon.run_to(5000) == [
    (2220, :power_on(tower)),
    (2220, :power_on(nas)),
    (2225, start(database, nas)),
    (2230, start(app, tower)),
    (3830, stop(app, tower)),
    (3835, stop(database, nas)),
    (3840, start(database, tower)),
    (3840, start(games, nas)),
    (3845, start(app, tower)),
  ]
}

test "at a release, a barred essential service has first call on free room" {
  var daemon = quiet_until(100, games_on_nas(), :mains)
  daemon.hold(games)
  daemon.bar_database()
  expect daemon.run_to(300) == [(230, start(database, nas)), (235, start(app, tower))]
  daemon.hold(database)
  expect daemon.run_to(400) == [(305, stop(app, tower)), (310, stop(database, nas))]
  for at in [database, games] { daemon.release(at) }
  expect daemon.run_to(2000) == [
    (405, start(database, nas)),
    (410, start(app, tower)),
    (830, stop(app, tower)),
    (835, stop(database, nas)),
    (840, start(database, tower)),
    (840, start(games, nas)),
    (845, start(app, tower)),
  ]
}

test "nothing that's running is stopped for a barred service" {
  var daemon = Daemon(games_on_nas(), :mains)
  daemon.bar_database()
  expect daemon.run_to(2000) == [(830, start(database, tower)), (835, start(app, tower))]
}

test "room that's kept for another try only goes to a barred service at a restart or a release" {
  var daemon = Daemon(games_on_nas(), :mains)
  daemon.bar_database()
  is_released = each(true, false)
  if is_released { daemon.hold(database) }
  expect daemon.run_to(300) == []
  daemon.crash(games)
  expect daemon.run_to(310) == []
  daemon.release(database)
  expect daemon.run_to(800)
    == if is_released {
      [(315, start(database, nas)), (320, start(app, tower))]
    } else {
      [(325, start(games, nas))]
    }
}

test "a service that's running only gives up going home if an essential one has no other room" {
  // The database is barred from tower by the time of the restart, and games is found there.
  has_mini = each(true, false)
  var setup = games_on_nas()
  setup.machines.push(machine(20, if has_mini { 1000 } else { 0 }))
  setup.services[database].can_move_to = [nas, mini]
  setup.policy.retries = 0
  census = Census { machines_on: [true, false, false], services_running_on: [tower, none, tower] }
  var daemon = Daemon(setup, :mains, census)
  daemon.crash(database)
  expect daemon.run_to(120) == [(120, :power_on(nas)), (120, :power_on(mini))]
  _ = daemon.run_to(500)
  expect daemon.planner.services().map(state => state.active_on())
    == if has_mini { [mini, tower, nas] } else { [nas, tower, tower] }
}

test "while a guest has yet to leave, a restart keeps what room there is for an essential service" {
  (extra, user, storage, guest) = (0, 1, 2, 3)
  services = [
    service(:optional, nas, memory: 2000),
    service(:essential, nas, needs: [storage], memory: 2000),
    service(:essential, tower),
    service(:optional, tower),
  ]

  census = Census { machines_on: [true, true], services_running_on: [none, none, none, nas] }
  var daemon = Daemon(Setup { ..two_machines(), services }, :mains, census)
  daemon.hanging = [stop(guest, nas)]
  expect daemon.run_to(1000)
    == [(120, stop(guest, nas)), (120, start(storage, tower)), (125, start(user, nas))]

  daemon.finish(stop(guest, nas))
  expect daemon.run_to(2000) == [(1005, start(extra, nas)), (1005, start(guest, tower))]
}

test "a restart keeps no room for an essential service that has to wait for the guest anyway" {
  (extra, user, storage) = (0, 1, 2)
  services = [
    service(:optional, nas, memory: 2000),
    service(:essential, nas, needs: [storage], memory: 2000),
    service(:essential, tower),
  ]

  census = Census { machines_on: [true, true], services_running_on: [none, none, nas] }
  var daemon = Daemon(Setup { ..two_machines(), services }, :mains, census)
  expect daemon.run_to(1000) == [
    (120, stop(storage, nas)),
    (120, start(extra, nas)),
    (125, start(storage, tower)),
    (130, start(user, nas)),
  ]
}

test "on a machine that has come back, a barred essential service has first call on free room" {
  var daemon = Daemon(games_on_nas(), :mains)
  daemon.bar_database()
  expect daemon.run_to(300) == []
  daemon.kill(nas)
  expect daemon.run_to(2000) == [
    (325, :power_on(nas)),
    (330, start(database, nas)),
    (335, start(app, tower)),
    (830, stop(app, tower)),
    (835, stop(database, nas)),
    (840, start(database, tower)),
    (840, start(games, nas)),
    (845, start(app, tower)),
  ]
}
