// Machines that die, or fail to boot.

import ../planning/cluster { Setup }
import ../planning/ledger { Census }
import ../planning/samples { app, database, games, nas, pair, start, stop, tower }
import ./support/daemon { Daemon, quiet_until }

test "essential services leave a dead machine at once, and go home when it's on again" {
  var daemon = quiet_until(200, pair(), :mains)
  daemon.kill(tower)
  daemon.hanging = [:power_on(tower)]
  expect daemon.run_to(280)
    == [(205, start(database, nas)), (210, start(app, nas)), (225, :power_on(tower))]

  daemon.finish(:power_on(tower))
  expect daemon.run_to(2000) == [
    (285, stop(app, nas)),
    (285, start(games, tower)),
    (290, stop(database, nas)),
    (295, start(database, tower)),
    (300, start(app, tower)),
  ]
}

test "going down with a machine is no failure of its services" {
  var setup = pair()
  setup.policy.retries = 0
  var daemon = quiet_until(200, setup, :mains)
  daemon.kill(tower)
  expect not daemon.planner.report_service_down(database, 0)
  _ = daemon.run_to(205)
  expect daemon.planner.is_machine_barred(tower)
  expect not daemon.planner.is_service_barred(database, tower)
}

test "a machine that keeps failing to boot is barred until its count is forgotten" {
  var daemon = quiet_until(200, pair(), :mains)
  daemon.kill(nas)
  daemon.failing = [:power_on(nas)]
  expect daemon.run_to(825) == [(225, :power_on(nas))]
  expect not daemon.planner.confirm(daemon.id_of(:power_on(nas)))
  expect daemon.planner.is_machine_barred(nas)
  expect not daemon.planner.is_machine_barred(each(-1, tower, 2))
  expect daemon.run_to(1400) == [(830, :power_on(nas)), (855, :power_on(nas))]
}

test "a user on another machine stops when its storage's machine dies, and follows the storage" {
  var setup = pair()
  (setup.services[database].can_move_to, setup.services[app].home) = ([], nas)
  var daemon = quiet_until(200, setup, :mains)
  daemon.kill(tower)
  expect daemon.run_to(2000) == [
    (205, stop(app, nas)),
    (225, :power_on(tower)),
    (230, start(database, tower)),
    (230, start(games, tower)),
    (235, start(app, nas)),
  ]
}

test "a report of a machine's earlier run is refused" {
  var daemon = quiet_until(200, pair(), :mains)
  daemon.kill(nas)
  expect not daemon.planner.report_machine_down(nas, 0)
  expect daemon.run_to(300) == [(225, :power_on(nas))]
  expect not daemon.planner.report_machine_down(nas, 0)
  expect daemon.planner.report_machine_down(nas, daemon.id_of(:power_on(nas)))
}

test "a report of a machine that's unknown, off or the daemon's is refused" {
  census = Census { machines_on: [true, false], services_running_on: [tower, tower, tower] }
  var daemon = Daemon(Setup { ..pair(), daemon_machine: tower }, :battery, census)
  expect not daemon.planner.report_machine_down(each(-1, tower, nas, 2), 0)
  expect daemon.run_to(700) == []
}

test "a report of a machine that was told to power off just confirms that" {
  var setup = pair()
  setup.policy.retries = 0
  var daemon = Daemon(setup, :battery)
  daemon.hanging = [stop(games, tower), :power_off(tower)]
  _ = daemon.run_to(1100)
  daemon.kill(tower)
  expect not daemon.planner.confirm(daemon.id_of(:power_off(tower)))
  expect daemon.planner.services()[games] is :stopped
  expect daemon.run_to(1105) == []
  expect not daemon.planner.is_machine_barred(tower)
}

test "a machine that has failed once is waited for again after it has been on" {
  var daemon = quiet_until(200, pair(), :mains)
  daemon.kill(tower)
  _ = daemon.run_to(300)
  daemon.supply = :battery
  _ = daemon.run_to(2400)
  (daemon.supply, daemon.hanging) = (:mains, [:power_on(tower)])
  expect daemon.run_to(2590)
    == [(2525, :power_on(tower)), (2525, :power_on(nas)), (2590, start(database, nas))]
}

test "on battery, essential services leave a dead machine too, but it isn't powered on" {
  var daemon = quiet_until(200, pair(), :battery)
  daemon.kill(tower)
  expect daemon.run_to(1905) == [(205, start(database, nas)), (210, start(app, nas))]
}

test "if every machine dies, all are powered on again, and the services start at home" {
  var daemon = quiet_until(200, pair(), :mains)
  daemon.kill(tower)
  daemon.kill(nas)
  expect daemon.run_to(2000) == [
    (225, :power_on(tower)),
    (225, :power_on(nas)),
    (230, start(database, tower)),
    (230, start(games, tower)),
    (235, start(app, tower)),
  ]
}
