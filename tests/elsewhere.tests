// Examples of where services go when a failure has taken their places.

import ../planning/cluster { Service, Setup }
import ../planning/ledger { Census }
import ../planning/samples { machine, start, stop }
import ./daemon { Daemon, Supply, app, database, nas, pair, service, tower }

const mini = 2

// One failure bars a service, and there's a third machine, which draws least.
fn trio(services: [Service]) -> Setup {
  var setup = Setup { ..pair(), services }
  setup.machines.push(machine(20, 2000))
  setup.policy.retries = 0
  setup
}

fn at_200(setup: Setup, supply: Supply) -> Daemon {
  var daemon = Daemon(setup, supply)
  expect daemon.run_to(200) == []
  daemon
}

test "a service that's barred from its home goes elsewhere at once, and returns when the bar ends" {
  var daemon = at_200(pair(), :mains)
  daemon.crash(database)
  daemon.failing = [start(database, tower)]
  expect daemon.run_to(225) == [(205, stop(app, tower)), (225, start(database, tower))]
  expect not daemon.planner.confirm(daemon.id_of(start(database, tower)))

  daemon.failing = []
  expect daemon.run_to(230) == [(230, start(database, nas))]
  expect daemon.planner.is_service_barred(database, tower)
  expect daemon.run_to(2000) == [
    (235, start(app, tower)),
    (830, stop(app, tower)),
    (835, stop(database, nas)),
    (840, start(database, tower)),
    (845, start(app, tower)),
  ]
}

test "a barred service takes the first of its other machines that has room and isn't barred" {
  setup = trio([service(:essential, tower, can_move_to: [mini, nas], memory: each(2000, 2001))])
  var daemon = at_200(setup, :mains)
  daemon.crash(0)
  daemon.failing = [start(0, mini)]
  expect daemon.run_to(700)
    == if setup.services[0].memory == 2000 {
      [(205, start(0, mini)), (210, start(0, nas))]
    } else {
      [(205, start(0, nas))]
    }
}

test "nothing is stopped to make room, and a service that isn't essential waits for its home" {
  services = [
    service(:essential, tower, can_move_to: [nas]),
    service(:optional, nas, memory: 4000),
    service(:normal, tower, can_move_to: [mini]),
  ]

  var daemon = at_200(trio(services), :mains)
  for at in [0, 2] { daemon.crash(at) }
  expect daemon.run_to(2000) == [(805, start(0, tower)), (805, start(2, tower))]
}

test "a service whose room was taken while it was barred waits until the guest has gone home" {
  services = [service(:essential, tower, can_move_to: [nas]), service(:optional, nas, memory: 4000)]
  var daemon = at_200(trio(services), :mains)
  daemon.crash(1)
  expect daemon.run_to(300) == []
  daemon.crash(0)
  expect daemon.run_to(2000)
    == [(305, start(0, nas)), (905, stop(0, nas)), (910, start(0, tower)), (910, start(1, nas))]
}

test "a service doesn't set off for home until it may be tried there" {
  var setup = trio([service(:essential, tower, can_move_to: [nas])])
  (setup.policy.retry_wait, setup.policy.forget_time) = (300, 100)
  var daemon = at_200(setup, :mains)
  daemon.crash(0)
  expect daemon.run_to(2000) == [(205, start(0, nas)), (505, stop(0, nas)), (510, start(0, tower))]
}

test "two services change places to go home, though a third is barred" {
  services = [
    service(:essential, nas, can_move_to: [mini], memory: 2000),
    service(:essential, mini, can_move_to: [nas], memory: 2000),
    service(:optional, tower),
  ]

  census = Census { machines_on: [true, true, true], services_running_on: [mini, nas, tower] }
  var setup = trio(services)
  setup.machines[nas].memory = 2000
  var daemon = Daemon(setup, :mains, census)
  daemon.crash(2)
  expect daemon.run_to(500)
    == [(120, stop(0, mini)), (120, stop(1, nas)), (125, start(0, nas)), (125, start(1, mini))]
}
