// Examples of where services go when a failure has taken their places.

import ../planning/cluster { Importance, Service, Setup }
import ../planning/ledger { Census }
import ../planning/samples { app, database, games, machine, mini, nas, pair, service, start, stop }
import ../planning/samples { tower }
import ./support/daemon { Daemon, Supply, quiet_until }

// One failure bars a service, and there's a third machine, which draws least.
fn trio(services: [Service]) -> Setup {
  var setup = Setup { ..pair(), services }
  setup.machines.push(machine(20, 2000))
  setup.policy.retries = 0
  setup
}

test "a service that's barred from its home goes elsewhere at once, and returns when the bar ends" {
  var daemon = quiet_until(200, pair(), :mains)
  daemon.crash(database)
  daemon.failing = [start(database, tower)]
  expect daemon.run_to(225) == [(205, stop(app, tower)), (225, start(database, tower))]
  expect not daemon.planner.confirm(daemon.id_of(start(database, tower)))

  daemon.failing = []
  expect daemon.run_to(230) == [(230, start(database, nas))]
  expect daemon.planner.is_service_barred(database, tower)
  expect daemon.run_to(2000) == [
    (235, start(app, tower)),
    (830, stop(app, tower)),
    (835, stop(database, nas)),
    (840, start(database, tower)),
    (845, start(app, tower)),
  ]
}

test "a barred service takes the first of its other machines that has room and isn't barred" {
  setup = trio([service(:essential, tower, can_move_to: [mini, nas], memory: each(2000, 2001))])
  var daemon = quiet_until(200, setup, each(Supply.all))
  daemon.crash(0)
  daemon.failing = [start(0, mini)]
  expect daemon.run_to(700)
    == if setup.services[0].memory == 2000 {
      [(205, start(0, mini)), (210, start(0, nas))]
    } else {
      [(205, start(0, nas))]
    }
}

test "nothing is stopped to make room, and a service that isn't essential waits for its home" {
  services = [
    service(:essential, tower, can_move_to: [nas]),
    service(:optional, nas, memory: 4000),
    service(:normal, tower, can_move_to: [mini]),
  ]

  var setup = trio(services)
  setup.policy.shed_ahead = 0
  var daemon = quiet_until(200, setup, each(Supply.all))
  for at in [0, 2] { daemon.crash(at) }
  expect daemon.run_to(1000) == [(805, start(0, tower)), (805, start(2, tower))]
}

test "a service whose room was taken while it was barred waits until the guest has gone home" {
  services = [service(:essential, tower, can_move_to: [nas]), service(:optional, nas, memory: 4000)]
  var daemon = quiet_until(200, trio(services), :mains)
  daemon.crash(1)
  expect daemon.run_to(300) == []
  daemon.crash(0)
  expect daemon.run_to(2000)
    == [(305, start(0, nas)), (905, stop(0, nas)), (910, start(0, tower)), (910, start(1, nas))]
}

test "a service doesn't set off for home until it may be tried there" {
  var setup = trio([service(:essential, tower, can_move_to: [nas])])
  (setup.policy.retry_wait, setup.policy.forget_time) = (300, 100)
  var daemon = quiet_until(200, setup, :mains)
  daemon.crash(0)
  expect daemon.run_to(2000) == [(205, start(0, nas)), (505, stop(0, nas)), (510, start(0, tower))]
}

test "two services change places to go home, though a third is barred" {
  services = [
    service(:essential, nas, can_move_to: [mini], memory: 2000),
    service(:essential, mini, can_move_to: [nas], memory: 2000),
    service(:optional, tower),
  ]

  census = Census { machines_on: [true, true, true], services_running_on: [mini, nas, tower] }
  var setup = trio(services)
  setup.machines[nas].memory = 2000
  var daemon = Daemon(setup, :mains, census)
  daemon.crash(2)
  expect daemon.run_to(500)
    == [(120, stop(0, mini)), (120, stop(1, nas)), (125, start(0, nas)), (125, start(1, mini))]
}

test "on battery, a service that went elsewhere stays there when its bar ends" {
  var daemon = quiet_until(200, trio([service(:essential, tower, can_move_to: [nas])]), :battery)
  daemon.crash(0)
  expect daemon.run_to(1000) == [(205, start(0, nas))]
}

test "a service with no place starts, with its user, once shedding has made room" {
  var setup = pair()
  setup.services.push(service(:optional, nas, memory: 4000))
  var daemon = quiet_until(200, setup, :battery)
  daemon.kill(tower)
  expect daemon.run_to(1900)
    == [(710, stop(3, nas)), (715, start(database, nas)), (720, start(app, nas))]
}

test "no room is kept for a user whose storage has no place" {
  services = [
    service(:essential, tower),
    service(:essential, tower, can_move_to: [nas], memory: 4000),
    service(:essential, nas, needs: [0]),
  ]

  var daemon = quiet_until(200, trio(services), :battery)
  daemon.kill(tower)
  expect daemon.run_to(1000) == [(205, stop(2, nas)), (210, start(1, nas))]
}

test "room is kept for a service that waits to be tried again" {
  services = [
    service(:essential, tower, can_move_to: [mini, nas]),
    service(:normal, mini, memory: 2000),
  ]
  var setup = trio(services)
  setup.policy.retries = 1
  var daemon = quiet_until(200, setup, :battery)
  daemon.crash(1)
  daemon.kill(tower)
  expect daemon.run_to(1000) == [(205, start(0, nas)), (225, start(1, mini))]
}

test "no room is kept for a service whose restart a flicker has put off" {
  services = [
    service(:essential, tower, can_move_to: [nas]),
    service(:normal, mini),
    service(:normal, nas, needs: [1], memory: 4000),
  ]

  census = Census { machines_on: [true, true, true], services_running_on: [tower, none, none] }
  var daemon = Daemon(trio(services), :mains, census)
  expect daemon.run_to(120) == [(120, start(1, mini))]
  daemon.supply = :battery
  daemon.kill(tower)
  expect daemon.run_to(1000) == [(125, start(0, nas))]
}

test "a service that crashes where it isn't allowed starts at home" {
  census = Census { machines_on: [true, true, true], services_running_on: [nas] }
  var daemon = Daemon(trio([service(:normal, tower)]), :battery, census)
  daemon.crash(0)
  expect daemon.run_to(1000) == [(0, start(0, tower))]
}

test "a displaced service doesn't wait for a machine that's booting" {
  census = Census { machines_on: [true, true, false], services_running_on: [tower] }
  var daemon = Daemon(trio([service(:essential, tower, can_move_to: [mini, nas])]), :mains, census)
  daemon.hanging = [:power_on(mini)]
  expect daemon.run_to(130) == [(120, :power_on(mini))]
  daemon.crash(0)
  expect daemon.run_to(1000)[..1] == [(135, start(0, nas))]
}

test "after gathering, a service goes to the machine that adds the least watts, or the first of those" {
  // Mini adds nothing if it's in use. Otherwise it's only still on until its service has stopped.
  (importance, can_move_to, expected) = each(
    (Importance.essential, [nas, mini], nas),
    (Importance.essential, [mini, nas], mini),
    (Importance.normal, [mini, nas], nas),
  )

  services = [
    service(:essential, tower, can_move_to: can_move_to),
    service(:essential, nas),
    service(importance, mini),
    service(:essential, tower),
  ]

  var daemon = Daemon(trio(services), :battery)
  daemon.hanging = [stop(2, mini)]
  _ = daemon.run_to(1025)
  expect daemon.planner.plan()?.gather_at == 1025
  daemon.crash(0)
  expect daemon.run_to(1030) == [(1030, start(0, expected))]
}

test "after gathering, a machine stays on for a service that's barred from it and has no other" {
  var setup = pair()
  setup.policy.retries = 0
  var daemon = Daemon(setup, :battery)
  _ = daemon.run_to(1100)
  daemon.crash(database)
  expect daemon.run_to(1900)
    == [(1105, stop(app, nas)), (1705, start(database, nas)), (1710, start(app, nas))]
}

test "gathering keeps no machine on for a service whose storage can only run on a dead one" {
  services = [
    service(:essential, tower),
    service(:essential, nas, needs: [0]),
    service(:essential, mini),
  ]
  var daemon = quiet_until(200, trio(services), :battery)
  daemon.kill(tower)
  expect daemon.run_to(1900) == [(205, stop(1, nas)), (1010, :power_off(nas))]
}

test "if the machine that they were moving to dies, a service that's still up stays where it is" {
  var daemon = Daemon(pair(), :battery)
  expect daemon.run_to(1010) == [(710, stop(games, tower)), (1010, stop(app, tower))]
  daemon.kill(nas)
  expect daemon.run_to(1900) == [(1015, start(app, tower))]
}

test "a service that crashes while its move waits for a hung one is tried where it was" {
  var setup = pair()
  setup.services.push(service(:optional, nas, memory: 4000))
  var daemon = Daemon(setup, :battery)
  daemon.hanging = [stop(3, nas)]
  _ = daemon.run_to(1100)
  daemon.crash(database)
  expect daemon.run_to(1900).filter(entry => entry.1 is :start(_))
    == [(1125, start(database, tower)), (1130, start(app, tower))]
}

test "gathering moves nothing to where it's barred" {
  // It's barred from mini from 505 until 1105, and is on tower meanwhile.
  var daemon = Daemon(trio([service(:essential, mini, can_move_to: [tower, nas])]), :battery)
  _ = daemon.run_to(500)
  daemon.crash(0)
  expect daemon.run_to(1900) == [
    (505, start(0, tower)),
    (1025, stop(0, tower)),
    (1025, :power_off(mini)),
    (1030, start(0, nas)),
    (1035, :power_off(tower)),
  ]
}

test "gathering doesn't count on a machine whose service is about to stop for a failure" {
  services = [
    service(:essential, tower),
    service(:essential, nas, needs: [0]),
    service(:essential, mini, can_move_to: [nas]),
  ]

  var daemon = quiet_until(1005, trio(services), :battery)
  daemon.kill(tower)
  expect daemon.run_to(1900) == [(1010, stop(1, nas)), (1015, :power_off(nas))]
}

test "a user keeps its machine while its storage waits out a bar" {
  services = [
    service(:essential, nas),
    service(:essential, mini, needs: [0], can_move_to: [nas]),
    service(:essential, mini),
  ]

  census = Census { machines_on: [true, true, true], services_running_on: [nas, nas, mini] }
  var daemon = Daemon(trio(services), :battery, census)
  _ = daemon.run_to(1100)
  daemon.crash(0)
  expect daemon.run_to(1900) == [(1105, stop(1, nas)), (1705, start(0, nas)), (1710, start(1, nas))]
}

test "a displaced service doesn't wait for room that a held-up move would free" {
  services = [
    service(:essential, tower, can_move_to: [mini, 3]),
    service(:essential, nas, can_move_to: [mini], memory: 2000),
    service(:optional, nas, memory: 2000),
    service(:optional, tower, memory: 2000),
  ]

  var setup = trio(services)
  setup.machines.push(machine(20, 2000))
  setup.policy.shed_ahead = 2000
  places: List<Int?> = [tower, mini, nas, nas]
  census = Census { machines_on: List.filled(4, true), services_running_on: places }
  var daemon = Daemon(setup, :battery, census)

  // Service 3 hangs on nas as it's shed, so 1 can't go home from mini when the power is steady.
  daemon.hanging = [stop(3, nas)]
  _ = daemon.run_to(30)
  daemon.supply = :mains
  expect daemon.run_to(200) == [(155, start(2, nas))]

  daemon.supply = :battery
  daemon.crash(0)
  expect daemon.run_to(205) == [(205, start(0, 3))]
}
