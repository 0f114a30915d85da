// Examples of where services go when a failure has taken their places.

import ../planning/cluster { Importance }
import ../planning/samples { add, app, database, found_at, games, machine, mini, nas, pair }
import ../planning/samples { service, start, stop, three_machines, tower }
import ./support/daemon { Daemon, Supply, quiet_until }

test "a service that's barred from its home goes elsewhere at once, and returns when the bar ends" {
  var daemon = quiet_until(200, pair(), :mains)
  daemon.crash(database)
  daemon.failing = [start(database, tower)]
  expect daemon.run_to(225) == [(205, stop(app, tower)), (225, start(database, tower))]
  expect not daemon.planner.confirm(daemon.id_of(start(database, tower)))

  daemon.failing = []
  expect daemon.run_to(230) == [(230, start(database, nas))]
  expect daemon.planner.is_service_barred(database, tower)
  expect daemon.run_to(2000) == [
    (235, start(app, tower)),
    (830, stop(app, tower)),
    (835, stop(database, nas)),
    (840, start(database, tower)),
    (845, start(app, tower)),
  ]
}

test "a barred service takes the first of its other machines that has room and isn't barred" {
  var setup = three_machines(retries: 0)
  roamer =
    add(edit setup, service(:essential, tower, can_move_to: [mini, nas], memory: each(2000, 2001)))
  var daemon = quiet_until(200, setup, each(Supply.all))
  daemon.crash(roamer)
  daemon.failing = [start(roamer, mini)]
  expect daemon.run_to(700)
    == if setup.services[roamer].memory == 2000 {
      [(205, start(roamer, mini)), (210, start(roamer, nas))]
    } else {
      [(205, start(roamer, nas))]
    }
}

test "nothing is stopped to make room, and a service that isn't essential waits for its home" {
  var setup = three_machines(retries: 0)
  roamer = add(edit setup, service(:essential, tower, can_move_to: [nas]))
  _hog = add(edit setup, service(:optional, nas, memory: 4000))
  ordinary = add(edit setup, service(:normal, tower, can_move_to: [mini]))

  setup.policy.shed_ahead = 0
  var daemon = quiet_until(200, setup, each(Supply.all))
  for at in [roamer, ordinary] { daemon.crash(at) }
  expect daemon.run_to(1000) == [(805, start(roamer, tower)), (805, start(ordinary, tower))]
}

test "a service whose room was taken while it was barred waits until the guest has gone home" {
  var setup = three_machines(retries: 0)
  guest = add(edit setup, service(:essential, tower, can_move_to: [nas]))
  local = add(edit setup, service(:optional, nas, memory: 4000))
  var daemon = quiet_until(200, setup, :mains)
  daemon.crash(local)
  expect daemon.run_to(300) == []
  daemon.crash(guest)
  expect daemon.run_to(2000) == [
    (305, start(guest, nas)),
    (905, stop(guest, nas)),
    (910, start(guest, tower)),
    (910, start(local, nas)),
  ]
}

test "a service doesn't set off for home until it may be tried there" {
  var setup = three_machines(retries: 0)
  roamer = add(edit setup, service(:essential, tower, can_move_to: [nas]))
  (setup.policy.retry_wait, setup.policy.forget_time) = (300, 100)
  var daemon = quiet_until(200, setup, :mains)
  daemon.crash(roamer)
  expect daemon.run_to(2000)
    == [(205, start(roamer, nas)), (505, stop(roamer, nas)), (510, start(roamer, tower))]
}

test "two services change places to go home, though a third is barred" {
  var setup = three_machines(retries: 0)
  from_nas = add(edit setup, service(:essential, nas, can_move_to: [mini], memory: 2000))
  from_mini = add(edit setup, service(:essential, mini, can_move_to: [nas], memory: 2000))
  bystander = add(edit setup, service(:optional, tower))

  census = found_at(setup, [mini, nas, tower])
  setup.machines[nas].memory = 2000
  var daemon = Daemon(setup, :mains, census)
  daemon.crash(bystander)
  expect daemon.run_to(500) == [
    (120, stop(from_nas, mini)),
    (120, stop(from_mini, nas)),
    (125, start(from_nas, nas)),
    (125, start(from_mini, mini)),
  ]
}

test "on battery, a service that went elsewhere stays there when its bar ends" {
  var setup = three_machines(retries: 0)
  roamer = add(edit setup, service(:essential, tower, can_move_to: [nas]))
  var daemon = quiet_until(200, setup, :battery)
  daemon.crash(roamer)
  expect daemon.run_to(1000) == [(205, start(roamer, nas))]
}

test "a service with no place starts, with its user, once shedding has made room" {
  var setup = pair()
  hog = add(edit setup, service(:optional, nas, memory: 4000))
  var daemon = quiet_until(200, setup, :battery)
  daemon.kill(tower)
  expect daemon.run_to(1900)
    == [(710, stop(hog, nas)), (715, start(database, nas)), (720, start(app, nas))]
}

test "no room is kept for a user whose storage has no place" {
  var setup = three_machines(retries: 0)
  storage = add(edit setup, service(:essential, tower))
  roamer = add(edit setup, service(:essential, tower, can_move_to: [nas], memory: 4000))
  user = add(edit setup, service(:essential, nas, needs: [storage]))

  var daemon = quiet_until(200, setup, :battery)
  daemon.kill(tower)
  expect daemon.run_to(1000) == [(205, stop(user, nas)), (210, start(roamer, nas))]
}

test "room is kept for a service that waits to be tried again" {
  var setup = three_machines()
  roamer = add(edit setup, service(:essential, tower, can_move_to: [mini, nas]))
  retried = add(edit setup, service(:normal, mini, memory: 2000))
  var daemon = quiet_until(200, setup, :battery)
  daemon.crash(retried)
  daemon.kill(tower)
  expect daemon.run_to(1000) == [(205, start(roamer, nas)), (225, start(retried, mini))]
}

test "no room is kept for a service whose restart a flicker has put off" {
  var setup = three_machines(retries: 0)
  roamer = add(edit setup, service(:essential, tower, can_move_to: [nas]))
  storage = add(edit setup, service(:normal, mini))
  _user = add(edit setup, service(:normal, nas, needs: [storage], memory: 4000))

  census = found_at(setup, [tower, none, none])
  var daemon = Daemon(setup, :mains, census)
  expect daemon.run_to(120) == [(120, start(storage, mini))]
  daemon.supply = :battery
  daemon.kill(tower)
  expect daemon.run_to(1000) == [(125, start(roamer, nas))]
}

test "a service that crashes where it isn't allowed starts at home" {
  var setup = three_machines(retries: 0)
  stray = add(edit setup, service(:normal, tower))
  var daemon = Daemon(setup, :battery, found_at(setup, [nas]))
  daemon.crash(stray)
  expect daemon.run_to(1000) == [(0, start(stray, tower))]
}

test "a displaced service doesn't wait for a machine that's booting" {
  var setup = three_machines(retries: 0)
  roamer = add(edit setup, service(:essential, tower, can_move_to: [mini, nas]))
  var daemon = Daemon(setup, :mains, found_at(setup, [tower], off: [mini]))
  daemon.hanging = [:power_on(mini)]
  expect daemon.run_to(130) == [(120, :power_on(mini))]
  daemon.crash(roamer)
  expect daemon.run_to(1000)[..1] == [(135, start(roamer, nas))]
}

test "after gathering, a service goes to the machine that adds the least watts, or the first of those" {
  // Mini adds nothing if it's in use. Otherwise it's only still on until its service has stopped.
  (importance, can_move_to, expected) = each(
    (Importance.essential, [nas, mini], nas),
    (Importance.essential, [mini, nas], mini),
    (Importance.normal, [mini, nas], nas),
  )

  var setup = three_machines(retries: 0)
  roamer = add(edit setup, service(:essential, tower, can_move_to: can_move_to))
  _tied_to_nas = add(edit setup, service(:essential, nas))
  tied_to_mini = add(edit setup, service(importance, mini))
  _tied_to_tower = add(edit setup, service(:essential, tower))

  var daemon = Daemon(setup, :battery)
  daemon.hanging = [stop(tied_to_mini, mini)]
  _ = daemon.run_to(1025)
  expect daemon.planner.plan()?.gather_at == 1025
  daemon.crash(roamer)
  expect daemon.run_to(1030) == [(1030, start(roamer, expected))]
}

test "after gathering, a machine stays on for a service that's barred from it and has no other" {
  var setup = pair()
  setup.policy.retries = 0
  var daemon = Daemon(setup, :battery)
  _ = daemon.run_to(1100)
  daemon.crash(database)
  expect daemon.run_to(1900)
    == [(1105, stop(app, nas)), (1705, start(database, nas)), (1710, start(app, nas))]
}

test "gathering keeps no machine on for a service whose storage can only run on a dead one" {
  var setup = three_machines(retries: 0)
  storage = add(edit setup, service(:essential, tower))
  user = add(edit setup, service(:essential, nas, needs: [storage]))
  _bystander = add(edit setup, service(:essential, mini))
  var daemon = quiet_until(200, setup, :battery)
  daemon.kill(tower)
  expect daemon.run_to(1900) == [(205, stop(user, nas)), (1010, :power_off(nas))]
}

test "a service that's still up stays where it is if the machine that it was moving to dies" {
  var daemon = Daemon(pair(), :battery)
  expect daemon.run_to(1010) == [(710, stop(games, tower)), (1010, stop(app, tower))]
  daemon.kill(nas)
  expect daemon.run_to(1900) == [(1015, start(app, tower))]
}

test "a service that crashes while its move waits for a hung one is tried where it was" {
  var setup = pair()
  hog = add(edit setup, service(:optional, nas, memory: 4000))
  var daemon = Daemon(setup, :battery)
  daemon.hanging = [stop(hog, nas)]
  _ = daemon.run_to(1100)
  daemon.crash(database)
  expect daemon.run_to(1900).filter(entry => entry.1 is :start(_))
    == [(1125, start(database, tower)), (1130, start(app, tower))]
}

test "gathering moves nothing to where it's barred" {
  // It's barred from mini from 505 until 1105, and is on tower meanwhile.
  var setup = three_machines(retries: 0)
  roamer = add(edit setup, service(:essential, mini, can_move_to: [tower, nas]))
  var daemon = Daemon(setup, :battery)
  _ = daemon.run_to(500)
  daemon.crash(roamer)
  expect daemon.run_to(1900) == [
    (505, start(roamer, tower)),
    (1025, stop(roamer, tower)),
    (1025, :power_off(mini)),
    (1030, start(roamer, nas)),
    (1035, :power_off(tower)),
  ]
}

test "gathering doesn't count on a machine whose service is about to stop for a failure" {
  var setup = three_machines(retries: 0)
  storage = add(edit setup, service(:essential, tower))
  user = add(edit setup, service(:essential, nas, needs: [storage]))
  _roamer = add(edit setup, service(:essential, mini, can_move_to: [nas]))

  var daemon = quiet_until(1005, setup, :battery)
  daemon.kill(tower)
  expect daemon.run_to(1900) == [(1010, stop(user, nas)), (1015, :power_off(nas))]
}

test "a user keeps its machine while its storage waits out a bar" {
  var setup = three_machines(retries: 0)
  storage = add(edit setup, service(:essential, nas))
  user = add(edit setup, service(:essential, mini, needs: [storage], can_move_to: [nas]))
  _bystander = add(edit setup, service(:essential, mini))

  census = found_at(setup, [nas, nas, mini])
  var daemon = Daemon(setup, :battery, census)
  _ = daemon.run_to(1100)
  daemon.crash(storage)
  expect daemon.run_to(1900)
    == [(1105, stop(user, nas)), (1705, start(storage, nas)), (1710, start(user, nas))]
}

test "a displaced service doesn't wait for room that a held-up move would free" {
  spare = 3
  var setup = three_machines(retries: 0)
  displaced = add(edit setup, service(:essential, tower, can_move_to: [mini, spare]))
  _mover = add(edit setup, service(:essential, nas, can_move_to: [mini], memory: 2000))
  local = add(edit setup, service(:optional, nas, memory: 2000))
  guest = add(edit setup, service(:optional, tower, memory: 2000))

  setup.machines.push(machine(20, 2000))
  setup.policy.shed_ahead = 2000
  var daemon = Daemon(setup, :battery, found_at(setup, [tower, mini, nas, nas]))

  // The guest hangs on nas as it's shed, so the mover can't go home when the power is steady.
  daemon.hanging = [stop(guest, nas)]
  _ = daemon.run_to(30)
  daemon.supply = :mains
  expect daemon.run_to(200) == [(155, start(local, nas))]

  daemon.supply = :battery
  daemon.crash(displaced)
  expect daemon.run_to(205) == [(205, start(displaced, spare))]
}
