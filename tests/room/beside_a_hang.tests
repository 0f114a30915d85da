// Who gets the room on a machine where a service has hung, so that there isn't enough for all.

import random
import ../../outage { Planner }
import ../../planning/cluster { Importance, Setup }
import ../../planning/ledger { Census }
import ../../planning/samples { add, app, bare_closet, closet, database, dns, found_at, machine }
import ../../planning/samples { mini, nas, pair, service, start, stop, three_machines, tower }
import ../../planning/samples { two_machines }
import ../support/by_hand { about_to_gather, battery, begun, hang, mains, obey, settle }
import ../support/daemon { Daemon }
import ../support/tight { draw_setup, service_count }

// The tests take the roamer and the user in either order.
fn crowded_nas(roamer: Int, user: Int) -> Setup {
  var services = List.filled(3, service(:essential, tower, can_move_to: [nas]))
  services[roamer] = service(:essential, nas, can_move_to: [tower], memory: 2000)
  services[user] = service(:essential, nas, needs: [database], memory: 2000)
  Setup { ..pair(), services }
}

test "a service is tried again at home, ahead of one that waits for a hung stop" {
  (roamer, user) = each((1, 2), (2, 1))
  var census = Census { machines_on: [true, true], services_running_on: [nas, nas, nas] }
  census.services_running_on[roamer] = tower
  var daemon = Daemon(crowded_nas(roamer, user), :mains, census)
  daemon.hanging = [stop(database, nas)]
  stops = [(120, stop(roamer, tower)), (120, stop(user, nas))]
  expect daemon.run_to(200)
    == [stops[roamer - 1], stops[user - 1], (125, stop(database, nas)), (125, start(roamer, nas))]

  daemon.crash(roamer)
  expect daemon.run_to(1000) == [(225, start(roamer, nas))]
  is_confirmed = each(false, true)
  if is_confirmed { daemon.finish(stop(database, nas)) }

  expect daemon.run_to(86_400)
    == if is_confirmed { [(1005, start(database, tower)), (1010, start(user, nas))] } else { [] }
}

test "a service goes home once when its bar ends, though another there waits for a hung stop" {
  (roamer, user) = each((1, 2), (2, 1))
  var setup = crowded_nas(roamer, user)
  setup.policy.retries = 0
  var daemon = Daemon(setup, :mains)
  daemon.hanging = [stop(database, nas)]
  for (time, at) in [(100, roamer), (200, database)] {
    _ = daemon.run_to(time)
    daemon.crash(at)
  }

  _ = daemon.run_to(805)
  expect daemon.run_to(1000) == [(810, stop(database, nas)), (810, start(roamer, nas))]
  daemon.crash(roamer)
  expect daemon.run_to(86_400)
    == [(1005, start(roamer, tower)), (1605, stop(roamer, tower)), (1610, start(roamer, nas))]
}

const hung_guest = 0
const homebound = 1
const retried = 2

// The guest has hung on nas, and the service that's to be retried has just crashed there. The
// homebound one is on tower, and waits for room on nas.
fn behind_hung_guest(guest_memory: u32, homebound_memory: u32, retried_memory: u32) -> Daemon {
  services = [
    service(:optional, tower, memory: guest_memory),
    service(:essential, nas, can_move_to: [tower], memory: homebound_memory),
    service(:essential, nas, memory: retried_memory),
  ]

  setup = Setup { ..two_machines(), services }
  var daemon = Daemon(setup, :battery, found_at(setup, [nas, tower, nas]))
  daemon.hanging = [stop(hung_guest, nas)]
  daemon.hold(hung_guest)
  expect daemon.run_to(20) == [(0, stop(hung_guest, nas))]
  daemon.supply = :mains
  expect daemon.run_to(200) == []
  daemon.crash(retried)
  daemon
}

test "a service isn't stopped for room that one which waits to be tried again will take" {
  var daemon = behind_hung_guest(1000, 2000, 2000)
  expect daemon.run_to(2000) == [(225, start(retried, nas))]
}

test "a move isn't turned back by a service that couldn't use the room" {
  var daemon = behind_hung_guest(3000, 1000, 2000)
  expect daemon.run_to(2000) == [(205, stop(homebound, tower)), (210, start(homebound, nas))]
}

test "a service that's going home takes the room of one that waits to be tried again, if it's essential" {
  importance = each(Importance.essential, Importance.optional)
  var setup = two_machines()
  guest = add(edit setup, service(:optional, tower))
  local = add(edit setup, service(:essential, nas, memory: 2000))
  mover = add(edit setup, service(importance, nas, can_move_to: [tower], memory: 2000))

  census = found_at(setup, [nas, nas, tower])
  var daemon = Daemon(setup, :mains, census)
  daemon.hanging = [stop(guest, nas)]
  expect daemon.run_to(0) == []
  daemon.hold(guest)
  expect daemon.run_to(200) == [(5, stop(guest, nas))]
  daemon.crash(local)
  beside_guest = daemon.run_to(1000)
  daemon.finish(stop(guest, nas))
  if importance == :essential {
    expect beside_guest == [(205, stop(mover, tower)), (210, start(mover, nas))]
    expect daemon.run_to(2000) == [(1005, start(local, nas))]
  } else {
    expect beside_guest == [(225, start(local, nas))]
    expect daemon.run_to(2000) == [(1005, stop(mover, tower)), (1010, start(mover, nas))]
  }
}

test "a service whose machine is dead doesn't wait for room that a hung one holds" {
  var setup = bare_closet()
  guest = add(edit setup, service(:optional, tower, memory: 4000))
  roamer = add(edit setup, service(:essential, tower, can_move_to: [nas, mini]))

  var planner = begun(setup, found_at(setup, [nas, none], off: [tower]))
  _ = obey(edit planner, battery(0, 1000))
  expect hang(edit planner, battery(30, 970)) == [stop(guest, nas)]
  _ = obey(edit planner, mains(40, 3600))
  expect hang(edit planner, mains(160, 3600)) == [:power_on(tower)]
  expect settle(edit planner, mains(221, 3600)) == [start(roamer, mini)]
}

test "a service gives up its new place if what it was waiting for there hangs" {
  var setup = bare_closet()
  guest = add(edit setup, service(:optional, tower, memory: 4000, stop_time: 300))
  roamer = add(edit setup, service(:essential, tower, can_move_to: [nas, mini]))

  var planner = begun(setup, found_at(setup, [nas, none], off: [tower]))
  _ = obey(edit planner, battery(0, 1300))
  expect hang(edit planner, battery(30, 1270)) == [stop(guest, nas)]
  _ = obey(edit planner, mains(40, 3600))
  expect hang(edit planner, mains(160, 3600)) == [:power_on(tower)]
  expect obey(edit planner, mains(330, 3600)) == []
  expect obey(edit planner, mains(331, 3600)) == [start(roamer, mini)]
}

const stray = 0
const from_tower = 1
const from_nas = 2

// The stray belongs on mini, but has hung on tower, and fills it. The other two are named for their
// homes, and are found at the given places.
fn with_hung_stray(from_tower_on: Int?, from_nas_on: Int?) -> Planner {
  machines = [machine(60, 1000), machine(60, 1000), machine(60, 2000)]
  services = [service(:optional, mini), service(:essential, tower), service(:essential, nas)]
  setup = Setup { ..bare_closet(), machines, services }
  var planner = begun(setup, found_at(setup, [tower, from_tower_on, from_nas_on]))
  _ = obey(edit planner, battery(0, 1000))
  expect hang(edit planner, battery(30, 970)) == [stop(stray, tower)]
  expect obey(edit planner, mains(40, 3600)) == []
  planner
}

test "a service doesn't set off for home while a hung one holds its room" {
  var planner = with_hung_stray(mini, nas)
  expect settle(edit planner, mains(160, 3600)) == []
  expect planner.confirm(1)
  expect settle(edit planner, mains(170, 3600))
    == [stop(from_tower, mini), start(stray, mini), start(from_tower, tower)]
}

test "a hung service doesn't hold up a move that has no use for its room" {
  var planner = with_hung_stray(none, mini)
  expect settle(edit planner, mains(160, 3600)) == [stop(from_nas, mini), start(from_nas, nas)]
}

test "essential services stay where they are while a hung one holds the room they need" {
  var planner = about_to_gather(closet())
  [games_stop, photos_stop] = planner.step(battery(30, 700)) else panic("two are shed")
  expect planner.confirm(games_stop.id)
  expect settle(edit planner, battery(100, 630)) == []
  expect planner.confirm(photos_stop.id)
  expect obey(edit planner, battery(110, 620)) == [stop(app, tower), stop(dns, mini)]
}

test "a service that crashes while its move waits for a hung one is tried where it was" {
  var setup = pair()
  hog = add(edit setup, service(:optional, nas, memory: 4000))
  var daemon = Daemon(setup, :battery)
  daemon.hanging = [stop(hog, nas)]
  _ = daemon.run_to(1100)
  daemon.crash(database)
  expect daemon.run_to(1900).filter(entry => entry.1 is :start(_))
    == [(1125, start(database, tower)), (1130, start(app, tower))]
}

test "a displaced service doesn't wait for room that a held-up move would free" {
  spare = 3
  var setup = three_machines(retries: 0)
  displaced = add(edit setup, service(:essential, tower, can_move_to: [mini, spare]))
  _mover = add(edit setup, service(:essential, nas, can_move_to: [mini], memory: 2000))
  local = add(edit setup, service(:optional, nas, memory: 2000))
  guest = add(edit setup, service(:optional, tower, memory: 2000))

  setup.machines.push(machine(20, 2000))
  setup.policy.shed_ahead = 2000
  var daemon = Daemon(setup, :battery, found_at(setup, [tower, mini, nas, nas]))

  // The guest hangs on nas as it's shed, so the mover can't go home when the power is steady.
  daemon.hanging = [stop(guest, nas)]
  _ = daemon.run_to(30)
  daemon.supply = :mains
  expect daemon.run_to(200) == [(155, start(local, nas))]

  daemon.supply = :battery
  daemon.crash(displaced)
  expect daemon.run_to(205) == [(205, start(displaced, spare))]
}

test "on steady mains, a move ends where it was going, and the orders end though stops hang" (
  seed: Int,
) {
  var rng = random.new(seed)
  for _ in 0..30 {
    var setup = draw_setup(edit rng, 2)
    setup.policy.retries = u32(rng.below(2))
    var daemon = Daemon(setup, :mains, found_at(setup, setup.services.map(_ => some(rng.below(2)))))
    for at, one in setup.services {
      if rng.below(2) == 0 { daemon.hanging.push(stop(at, 1 - one.home)) }
    }

    _ = daemon.run_to(80)
    crashed = rng.below(service_count)
    if daemon.place_of(crashed) is none { continue }
    daemon.crash(crashed)

    // What's told to stop from now on is going home, unless a need has gone down or is moving.
    log = daemon.run_to(300)
    for index, (time, action) in log {
      :stop(left) = action else continue
      if not setup.services[left.service].needs.is_empty() { continue }

      // A hang only shows once the stop has had its 10 s.
      is_hung_since = log.any(entry => entry.0 + 10 >= time and daemon.hanging.has(entry.1))
      expect is_hung_since or daemon.place_of(left.service) == setup.services[left.service].home
      expect is_hung_since or not log[index + 1..].any(entry => entry.1 == :start(left))
    }

    expect daemon.run_to(350) == []
  }
}
