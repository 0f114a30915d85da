// Who gets the room at a restart or a release, when a machine is dead or a service is barred.

import random
import ../../planning/cluster { Setup }
import ../../planning/ledger { Census }
import ../../planning/samples { add, app, bare_closet, database, found_at, games, games_on_nas }
import ../../planning/samples { machine, mini, nas, service, start, stop, three_machines, tower }
import ../../planning/samples { two_machines }
import ../support/by_hand { begun, hang, mains, settle }
import ../support/daemon { Daemon, quiet_until }
import ../support/facts { fits, has_place, is_essential }
import ../support/shapes { Found, Position, Shape }
import ../support/spells { Spell, live_through, recover }
import ../support/tight { draw_setup, only_lacks_room, service_count }

// The database is barred from tower from 230.
fn Daemon.bar_database(edit self) {
  _ = @run_to(200)
  @crash(database)
  @failing = [start(database, tower)]
  expect @run_to(225) == [(205, stop(app, tower)), (225, start(database, tower))]
  @failing = []
}

test "at a restart, a barred essential service has first call on free room" {
  var setup = games_on_nas()
  setup.policy.forget_time = 3600
  var daemon = Daemon(setup, :battery)
  daemon.bar_database()
  _ = daemon.run_to(1930)
  expect daemon.planner.machines() == [:off, :off]
  expect daemon.run_to(2095) == []
  daemon.supply = :mains
  expect daemon.run_to(5000) == [
    (2220, :power_on(tower)),
    (2220, :power_on(nas)),
    (2225, start(database, nas)),
    (2230, start(app, tower)),
    (3830, stop(app, tower)),
    (3835, stop(database, nas)),
    (3840, start(database, tower)),
    (3840, start(games, nas)),
    (3845, start(app, tower)),
  ]
}

test "at a release, a barred essential service has first call on free room" {
  var daemon = quiet_until(100, games_on_nas(), :mains)
  daemon.hold(games)
  daemon.bar_database()
  expect daemon.run_to(300) == [(230, start(database, nas)), (235, start(app, tower))]
  daemon.hold(database)
  expect daemon.run_to(400) == [(305, stop(app, tower)), (310, stop(database, nas))]
  for at in [database, games] { daemon.release(at) }
  expect daemon.run_to(2000) == [
    (405, start(database, nas)),
    (410, start(app, tower)),
    (830, stop(app, tower)),
    (835, stop(database, nas)),
    (840, start(database, tower)),
    (840, start(games, nas)),
    (845, start(app, tower)),
  ]
}

test "nothing that's running is stopped for a barred service" {
  var daemon = Daemon(games_on_nas(), :mains)
  daemon.bar_database()
  expect daemon.run_to(2000) == [(830, start(database, tower)), (835, start(app, tower))]
}

test "room that's kept for another try only goes to a barred service at a restart or a release" {
  var daemon = Daemon(games_on_nas(), :mains)
  daemon.bar_database()
  is_released = each(true, false)
  if is_released { daemon.hold(database) }
  expect daemon.run_to(300) == []
  daemon.crash(games)
  expect daemon.run_to(310) == []
  daemon.release(database)
  expect daemon.run_to(800)
    == if is_released {
      [(315, start(database, nas)), (320, start(app, tower))]
    } else {
      [(325, start(games, nas))]
    }
}

test "a service that's running only gives up going home if an essential one has no other room" {
  // The database is barred from tower by the time of the restart, and games is found there.
  has_mini = each(true, false)
  var setup = games_on_nas()
  setup.machines.push(machine(20, if has_mini { 1000 } else { 0 }))
  setup.services[database].can_move_to = [nas, mini]
  setup.policy.retries = 0
  census = Census { machines_on: [true, false, false], services_running_on: [tower, none, tower] }
  var daemon = Daemon(setup, :mains, census)
  daemon.crash(database)
  expect daemon.run_to(120) == [(120, :power_on(nas)), (120, :power_on(mini))]
  _ = daemon.run_to(500)
  expect daemon.planner.services().map(state => state.active_on())
    == if has_mini { [mini, tower, nas] } else { [nas, tower, tower] }
}

test "while a guest has yet to leave, a restart keeps what room there is for an essential service" {
  (extra, user, storage, guest) = (0, 1, 2, 3)
  services = [
    service(:optional, nas, memory: 2000),
    service(:essential, nas, needs: [storage], memory: 2000),
    service(:essential, tower),
    service(:optional, tower),
  ]

  census = Census { machines_on: [true, true], services_running_on: [none, none, none, nas] }
  var daemon = Daemon(Setup { ..two_machines(), services }, :mains, census)
  daemon.hanging = [stop(guest, nas)]
  expect daemon.run_to(1000)
    == [(120, stop(guest, nas)), (120, start(storage, tower)), (125, start(user, nas))]

  daemon.finish(stop(guest, nas))
  expect daemon.run_to(2000) == [(1005, start(extra, nas)), (1005, start(guest, tower))]
}

test "a restart keeps no room for an essential service that has to wait for the guest anyway" {
  (extra, user, storage) = (0, 1, 2)
  services = [
    service(:optional, nas, memory: 2000),
    service(:essential, nas, needs: [storage], memory: 2000),
    service(:essential, tower),
  ]

  census = Census { machines_on: [true, true], services_running_on: [none, none, nas] }
  var daemon = Daemon(Setup { ..two_machines(), services }, :mains, census)
  expect daemon.run_to(1000) == [
    (120, stop(storage, nas)),
    (120, start(extra, nas)),
    (125, start(storage, tower)),
    (130, start(user, nas)),
  ]
}

test "on a machine that has come back, a barred essential service has first call on free room" {
  var daemon = Daemon(games_on_nas(), :mains)
  daemon.bar_database()
  expect daemon.run_to(300) == []
  daemon.kill(nas)
  expect daemon.run_to(2000) == [
    (325, :power_on(nas)),
    (330, start(database, nas)),
    (335, start(app, tower)),
    (830, stop(app, tower)),
    (835, stop(database, nas)),
    (840, start(database, tower)),
    (840, start(games, nas)),
    (845, start(app, tower)),
  ]
}

test "only essential services leave a dead machine, and only for room that those at home don't need" {
  var setup = bare_closet()
  _ordinary = add(edit setup, service(:normal, tower, can_move_to: [mini]))
  roamer = add(edit setup, service(:essential, tower, can_move_to: [nas, mini]))
  local = add(edit setup, service(:essential, nas, memory: 4000))

  var planner = begun(setup, found_at(setup, [none, none, none], off: [tower]))
  expect hang(edit planner, mains(120, 3600)) == [:power_on(tower)]
  expect settle(edit planner, mains(181, 3600)) == [start(roamer, mini), start(local, nas)]
}

test "no room is kept for a service whose storage is on a dead machine" {
  var setup = bare_closet()
  storage = add(edit setup, service(:essential, tower))
  _user =
    add(edit setup, service(:essential, tower, needs: [storage], can_move_to: [nas], memory: 4000))
  roamer = add(edit setup, service(:essential, tower, can_move_to: [nas]))
  local = add(edit setup, service(:normal, nas))

  var planner = begun(setup, found_at(setup, [none, none, none, none], off: [tower]))
  expect hang(edit planner, mains(120, 3600)) == [:power_on(tower)]
  expect settle(edit planner, mains(181, 3600)) == [start(roamer, nas), start(local, nas)]
}

test "room that a service can't use goes to an essential one before a normal one" {
  var setup = bare_closet()
  storage = add(edit setup, service(:essential, tower))
  roamer = add(edit setup, service(:essential, tower, can_move_to: [nas], memory: 4000))
  _user = add(edit setup, service(:essential, nas, needs: [storage]))
  _ordinary = add(edit setup, service(:normal, nas))

  var planner = begun(setup, found_at(setup, [none, none, none, none], off: [tower]))
  expect hang(edit planner, mains(120, 3600)) == [:power_on(tower)]
  expect settle(edit planner, mains(181, 3600)) == [start(roamer, nas)]
}

test "two services change places to go home, though a third is barred" {
  var setup = three_machines(retries: 0)
  from_nas = add(edit setup, service(:essential, nas, can_move_to: [mini], memory: 2000))
  from_mini = add(edit setup, service(:essential, mini, can_move_to: [nas], memory: 2000))
  bystander = add(edit setup, service(:optional, tower))

  census = found_at(setup, [mini, nas, tower])
  setup.machines[nas].memory = 2000
  var daemon = Daemon(setup, :mains, census)
  daemon.crash(bystander)
  expect daemon.run_to(500) == [
    (120, stop(from_nas, mini)),
    (120, stop(from_mini, nas)),
    (125, start(from_nas, nas)),
    (125, start(from_mini, mini)),
  ]
}

test "at a restart or a release, only essential services keep a barred one from running" (
  seed: Int,
) {
  var rng = random.new(seed)
  for _ in 0..10 {
    var setup = draw_setup(edit rng, 2 + rng.below(2))
    (setup.policy.retries, setup.policy.forget_time) = (0, 10_000)

    // Everything stops, for a hold or for an empty battery.
    var daemon = Daemon(setup, :battery)
    barred = rng.below(service_count)
    daemon.crash(barred)
    is_release = rng.below(2) == 0
    if is_release {
      for at in 0..service_count { daemon.hold(at) }
    } else {
      daemon.charge = 0
    }

    _ = daemon.run_to(40)
    (daemon.supply, daemon.charge) = (:mains, 90_000)
    _ = daemon.run_to(70)
    if is_release {
      for at in 0..service_count { daemon.release(at) }
    }

    _ = daemon.run_to(120)
    for at in 0..service_count {
      if not only_lacks_room(daemon, setup, at) { continue }
      for host in 0..setup.machines.size {
        expect not has_place(
          daemon,
          setup,
          at,
          host,
          other => daemon.place_of(other) == host and is_essential(setup, other),
        )
      }
    }
  }
}

test "at a restart, only a hung guest and essential services keep an essential one from its home" (
  seed: Int,
) {
  var rng = random.new(seed)
  for _ in 0..10 {
    setup = draw_setup(edit rng, 2)
    guest = rng.below(service_count)
    var places: List<Int?> = List.filled(service_count, none)
    places[guest] = 1 - setup.services[guest].home
    var daemon = Daemon(setup, :mains, found_at(setup, places))
    daemon.hanging = [stop(guest, 0), stop(guest, 1)]
    _ = daemon.run_to(80)
    for at, one in setup.services {
      expect not only_lacks_room(daemon, setup, at)
        or not has_place(
          daemon,
          setup,
          at,
          one.home,
          other => daemon.place_of(other) == one.home
            and (other == guest or is_essential(setup, other)),
        )
    }
  }
}

test "whatever is dead or hung, a recovery settles, and leaves nothing stopped that could run" (
  shape: Shape,
  drawn: Found,
  dead: Position,
  spells: [Spell?; 2],
) {
  var found = drawn
  found.is_off[dead] = true

  // There's little spare memory, so that services compete for it.
  var machines = shape.machines
  for edit machine in machines { machine.spare = machine.spare % 4 }
  var world = Shape { ..shape, machines, found }.world()
  world.dead_machines = [dead]
  live_through(edit world, spells.filter_map(spell => spell))
  recover(edit world)
  last_order = world.last_order
  recover(edit world)
  expect world.last_order == last_order

  is_short_handed = [0, 1, 2].any(machine => not world.is_on(machine))
  for at, service in world.setup.services {
    if world.processes.any(process => process.0 == at) { continue }
    if not service.needs.all(need => world.is_running(need)) { continue }
    for machine in 0..3 {
      may_roam =
        is_short_handed and is_essential(world.setup, at) and service.can_move_to.has(machine)
      if world.is_on(machine) and (machine == service.home or may_roam) {
        expect not fits(world.setup, at, machine, other => world.takes_room(other, machine))
      }
    }
  }
}
