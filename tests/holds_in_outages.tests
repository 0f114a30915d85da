// How holds bear on gathering, and on the machines that stay on.

import ../planning/cluster { Policy }
import ../planning/ledger { Action }
import ../planning/samples { add, all_at_home, app, database, games, nas, pair, service, start }
import ../planning/samples { stop, tower, two_machines }
import ./support/daemon { Daemon, quiet_until }
import ./support/facts { is_essential }
import ./support/shapes { Position, Shape }
import ./support/spells { Whim, indulge, stay_on }
import ./support/world { World }

test "gathering leaves a held service out, and its storage is still essential" {
  var setup = pair()
  setup.services[database].importance = each(:essential, :optional)
  var daemon = quiet_until(10, setup, :battery)
  daemon.hold(app)
  expect daemon.run_to(2025) == [
    (15, stop(app, tower)),
    (710, stop(games, tower)),
    (1010, stop(database, tower)),
    (1015, start(database, nas)),
    (1020, :power_off(tower)),
    (1925, stop(database, nas)),
    (1930, :power_off(nas)),
  ]
}

test "an emptied machine doesn't wait for a service that's held in mid-move" {
  var daemon = Daemon(pair(), :battery)
  expect daemon.run_to(1020) == [
    (710, stop(games, tower)),
    (1010, stop(app, tower)),
    (1015, stop(database, tower)),
    (1020, start(database, nas)),
  ]

  daemon.hold(app)
  expect daemon.run_to(1900) == [(1025, :power_off(tower))]
}

test "a service that's released on battery starts with the restart" {
  var daemon = Daemon(pair(), :battery)
  _ = daemon.run_to(100)
  daemon.hold(games)
  expect daemon.run_to(300) == [(105, stop(games, tower))]
  daemon.release(games)
  expect daemon.run_to(1195) == [
    (1010, stop(app, tower)),
    (1015, stop(database, tower)),
    (1020, start(database, nas)),
    (1025, start(app, nas)),
    (1030, :power_off(tower)),
  ]

  daemon.supply = :mains
  expect daemon.run_to(2000) == [
    (1320, :power_on(tower)),
    (1325, stop(app, nas)),
    (1325, start(games, tower)),
    (1330, stop(database, nas)),
    (1335, start(database, tower)),
    (1340, start(app, tower)),
  ]
}

test "a held service that can't move keeps no machine on, even if it's still up at the gathering" {
  var setup = pair()
  setup.services[games].importance = :essential
  var daemon = Daemon(setup, :battery)
  _ = daemon.run_to(1005)
  daemon.hold(games)
  expect daemon.run_to(1900) == [
    (1010, stop(app, tower)),
    (1010, stop(games, tower)),
    (1015, stop(database, tower)),
    (1020, start(database, nas)),
    (1025, start(app, nas)),
    (1030, :power_off(tower)),
  ]
}

test "no machine stays on for held storage or its user, whenever in the gathering it's held" {
  (time, expected) = each<(Int, List<(Int, Action)>)>(
    (
      1005,
      [
        (1010, stop(app, tower)),
        (1010, :power_off(nas)),
        (1015, stop(database, tower)),
        (1020, :power_off(tower)),
      ],
    ),
    (1010, [(1015, stop(database, tower)), (1015, :power_off(nas)), (1020, :power_off(tower))]),
    (1015, [(1020, :power_off(tower)), (1020, :power_off(nas))]),
    (1020, [(1025, stop(database, nas)), (1025, :power_off(tower)), (1030, :power_off(nas))]),
    (1100, [(1105, stop(app, nas)), (1110, stop(database, nas)), (1115, :power_off(nas))]),
  )

  var daemon = Daemon(pair(), :battery)
  _ = daemon.run_to(time)
  daemon.hold(database)
  expect daemon.run_to(2025) == expected
}

test "an emptied machine waits for movers that aren't held, but not again for one that's released" {
  var daemon = Daemon(pair(), :battery)
  _ = daemon.run_to(1015)
  daemon.hold(app)
  daemon.hanging = [start(database, nas)]
  expect daemon.run_to(1030) == [(1020, start(database, nas))]
  daemon.release(app)
  expect daemon.run_to(1050) == []
  daemon.finish(start(database, nas))
  expect daemon.run_to(1900) == [(1055, :power_off(tower))]
}

test "a machine that stayed on for a barred service is powered off once that's held" {
  var setup = pair()
  setup.policy.retries = 0
  var daemon = Daemon(setup, :battery)
  _ = daemon.run_to(1100)
  daemon.crash(database)
  expect daemon.run_to(1200) == [(1105, stop(app, nas))]
  daemon.hold(database)
  expect daemon.run_to(2025) == [(1205, :power_off(nas))]
}

test "a hold between two readings doesn't upset a move" {
  var daemon = Daemon(pair(), :battery)
  _ = daemon.run_to(1015)
  daemon.hold(each(database, app))
  for at in [database, app] { daemon.release(at) }
  expect daemon.run_to(1900)
    == [(1020, start(database, nas)), (1025, start(app, nas)), (1030, :power_off(tower))]
}

test "a hold makes a move an early stop, and no machine stays on for a user that stops with it" {
  // The storage is moving to nas, and its users are there already.
  var setup = two_machines()
  storage = add(edit setup, service(:essential, tower, can_move_to: [nas]))
  user = add(edit setup, service(:essential, nas, needs: [storage]))
  top_user = add(edit setup, service(:essential, nas, needs: [user]))

  var daemon = Daemon(setup, :battery)
  daemon.hanging = [stop(top_user, nas)]
  expect daemon.run_to(995) == [(995, stop(top_user, nas))]
  daemon.hold(storage)
  expect daemon.run_to(1000) == []
  daemon.release(storage)
  expect daemon.run_to(2025) == [
    (1010, stop(user, nas)),
    (1015, stop(storage, tower)),
    (1015, :power_off(nas)),
    (1020, :power_off(tower)),
  ]
}

test "whatever is held or released around a gathering, no machine stays on for nothing" (
  shape: Shape,
  whims: [(Position, Whim, Bool); 8],
) {
  var setup = shape.setup()
  setup.policy = Policy { ..setup.policy, gather_ahead: 100_000, fallback_time: 100_000 }
  var world = World(setup, all_at_home(setup)), was_held_off = [false; 6]
  for (polls, whim, is_slow) in whims {
    indulge(edit world, whim)
    world.pace = if is_slow { :on_the_limit } else { :quick }
    stay_on(edit world, :gathering, polls)
    for at in 0..6 {
      if polls > 0 and world.is_held_off(at) { was_held_off[at] = true }
    }
  }

  world.pace = :quick
  stay_on(edit world, :gathering, 100)
  for at in 0..6 {
    if not was_held_off[at] and not world.is_held_off(at) {
      expect world.is_running(at) == is_essential(world.setup, at)
    }
  }

  for machine, has_power in world.has_power {
    is_used = world.processes.any(process => process.1 == machine)
    expect has_power == (is_used or setup.daemon_machine == machine)
  }
}
