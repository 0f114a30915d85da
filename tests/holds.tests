// Services that the daemon holds off on purpose.

import ../planning/ledger { Census }
import ../planning/samples { add, app, chain_of_four, database, games, pair, service, start, stop }
import ../planning/samples { tower }
import ./support/daemon { Daemon, Supply, quiet_until }
import ./support/shapes { Position, Shape }
import ./support/spells { BadSpell, Whim, end_failures, indulge, live_through_bad, recover }
import ./support/spells { stay_on }
import ./support/world { Pace, World }

fn Daemon.holds(self) -> List<Int> {
  [-1, database, app, games, 3].filter(at => @planner.is_service_held(at))
}

test "a held service stops, and starts again after one release, however often it was held" {
  var daemon = quiet_until(200, pair(), :mains)
  daemon.hold(games)
  expect daemon.run_to(250) == [(205, stop(games, tower))]
  expect daemon.holds() == [games]
  expect daemon.run_to(300) == []
  daemon.hold(games)
  expect daemon.run_to(400) == []
  daemon.release(games)
  expect daemon.run_to(450) == [(405, start(games, tower))]
  expect daemon.holds() == []
  expect daemon.run_to(2000) == []
}

test "a hold before the first reading keeps a restart from starting what the census found stopped" {
  census = Census { machines_on: [true, true], services_running_on: [tower, tower, none] }
  var daemon = Daemon(pair(), :mains, census)
  is_held = each(true, false)
  if is_held { daemon.hold(games) }
  expect daemon.run_to(2000) == if is_held { [] } else { [(120, start(games, tower))] }
}

test "an unknown service, a needless release and a hold between two readings change nothing" {
  var daemon = Daemon(pair(), :mains)
  for unknown in [3, -1] {
    expect not daemon.planner.hold_service(unknown)
    expect daemon.holds() == []
    expect not daemon.planner.release_service(unknown)
  }

  expect daemon.run_to(100) == []
  daemon.release(app)
  expect daemon.run_to(200) == []
  daemon.hold(games)
  expect daemon.holds() == [games]
  daemon.release(games)
  expect daemon.run_to(2000) == []
}

test "a hold stops an essential service at once, even during the ride-through" {
  var daemon = Daemon(pair(), each(Supply.all))
  daemon.hold(app)
  expect daemon.run_to(700) == [(0, stop(app, tower))]
}

test "on battery, a released service waits for a restart, however short its hold was" {
  var daemon = quiet_until(200, pair(), :battery)
  daemon.hold(app)
  expect daemon.run_to(each(205, 300)) == [(205, stop(app, tower))]
  daemon.release(app)
  expect daemon.run_to(500) == []
  daemon.supply = :mains
  expect daemon.run_to(2000) == [(625, start(app, tower))]
}

test "a held service isn't tried again after a crash, and on battery it then waits for a restart" {
  var daemon = quiet_until(200, pair(), each(Supply.all))
  expect daemon.planner.report_service_down(games, 0)
  expect daemon.run_to(210) == []
  daemon.hold(games)
  expect daemon.run_to(300) == []
  daemon.release(games)
  expect daemon.run_to(1000)
    == if daemon.supply == :mains { [(305, start(games, tower))] } else { [] }
}

test "a hold ends no wait and no bar" {
  (retries, start_at) = each((u32(1), 225), (u32(0), 805))
  var setup = pair()
  setup.policy.retries = retries
  var daemon = quiet_until(200, setup, :mains)
  daemon.hold(games)
  daemon.crash(games)
  expect daemon.run_to(210) == []
  daemon.release(games)
  expect daemon.run_to(2000) == [(start_at, start(games, tower))]
}

test "a hold is no failure, even if its stop is confirmed by a report" {
  var setup = pair()
  setup.policy.retries = 0
  var daemon = quiet_until(200, setup, :mains)
  daemon.hold(games)
  daemon.hanging = [stop(games, tower)]
  expect daemon.run_to(205) == [(205, stop(games, tower))]
  daemon.release(games)
  expect daemon.run_to(300) == []
  daemon.crash(games)
  expect daemon.run_to(2000) == [(305, start(games, tower))]
}

test "held storage stops after its user, which stays stopped with it but isn't held" {
  var daemon = quiet_until(200, pair(), :mains)
  daemon.hold(database)
  expect daemon.run_to(300) == [(205, stop(app, tower)), (210, stop(database, tower))]
  expect daemon.holds() == [database]
  daemon.release(app)
  expect daemon.run_to(400) == []
  daemon.release(database)
  expect daemon.run_to(2000) == [(405, start(database, tower)), (410, start(app, tower))]
}

test "held storage waits for a user that hangs, until it has timed out" {
  var daemon = quiet_until(200, pair(), each(Supply.all))
  daemon.hold(database)
  daemon.hanging = [stop(app, tower)]
  expect daemon.run_to(700) == [(205, stop(app, tower)), (220, stop(database, tower))]
}

test "storage that's released before it was told to stop runs on" {
  var daemon = quiet_until(200, pair(), each(Supply.all))
  daemon.hold(database)
  expect daemon.run_to(205) == [(205, stop(app, tower))]
  daemon.release(database)
  expect daemon.run_to(700) == if daemon.supply == :mains { [(210, start(app, tower))] } else { [] }
}

test "a release doesn't call off a stop that has come due" {
  var setup = pair()
  user = add(edit setup, service(:optional, tower, needs: [games]))
  var daemon = quiet_until(705, setup, :battery)
  daemon.hold(games)
  expect daemon.run_to(710) == [(710, stop(user, tower))]
  daemon.release(games)
  daemon.supply = :mains
  expect daemon.run_to(800) == [(715, stop(games, tower))]
}

test "the user of released storage waits for a restart too, if a flicker cuts that short" {
  var daemon = quiet_until(200, pair(), :mains)
  daemon.hold(database)
  _ = daemon.run_to(300)
  daemon.release(database)
  expect daemon.run_to(305) == [(305, start(database, tower))]
  daemon.supply = :battery
  expect daemon.run_to(700) == []
}

test "a user that the census found running without its held storage is stopped" {
  census = Census { machines_on: [true, true], services_running_on: [none, tower, tower] }
  var daemon = Daemon(pair(), :mains, census)
  daemon.hold(database)
  expect daemon.run_to(2000) == [(0, stop(app, tower))]
}

test "a hold's stop only waits for direct users, even after a failure" {
  (bottom, lower, upper, top) = (0, 1, 2, 3)
  var daemon = quiet_until(200, chain_of_four(), :mains)
  daemon.hold(lower)
  for at in [bottom, upper] { daemon.crash(at) }
  daemon.hanging = [stop(top, tower)]
  expect daemon.run_to(2000)
    == [(205, stop(lower, tower)), (205, stop(top, tower)), (225, start(bottom, tower))]
}

test "a hold changes neither the plan nor the charge for a restart" {
  var setup = pair()
  setup.services[database].importance = :optional
  var held = quiet_until(200, setup, :battery)
  held.hold(each(database, app, games))
  var plain = Daemon(setup, :battery)
  _ = (held.run_to(300), plain.run_to(300))
  expect held.planner.plan() == plain.planner.plan()
  expect held.planner.restart_charge() == plain.planner.restart_charge()
}

fn World.expect_all_home_but_the_held(self) {
  wanted = List.filled_by(6, at => at).filter(at => not @is_held_off(at))
  expect @has_power == [true, true, true]
  expect @processes.sorted() == wanted.map(at => (at, @setup.services[at].home))
  expect wanted.all(at => @is_running(at))
}

test "whatever has happened, all but the held come home, and so do those once they're released" (
  shape: Shape,
  spells: [([Whim; 2], BadSpell); 8],
) {
  var world = shape.world()
  for (whims, spell) in spells {
    for whim in whims { indulge(edit world, whim) }
    live_through_bad(edit world, [spell])
  }

  end_failures(edit world)
  world.expect_all_home_but_the_held()
  indulge(edit world, :release_all)
  recover(edit world)
  expect world.processes.size == 6
  world.expect_all_home_but_the_held()
}

test "a hold stops nothing but the held service and its users" (
  shape: Shape,
  is_on_mains: Bool,
  whims: [(Whim, Position, Pace); 10],
) {
  var world = Shape { ..shape, found: none }.world(), was_held_off = [false; 6]
  for (whim, polls, pace) in whims {
    indulge(edit world, whim)
    world.pace = pace
    stay_on(edit world, if is_on_mains { :mains } else { :battery }, polls)
    for at in 0..6 {
      if polls > 0 and world.is_held_off(at) { was_held_off[at] = true }
      expect was_held_off[at] or world.is_running(at)
    }
  }
}
