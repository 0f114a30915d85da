// Examples of services that the daemon holds off on purpose.

import ../planning/cluster { Importance }
import ../planning/ledger { Census }
import ../planning/samples { add, app, chain_of_four, database, found_at, games, games_on_nas, nas }
import ../planning/samples { pair, service, start, stop, tower, two_machines }
import ./support/daemon { Daemon, Supply, quiet_until }

fn Daemon.holds(self) -> List<Int> {
  [-1, database, app, games, 3].filter(at => @planner.is_service_held(at))
}

test "a held service stops, and starts again after one release, however often it was held" {
  var daemon = quiet_until(200, pair(), :mains)
  daemon.hold(games)
  expect daemon.run_to(250) == [(205, stop(games, tower))]
  expect daemon.holds() == [games]
  expect daemon.run_to(300) == []
  daemon.hold(games)
  expect daemon.run_to(400) == []
  daemon.release(games)
  expect daemon.run_to(450) == [(405, start(games, tower))]
  expect daemon.holds() == []
  expect daemon.run_to(2000) == []
}

test "a hold before the first reading keeps a restart from starting what the census found stopped" {
  census = Census { machines_on: [true, true], services_running_on: [tower, tower, none] }
  var daemon = Daemon(pair(), :mains, census)
  is_held = each(true, false)
  if is_held { daemon.hold(games) }
  expect daemon.run_to(2000) == if is_held { [] } else { [(120, start(games, tower))] }
}

test "an unknown service, a needless release and a hold between two readings change nothing" {
  var daemon = Daemon(pair(), :mains)
  for unknown in [3, -1] {
    expect not daemon.planner.hold_service(unknown)
    expect daemon.holds() == []
    expect not daemon.planner.release_service(unknown)
  }

  expect daemon.run_to(100) == []
  daemon.release(app)
  expect daemon.run_to(200) == []
  daemon.hold(games)
  expect daemon.holds() == [games]
  daemon.release(games)
  expect daemon.run_to(2000) == []
}

test "a hold stops an essential service at once, even during the ride-through" {
  var daemon = Daemon(pair(), each(Supply.all))
  daemon.hold(app)
  expect daemon.run_to(700) == [(0, stop(app, tower))]
}

test "on battery, a released service waits for a restart, however short its hold was" {
  var daemon = quiet_until(200, pair(), :battery)
  daemon.hold(app)
  expect daemon.run_to(each(205, 300)) == [(205, stop(app, tower))]
  daemon.release(app)
  expect daemon.run_to(500) == []
  daemon.supply = :mains
  expect daemon.run_to(2000) == [(625, start(app, tower))]
}

test "a held service isn't tried again after a crash, and on battery it then waits for a restart" {
  var daemon = quiet_until(200, pair(), each(Supply.all))
  expect daemon.planner.report_service_down(games, 0)
  expect daemon.run_to(210) == []
  daemon.hold(games)
  expect daemon.run_to(300) == []
  daemon.release(games)
  expect daemon.run_to(1000)
    == if daemon.supply == :mains { [(305, start(games, tower))] } else { [] }
}

test "a hold ends no wait and no bar" {
  (retries, start_at) = each((u32(1), 225), (u32(0), 805))
  var setup = pair()
  setup.policy.retries = retries
  var daemon = quiet_until(200, setup, :mains)
  daemon.hold(games)
  daemon.crash(games)
  expect daemon.run_to(210) == []
  daemon.release(games)
  expect daemon.run_to(2000) == [(start_at, start(games, tower))]
}

test "a hold is no failure, even if its stop is confirmed by a report" {
  var setup = pair()
  setup.policy.retries = 0
  var daemon = quiet_until(200, setup, :mains)
  daemon.hold(games)
  daemon.hanging = [stop(games, tower)]
  expect daemon.run_to(205) == [(205, stop(games, tower))]
  daemon.release(games)
  expect daemon.run_to(300) == []
  daemon.crash(games)
  expect daemon.run_to(2000) == [(305, start(games, tower))]
}

test "held storage stops after its user, which stays stopped with it but isn't held" {
  var daemon = quiet_until(200, pair(), :mains)
  daemon.hold(database)
  expect daemon.run_to(300) == [(205, stop(app, tower)), (210, stop(database, tower))]
  expect daemon.holds() == [database]
  daemon.release(app)
  expect daemon.run_to(400) == []
  daemon.release(database)
  expect daemon.run_to(2000) == [(405, start(database, tower)), (410, start(app, tower))]
}

test "held storage waits for a user that hangs, until it has timed out" {
  var daemon = quiet_until(200, pair(), each(Supply.all))
  daemon.hold(database)
  daemon.hanging = [stop(app, tower)]
  expect daemon.run_to(700) == [(205, stop(app, tower)), (220, stop(database, tower))]
}

test "storage that's released before it was told to stop runs on" {
  var daemon = quiet_until(200, pair(), each(Supply.all))
  daemon.hold(database)
  expect daemon.run_to(205) == [(205, stop(app, tower))]
  daemon.release(database)
  expect daemon.run_to(700) == if daemon.supply == :mains { [(210, start(app, tower))] } else { [] }
}

test "a release doesn't call off a stop that has come due" {
  var setup = pair()
  user = add(edit setup, service(:optional, tower, needs: [games]))
  var daemon = quiet_until(705, setup, :battery)
  daemon.hold(games)
  expect daemon.run_to(710) == [(710, stop(user, tower))]
  daemon.release(games)
  daemon.supply = :mains
  expect daemon.run_to(800) == [(715, stop(games, tower))]
}

test "the user of released storage waits for a restart too, if a flicker cuts that short" {
  var daemon = quiet_until(200, pair(), :mains)
  daemon.hold(database)
  _ = daemon.run_to(300)
  daemon.release(database)
  expect daemon.run_to(305) == [(305, start(database, tower))]
  daemon.supply = :battery
  expect daemon.run_to(700) == []
}

test "a user that the census found running without its held storage is stopped" {
  census = Census { machines_on: [true, true], services_running_on: [none, tower, tower] }
  var daemon = Daemon(pair(), :mains, census)
  daemon.hold(database)
  expect daemon.run_to(2000) == [(0, stop(app, tower))]
}

test "a hold's stop only waits for direct users, even after a failure" {
  (bottom, lower, upper, top) = (0, 1, 2, 3)
  var daemon = quiet_until(200, chain_of_four(), :mains)
  daemon.hold(lower)
  for at in [bottom, upper] { daemon.crash(at) }
  daemon.hanging = [stop(top, tower)]
  expect daemon.run_to(2000)
    == [(205, stop(lower, tower)), (205, stop(top, tower)), (225, start(bottom, tower))]
}

test "a hold changes neither the plan nor the charge for a restart" {
  var setup = pair()
  setup.services[database].importance = :optional
  var held = quiet_until(200, setup, :battery)
  held.hold(each(database, app, games))
  var plain = Daemon(setup, :battery)
  _ = (held.run_to(300), plain.run_to(300))
  expect held.planner.plan() == plain.planner.plan()
  expect held.planner.restart_charge() == plain.planner.restart_charge()
}

// Tower is dead from 200, and games leaves no room on nas for the database.
fn crowded_out(importance: Importance, supply: Supply) -> Daemon {
  var setup = games_on_nas(importance)
  setup.policy.retry_wait = 10_000
  var daemon = quiet_until(200, setup, supply)
  daemon.kill(tower)
  expect daemon.run_to(300) == []
  daemon
}

test "a held service's room goes to those that had no place" {
  var daemon = crowded_out(each(Importance.all), each(Supply.all))
  daemon.hold(games)
  expect daemon.run_to(1900)
    == [(305, stop(games, nas)), (310, start(database, nas)), (315, start(app, nas))]
}

test "a held service that hangs keeps its room until its stop is confirmed" {
  var daemon = crowded_out(:optional, each(Supply.all))
  daemon.hanging = [stop(games, nas)]
  daemon.hold(games)
  expect daemon.run_to(400) == [(305, stop(games, nas))]
  daemon.finish(stop(games, nas))
  expect daemon.run_to(1900) == [(405, start(database, nas)), (410, start(app, nas))]
}

test "a released service whose room was taken waits until the guests have gone home" {
  var daemon = crowded_out(each(Importance.all), :mains)
  daemon.hold(games)
  _ = daemon.run_to(400)
  daemon.release(games)
  expect daemon.run_to(10_205) == [(10_205, :power_on(tower))]
  _ = daemon.run_to(10_300)
  expect daemon.planner.services().map(state => state.active_on()) == [tower, tower, nas]
}

test "a service goes home to room that a held one would have needed too" {
  // The guest hangs on nas as it's held, and leaves room for only one of the others.
  var setup = two_machines()
  held = add(edit setup, service(:normal, nas, memory: 2000))
  mover = add(edit setup, service(:normal, nas, can_move_to: [tower], memory: 2000))
  guest = add(edit setup, service(:normal, tower, can_move_to: [nas], memory: 2000))

  census = found_at(setup, [none, tower, nas])
  var daemon = Daemon(setup, :mains, census)
  daemon.hanging = [stop(guest, nas)]
  for at in [held, guest] { daemon.hold(at) }
  expect daemon.run_to(2000)
    == [(0, stop(guest, nas)), (120, stop(mover, tower)), (125, start(mover, nas))]
}
