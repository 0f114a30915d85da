// Services that crash, or fail to start.

import ../planning/ledger { Action, Census }
import ../planning/samples { add, app, chain_of_four, database, games, nas, pair, service, start }
import ../planning/samples { stop, tower }
import ./support/daemon { Daemon, Supply, quiet_until }

test "a crashed service starts again once its user has stopped, and the user follows it" {
  var daemon = quiet_until(200, pair(), each(Supply.all))
  daemon.crash(database)
  expect daemon.run_to(700)
    == [(205, stop(app, tower)), (225, start(database, tower)), (230, start(app, tower))]
}

test "a report that's repeated is refused, before and after the service starts again" {
  var daemon = quiet_until(200, pair(), :mains)
  daemon.crash(database)
  expect daemon.run_to(205) == [(205, stop(app, tower))]
  expect not daemon.planner.report_service_down(database, 0)
  expect daemon.run_to(230) == [(225, start(database, tower)), (230, start(app, tower))]
  expect not daemon.planner.report_service_down(database, 0)
  expect daemon.run_to(2000) == []
}

test "a report of a service that was told to stop just confirms that" {
  var daemon = quiet_until(200, pair(), :mains)
  daemon.crash(database)
  daemon.hanging = [stop(app, tower)]
  expect daemon.run_to(205) == [(205, stop(app, tower))]
  expect not daemon.planner.report_service_down(app, daemon.id_of(stop(app, tower)))
  expect daemon.planner.report_service_down(app, 0)
  expect not daemon.planner.confirm(daemon.id_of(stop(app, tower)))
  expect daemon.run_to(2000) == [(225, start(database, tower)), (230, start(app, tower))]
}

test "a report of something unknown or stopped, or with another id, changes nothing" {
  census = Census { machines_on: [true, true], services_running_on: [tower, tower, none] }
  var daemon = Daemon(pair(), :battery, census)
  (at, id) = each((-1, 0), (3, 0), (games, 0), (database, 1), (database, -1))
  expect not daemon.planner.report_service_down(at, id)
  expect daemon.run_to(1000) == []
}

test "a crashed service waits for a user that hangs, until it has timed out" {
  var setup = pair()
  setup.services[app].stop_time = 60
  var daemon = quiet_until(200, setup, :mains)
  daemon.crash(database)
  daemon.hanging = [stop(app, tower)]
  expect daemon.run_to(2000) == [(205, stop(app, tower)), (270, start(database, tower))]
}

test "users stop first and start last, even if the chain is broken in two places" {
  (bottom, lower, upper, top) = (0, 1, 2, 3)
  var setup = chain_of_four()
  setup.services[top].stop_time = 60
  var daemon = quiet_until(200, setup, :mains)
  daemon.crash(bottom)
  daemon.crash(upper)
  daemon.hanging = [stop(top, tower)]
  expect daemon.run_to(2000) == [
    (205, stop(top, tower)),
    (270, stop(lower, tower)),
    (275, start(bottom, tower)),
    (280, start(lower, tower)),
    (285, start(upper, tower)),
  ]
}

test "a crashed service waits for an indirect user, though the one between them is down too" {
  (_, lower, upper, top) = (0, 1, 2, 3)
  var setup = chain_of_four()
  setup.services[top].stop_time = 60
  var daemon = quiet_until(200, setup, :mains)
  daemon.crash(lower)
  daemon.crash(upper)
  daemon.hanging = [stop(top, tower)]
  expect daemon.run_to(2000)
    == [(205, stop(top, tower)), (270, start(lower, tower)), (275, start(upper, tower))]
}

test "a service that crashes before the first reading is started again on battery" {
  var daemon = Daemon(pair(), :battery)
  daemon.crash(games)
  expect daemon.run_to(700) == [(20, start(games, tower))]
}

test "a service that crashes after it was due to stop isn't started again" {
  var setup = pair()
  user = add(edit setup, service(:optional, tower, needs: [games]))
  var daemon = Daemon(setup, :battery)
  daemon.hanging = [stop(user, tower)]
  expect daemon.run_to(710) == [(710, stop(user, tower))]
  daemon.crash(games)
  expect daemon.run_to(1000) == []
}

test "a service that fails too often is barred until its count is forgotten" {
  var daemon = quiet_until(200, pair(), :mains)
  daemon.crash(games)
  daemon.failing = [start(games, tower)]
  expect daemon.run_to(225) == [(225, start(games, tower))]
  expect not daemon.planner.confirm(daemon.id_of(start(games, tower)))
  expect not daemon.planner.is_service_barred(games, tower)

  daemon.failing = []
  expect daemon.run_to(each(230, 825)) == []
  expect daemon.planner.is_service_barred(games, tower)
  (at, machine) = each((games, nas), (app, tower), (-1, tower), (games, 2))
  expect not daemon.planner.is_service_barred(at, machine)

  expect daemon.run_to(2000) == [(830, start(games, tower))]
  expect not daemon.planner.is_service_barred(games, tower)
}

test "a failure only adds to a count that hasn't been forgotten by the reading that dates it" {
  (crash_at, start_at) = each((795, 1400), (800, 825))
  var daemon = quiet_until(200, pair(), :mains)
  daemon.crash(games)
  _ = daemon.run_to(crash_at)
  daemon.crash(games)
  expect daemon.run_to(2000) == [(start_at, start(games, tower))]
}

test "the wait to retry runs its course even if the count of failures is forgotten sooner" {
  var setup = pair()
  (setup.policy.retries, setup.policy.forget_time) = (0, each(0, 5))
  var daemon = quiet_until(200, setup, :mains)
  daemon.crash(games)
  expect daemon.run_to(2000) == [(225, start(games, tower))]
}

test "a start that only times out is no failure" {
  var daemon = quiet_until(200, pair(), :mains)
  daemon.crash(games)
  daemon.hanging = [start(games, tower)]
  expect daemon.run_to(500) == [(225, start(games, tower))]
  expect not daemon.planner.is_service_barred(games, tower)
}

test "a stop that a report confirms isn't counted as a failure" {
  var setup = pair()
  setup.policy.retries = 0
  var daemon = quiet_until(200, setup, :mains)
  daemon.crash(database)
  daemon.hanging = [stop(app, tower)]
  _ = daemon.run_to(205)
  daemon.crash(app)
  _ = daemon.run_to(210)
  expect not daemon.planner.is_service_barred(app, tower)
}

test "on battery, a service is only tried again if there's time to start it and shut down" {
  var daemon = Daemon(pair(), :battery)
  crash_at = each(1875, 1880)
  _ = daemon.run_to(crash_at)
  daemon.crash(app)
  retry = [(1900, start(app, nas)), (1910, stop(app, nas))]
  end: List<(Int, Action)> = [(1925, stop(database, nas)), (1930, :power_off(nas))]
  expect daemon.run_to(2025) == if crash_at == 1875 { retry[..] + end } else { end }
}
