// Who gets the room of a held service, and what happens when it's released.

import ../../planning/cluster { Importance }
import ../../planning/samples { add, app, database, found_at, games, games_on_nas, nas, service }
import ../../planning/samples { start, stop, tower, two_machines }
import ../support/daemon { Daemon, Supply, quiet_until }

// Tower is dead from 200, and games leaves no room on nas for the database.
fn crowded_out(importance: Importance, supply: Supply) -> Daemon {
  var setup = games_on_nas(importance)
  setup.policy.retry_wait = 10_000
  var daemon = quiet_until(200, setup, supply)
  daemon.kill(tower)
  expect daemon.run_to(300) == []
  daemon
}

test "a held service's room goes to those that had no place" {
  var daemon = crowded_out(each(Importance.all), each(Supply.all))
  daemon.hold(games)
  expect daemon.run_to(1900)
    == [(305, stop(games, nas)), (310, start(database, nas)), (315, start(app, nas))]
}

test "a held service that hangs keeps its room until its stop is confirmed" {
  var daemon = crowded_out(:optional, each(Supply.all))
  daemon.hanging = [stop(games, nas)]
  daemon.hold(games)
  expect daemon.run_to(400) == [(305, stop(games, nas))]
  daemon.finish(stop(games, nas))
  expect daemon.run_to(1900) == [(405, start(database, nas)), (410, start(app, nas))]
}

test "a released service whose room was taken waits until the guests have gone home" {
  var daemon = crowded_out(each(Importance.all), :mains)
  daemon.hold(games)
  _ = daemon.run_to(400)
  daemon.release(games)
  expect daemon.run_to(10_205) == [(10_205, :power_on(tower))]
  _ = daemon.run_to(10_300)
  expect daemon.planner.services().map(state => state.active_on()) == [tower, tower, nas]
}

test "a service goes home to room that a held one would have needed too" {
  // The guest hangs on nas as it's held, and leaves room for only one of the others.
  var setup = two_machines()
  held = add(edit setup, service(:normal, nas, memory: 2000))
  mover = add(edit setup, service(:normal, nas, can_move_to: [tower], memory: 2000))
  guest = add(edit setup, service(:normal, tower, can_move_to: [nas], memory: 2000))

  census = found_at(setup, [none, tower, nas])
  var daemon = Daemon(setup, :mains, census)
  daemon.hanging = [stop(guest, nas)]
  for at in [held, guest] { daemon.hold(at) }
  expect daemon.run_to(2000)
    == [(0, stop(guest, nas)), (120, stop(mover, tower)), (125, start(mover, nas))]
}
