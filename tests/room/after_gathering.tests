// Where a displaced service goes after gathering, when each machine that stays on costs watts.

import random
import ../../planning/cluster { Importance, Setup }
import ../../planning/samples { add, app, database, found_at, mini, nas, pair, service, start }
import ../../planning/samples { stop, three_machines, tower }
import ../support/daemon { Daemon, quiet_until }
import ../support/facts { has_place }
import ../support/tight { draw_setup, service_count }

const nas_storage = 0
const displaced = 1
const tower_user = 2

// The daemon runs on mini, and gathering moves nothing.
fn with_storage_on_nas() -> Setup {
  services = [
    service(:essential, nas),
    service(:essential, nas, can_move_to: [tower, mini]),
    service(:essential, tower, needs: [nas_storage]),
  ]

  Setup { ..three_machines(), services, daemon_machine: mini }
}

test "a service that has lost its storage for good is no reason for its machine to be on" {
  var daemon = quiet_until(1100, with_storage_on_nas(), :battery)
  daemon.kill(nas)
  expect daemon.run_to(2025) == [
    (1105, stop(tower_user, tower)),
    (1105, start(displaced, mini)),
    (1110, :power_off(tower)),
    (1925, stop(displaced, mini)),
    (1940, :power_off(mini)),
  ]
}

test "a held service is no reason for its machine to be on" {
  var setup = with_storage_on_nas()
  setup.services[tower_user].needs = []
  var daemon = quiet_until(1100, setup, :battery)
  daemon.kill(nas)
  daemon.hold(tower_user)
  expect daemon.run_to(1900)
    == [(1105, stop(tower_user, tower)), (1105, start(displaced, mini)), (1110, :power_off(tower))]
}

test "a service whose storage finds another place is a reason for its machine to be on" {
  var setup = with_storage_on_nas()
  setup.services[nas_storage].can_move_to = [mini]
  setup.services.push(service(:essential, nas))  // So that gathering leaves nas on.
  var daemon = quiet_until(1100, setup, :battery)
  daemon.kill(nas)
  expect daemon.run_to(1900) == [
    (1105, stop(tower_user, tower)),
    (1105, start(displaced, tower)),
    (1110, start(nas_storage, mini)),
    (1115, start(tower_user, tower)),
  ]
}

test "a displaced service waits for the room of one that's stopping for good, if that saves watts" {
  var setup = with_storage_on_nas()
  mini_user = add(edit setup, service(:essential, mini, needs: [nas_storage], memory: 2000))
  var daemon = quiet_until(1100, setup, :battery)
  daemon.kill(nas)
  expect daemon.run_to(1900) == [
    (1105, stop(tower_user, tower)),
    (1105, stop(mini_user, mini)),
    (1110, :power_off(tower)),
    (1110, start(displaced, mini)),
  ]
}

test "after gathering, a service goes to the machine that adds the least watts, or the first of those" {
  // Mini adds nothing if it's in use. Otherwise it's only still on until its service has stopped.
  (importance, can_move_to, expected) = each(
    (Importance.essential, [nas, mini], nas),
    (Importance.essential, [mini, nas], mini),
    (Importance.normal, [mini, nas], nas),
  )

  var setup = three_machines(retries: 0)
  roamer = add(edit setup, service(:essential, tower, can_move_to: can_move_to))
  _tied_to_nas = add(edit setup, service(:essential, nas))
  tied_to_mini = add(edit setup, service(importance, mini))
  _tied_to_tower = add(edit setup, service(:essential, tower))

  var daemon = Daemon(setup, :battery)
  daemon.hanging = [stop(tied_to_mini, mini)]
  _ = daemon.run_to(1025)
  expect daemon.planner.plan()?.gather_at == 1025
  daemon.crash(roamer)
  expect daemon.run_to(1030) == [(1030, start(roamer, expected))]
}

test "after gathering, a machine stays on for a service that's barred from it and has no other" {
  var setup = pair()
  setup.policy.retries = 0
  var daemon = Daemon(setup, :battery)
  _ = daemon.run_to(1100)
  daemon.crash(database)
  expect daemon.run_to(1900)
    == [(1105, stop(app, nas)), (1705, start(database, nas)), (1710, start(app, nas))]
}

test "a user keeps its machine while its storage waits out a bar" {
  var setup = three_machines(retries: 0)
  storage = add(edit setup, service(:essential, nas))
  user = add(edit setup, service(:essential, mini, needs: [storage], can_move_to: [nas]))
  _bystander = add(edit setup, service(:essential, mini))

  census = found_at(setup, [nas, nas, mini])
  var daemon = Daemon(setup, :battery, census)
  _ = daemon.run_to(1100)
  daemon.crash(storage)
  expect daemon.run_to(1900)
    == [(1105, stop(user, nas)), (1705, start(storage, nas)), (1710, start(user, nas))]
}

test "after gathering, a displaced service adds no more watts than it has to" (seed: Int) {
  var rng = random.new(seed)
  for _ in 0..20 {
    // Only one service can move, and there's room for it anywhere.
    var setup = draw_setup(edit rng, 4)
    mover = rng.below(service_count)
    for at in 0..service_count {
      setup.services[at].importance = :essential
      if at != mover { setup.services[at].can_move_to = [] }
    }

    for edit host in setup.machines { host.memory = 100 }
    (setup.policy.ride_through, setup.policy.gather_ahead) = (0, 10_000)
    setup.daemon_machine = rng.below(4)
    var daemon = Daemon(setup, :battery)
    _ = daemon.run_to(60)
    dead = daemon.place_of(mover) else panic("it's essential")
    if not daemon.planner.report_machine_down(dead, 0) { continue }
    if rng.below(2) == 0 { daemon.hold(rng.below(service_count)) }
    choices = [0, 1, 2, 3].filter(
      host => has_place(daemon, setup, mover, host, other => daemon.place_of(other) == host)
    )
    _ = daemon.run_to(120)

    taken = daemon.place_of(mover) else continue
    added_watts = List.filled_by(4, host => {
      is_shared = [0, 1, 2, 3].any(at => at != mover and daemon.place_of(at) == host)
      if is_shared or setup.daemon_machine == host { 0 } else { Int(setup.machines[host].watts) }
    })

    expect choices.all(host => added_watts[taken] <= added_watts[host])
  }
}
