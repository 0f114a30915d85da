// A machine that stays on after gathering has emptied it, in case a move fails.

import ../planning/cluster { Policy, Setup }
import ../planning/samples { all_at_home, app, database, games, machine, mini, nas, pair, service }
import ../planning/samples { start, stop, tower, two_machines }
import ./support/daemon { Daemon }
import ./support/facts { fits, is_essential }
import ./support/shapes { Shape }
import ./support/spells { stay_on }
import ./support/world { World }

// The database has stopped on tower, and is about to start on nas.
fn in_mid_move(setup: Setup) -> Daemon {
  var daemon = Daemon(setup, :battery)
  expect daemon.run_to(1015)
    == [(710, stop(games, tower)), (1010, stop(app, tower)), (1015, stop(database, tower))]
  daemon
}

fn with_fallback(seconds: u32) -> Setup {
  var setup = pair()
  setup.policy.fallback_time = seconds
  setup
}

fn Daemon.powers_tower_off_at(edit self) -> Int? {
  @run_to(2025).first_where(entry => entry.1 == :power_off(tower)).map(entry => entry.0)
}

test "an emptied machine stays on until all that left it are running" {
  var daemon = in_mid_move(pair())
  expect daemon.run_to(1905)
    == [(1020, start(database, nas)), (1025, start(app, nas)), (1030, :power_off(tower))]
}

test "an emptied machine waits no longer than the fallback time, and never past the final power-offs" {
  (fallback_time, off_at) = each((0, 1020), (100, 1120), (101, 1125), (u32.max_value(), 1940))
  var daemon = in_mid_move(with_fallback(fallback_time))
  daemon.hanging = [start(database, nas)]
  expect daemon.powers_tower_off_at() == off_at
}

test "an emptied machine doesn't wait if a service has hung there" {
  (hung, off_at) = each((games, 1020), (app, 1030), (database, 1030))
  var daemon = Daemon(pair(), :battery)
  daemon.hanging = [stop(hung, tower), start(database, nas)]
  expect daemon.powers_tower_off_at() == off_at
}

test "a move that keeps failing goes back, and the rest of the gathering stands" {
  var daemon = in_mid_move(with_fallback(each(100, 5000)))
  daemon.failing = [start(database, nas)]
  expect daemon.run_to(2025) == [
    (1020, start(database, nas)),
    (1045, start(database, nas)),
    (1050, start(database, tower)),
    (1055, start(app, nas)),
    (1910, stop(app, nas)),
    (1915, :power_off(nas)),
    (1925, stop(database, tower)),
    (1930, :power_off(tower)),
  ]
}

test "if the machine that gathering chose dies, all the services that were moving go back" {
  var daemon = in_mid_move(pair())
  _ = daemon.run_to(1020)
  daemon.kill(nas)
  expect daemon.run_to(1905) == [(1025, start(database, tower)), (1030, start(app, tower))]
}

test "a machine that's only on as a way back adds its watts, and one that's in use adds none" {
  var setup = pair()
  setup.machines.push(machine(200, 4000))
  setup.services[database].can_move_to = [nas, mini]
  setup.services.push(service(:essential, mini))
  setup.policy.retries = 0
  var daemon = in_mid_move(setup)
  daemon.failing = [start(database, nas)]
  expect daemon.run_to(1905) == [
    (1020, start(database, nas)),
    (1025, start(database, mini)),
    (1030, start(app, nas)),
    (1035, :power_off(tower)),
  ]
}

test "a service that's barred from both machines waits on the one that draws less" {
  var daemon = in_mid_move(pair())
  daemon.failing = [start(database, nas), start(database, tower)]
  _ = daemon.run_to(1075)
  daemon.failing = []
  expect daemon.run_to(1905)
    == [(1120, :power_off(tower)), (1650, start(database, nas)), (1655, start(app, nas))]
}

test "if the power comes back while an emptied machine waits, it's never powered off" {
  var daemon = in_mid_move(with_fallback(200))
  (daemon.supply, daemon.hanging) = (:mains, [start(database, nas)])
  expect daemon.run_to(2025) == [
    (1020, start(database, nas)),
    (1140, stop(database, nas)),
    (1140, start(games, tower)),
    (1145, start(database, tower)),
    (1150, start(app, tower)),
  ]
}

test "no room is kept on the way back, so a service that fails first may take another's" {
  // All gather on nas. The storage can't start there, and then neither can its user, the second.
  (first, second, storage) = (0, 1, 2)
  services = [
    service(:essential, tower, can_move_to: [nas]),
    service(:essential, tower, needs: [storage], can_move_to: [nas]),
    service(:essential, mini, can_move_to: [tower, nas]),
  ]

  machines = [machine(120, 2000), machine(10, 4000), machine(20, 1000)]
  setup = Setup { ..two_machines(retries: 0), machines, services }
  var daemon = Daemon(setup, :battery)
  daemon.failing = [start(first, nas), start(second, nas), start(storage, nas)]
  _ = daemon.run_to(1100)
  expect daemon.planner.services().map(state => state.active_on()) == [tower, none, tower]
}

test "however many of gathering's moves fail, a service is only lost if another took its home" (
  shape: Shape,
  works: [[Bool; 3]; 6],
) {
  var setup = Shape { ..shape, retry_wait: shape.retry_wait % 4 }.setup()
  setup.policy = Policy {
    ..setup.policy,
    gather_ahead: 100_000,
    forget_time: 100_000,
    fallback_time: 100_000,
  }

  var world = World(setup, all_at_home(setup))
  for at, service in setup.services {
    for machine in service.can_move_to {
      if machine != service.home and not works[at][machine] {
        world.broken.push(start(at, machine))
      }
    }
  }

  stay_on(edit world, :gathering, 200)
  var is_any_lost = false
  for at, service in setup.services {
    is_due_to_run =
      is_essential(world.setup, at) and service.needs.all(need => world.is_running(need))
    is_lost = is_due_to_run and not world.is_running(at)
    expect if is_lost {
      not fits(setup, at, service.home, other => world.takes_room(other, service.home))
    } else {
      world.is_running(at) == is_due_to_run
    }

    is_any_lost = is_any_lost or is_lost
  }

  // One that's lost may keep a machine on while it waits out its bar.
  for machine, has_power in world.has_power {
    is_used = world.processes.any(process => process.1 == machine)
    expect is_any_lost or has_power == (is_used or setup.daemon_machine == machine)
  }
}
