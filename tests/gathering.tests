// Gathering: which essential services move to fewer machines in an outage, and how their moves end.

import ../outage { Planner }
import ../planning/cluster { Policy, Setup }
import ../planning/power { Reading }
import ../planning/samples { add, all_at_home, app, bare_closet, closet, database, dns, found_at }
import ../planning/samples { games, machine, mini, nas, pair, photos, service, start, stop }
import ../planning/samples { three_machines, tower }
import ./support/by_hand { about_to_gather, battery, begun, drain, hang, is_closet_at_home, mains }
import ./support/by_hand { obey, places, running, settle }
import ./support/daemon { Daemon, quiet_until }
import ./support/facts { is_essential }
import ./support/shapes { Shape }

test "essential services gather on one machine, and go home when the power is back" {
  var planner = about_to_gather(closet())
  expect settle(edit planner, battery(30, 700)) == [
    stop(games, tower),
    stop(photos, nas),
    stop(app, tower),
    stop(dns, mini),
    stop(database, tower),
    :power_off(mini),
    start(dns, nas),
    :power_off(tower),
    start(database, nas),
    start(app, nas),
  ]

  expect settle(edit planner, mains(100, 700)) == []
  _ = settle(edit planner, mains(220, 700))
  expect is_closet_at_home(planner)
}

test "the power that gathering saves puts the final shutdown back" {
  var planner = about_to_gather(closet())
  _ = settle(edit planner, battery(30, 700))
  expect obey(edit planner, Reading { ..battery(40, 690), draw: 40 }) == []
  expect planner.plan()?.empty_at == 40 + 3105
}

test "a user that stays put is stopped while its storage moves" {
  var setup = closet()
  setup.services[app].home = nas
  setup.services[app].can_move_to = []
  var planner = about_to_gather(setup)
  actions = settle(edit planner, battery(30, 700))
  expect actions.filter(action => action is :stop(stopped) and [app, database].has(stopped.service))
    == [stop(app, nas), stop(database, tower)]
  expect places(planner) == [nas, nas, none, nas, nas, none]
}

test "a service that hangs in a move starts only once its old machine is known to be off" {
  var planner = about_to_gather(closet())
  _ = obey(edit planner, battery(30, 700))
  [app_stop, _] = planner.step(battery(31, 699)) else panic("two can leave")
  expect planner.confirm(app_stop.id)
  expect not settle(edit planner, battery(32, 698)).has(start(dns, nas))

  [power_off] = planner.step(battery(62, 668)) else panic("dns has timed out")
  expect power_off.action == :power_off(mini)
  expect obey(edit planner, battery(200, 530)) == []
  expect planner.confirm(power_off.id)
  expect obey(edit planner, battery(201, 529)) == [start(dns, nas)]
}

test "a move is finished only if there's time to start and then shut down" {
  var planner = about_to_gather(closet())
  _ = obey(edit planner, battery(30, 700))
  _ = obey(edit planner, battery(31, 699))
  left = each(199, 200)
  reading = each(battery(32, left), mains(32, left))
  expect obey(edit planner, reading).has(start(dns, nas)) == (left == 200)
}

test "a service that's found where it isn't allowed is never started there" {
  var setup = closet()
  setup.services[app].can_move_to = []
  var census = all_at_home(setup)
  census.services_running_on[app] = nas
  var planner = Planner(setup, census)
  _ = obey(edit planner, battery(0, 730))
  expect not settle(edit planner, battery(30, 700)).has(start(app, nas))

  _ = obey(edit planner, mains(100, 700))
  _ = settle(edit planner, mains(220, 700))
  expect is_closet_at_home(planner)
}

test "gathering doesn't stop an essential service that couldn't start again" {
  var setup = closet()
  var census = all_at_home(setup)
  if each(true, false) {
    // It would have to stop for its database to move, and isn't allowed where it is.
    setup.services[app].can_move_to = []
    census.services_running_on[app] = nas
  } else {
    census.services_running_on[database] = none
  }

  var planner = Planner(setup, census)
  _ = obey(edit planner, battery(0, 730))
  _ = settle(edit planner, battery(30, 700))
  expect planner.services()[app] is :running(_)
  expect planner.machines()[mini] is :off
}

test "a service that's on its way home when gathering comes due is still started" {
  var setup = closet()
  setup.policy.ride_through = 0
  var census = all_at_home(setup)
  census.services_running_on[dns] = tower
  var planner = Planner(setup, census)
  _ = obey(edit planner, mains(0, 700))
  expect obey(edit planner, mains(120, 700)) == [stop(dns, tower)]
  _ = settle(edit planner, battery(121, 700))
  expect places(planner) == [nas, nas, none, nas, nas, none]
}

test "nothing is gathered on a machine that's still booting" {
  var setup = Setup { ..bare_closet(), machines: [machine(120, 1000), machine(20, 1000)] }
  _roamer = add(edit setup, service(:essential, tower, can_move_to: [nas]))
  var planner = begun(setup, found_at(setup, [tower], off: [nas]))
  expect hang(edit planner, mains(120, 700)) == [:power_on(nas)]
  _ = obey(edit planner, battery(130, 600))
  expect settle(edit planner, battery(160, 570)) == [:power_off(nas)]
}

test "room that the final shutdown frees doesn't start a second gathering" {
  var setup = Setup { ..bare_closet(), machines: [machine(120, 1000), machine(20, 1000)] }
  roamer = add(edit setup, service(:essential, tower, can_move_to: [nas], stop_time: 30))
  slow = add(edit setup, service(:essential, nas, stop_time: 300))
  var planner = begun(setup, all_at_home(setup))
  expect drain(edit planner, 3600) == [
    (3210, stop(slow, nas)),
    (3215, :power_off(nas)),
    (3480, stop(roamer, tower)),
    (3485, :power_off(tower)),
  ]
}

test "a stuck gauge doesn't let a move finish too late" {
  var planner = about_to_gather(closet())
  _ = obey(edit planner, battery(30, 700))
  _ = obey(edit planner, battery(31, 699))
  now = each(530, 531)
  expect obey(edit planner, battery(now, 699)).has(start(dns, nas)) == (now == 530)
}

// Tower has every service, and `room` is the memory of nas and of mini.
fn crowded_tower(room: [u32; 2], sizes: [u32]) -> Planner {
  running(Setup {
    machines: [machine(120, 16_000), machine(40, room[0]), machine(20, room[1])],
    services: sizes.map(size => service(:essential, tower, [], [nas, mini], size)),
    policy: Policy { ..closet().policy, gather_ahead: 900 },
    daemon_machine: none,
  })
}

// Returns where the services are running after gathering, and which machines are off.
fn Planner.after_gathering(edit self) -> (List<Int?>, List<Int>) {
  expect obey(edit self, battery(0, 700)) == []
  for now in 5..=100 by 5 { _ = obey(edit self, battery(now, 700 - now)) }
  (
    @services().map(state => state.active_on()),
    [tower, nas, mini].filter(at => @machines()[at] is :off),
  )
}

test "gathering finds a fit that needs the largest service on the smaller machine" {
  var planner = crowded_tower([5000, 4000], [4000, 3000, 2000])
  expect planner.after_gathering() == ([mini, nas, nas], [tower])
}

test "gathering moves nothing if the services are a megabyte too large" {
  var planner = crowded_tower([5000, 4000], [4000, 3000, 2001])
  expect planner.after_gathering() == ([tower, tower, tower], [nas, mini])
}

test "gathering finds a fit that needs both large services on one machine" {
  var planner = crowded_tower([4000, 6000], [3000, 3000, 2000, 2000])
  expect planner.after_gathering() == ([mini, mini, nas, nas], [tower])
}

test "two machines are emptied together, though neither could be emptied alone" {
  // Each has a service that's out of place, and would have to stop for its storage on the other.
  var setup = bare_closet()
  tower_storage = add(edit setup, service(:essential, tower, can_move_to: [mini]))
  nas_storage = add(edit setup, service(:essential, nas, can_move_to: [mini]))
  _user_on_nas = add(edit setup, service(:essential, mini, needs: [tower_storage]))
  _user_on_tower = add(edit setup, service(:essential, mini, needs: [nas_storage]))

  setup.machines = [machine(120, 4000), machine(40, 4000), machine(20, 4000)]
  var planner = begun(setup, found_at(setup, [tower, nas, nas, tower]))
  expect planner.after_gathering() == ([mini, mini, mini, mini], [tower, nas])
}

test "gathering keeps no machine on for a service whose storage can only run on a dead one" {
  var setup = three_machines(retries: 0)
  storage = add(edit setup, service(:essential, tower))
  user = add(edit setup, service(:essential, nas, needs: [storage]))
  _bystander = add(edit setup, service(:essential, mini))
  var daemon = quiet_until(200, setup, :battery)
  daemon.kill(tower)
  expect daemon.run_to(1900) == [(205, stop(user, nas)), (1010, :power_off(nas))]
}

test "gathering moves nothing to where it's barred" {
  // It's barred from mini from 505 until 1105, and is on tower meanwhile.
  var setup = three_machines(retries: 0)
  roamer = add(edit setup, service(:essential, mini, can_move_to: [tower, nas]))
  var daemon = Daemon(setup, :battery)
  _ = daemon.run_to(500)
  daemon.crash(roamer)
  expect daemon.run_to(1900) == [
    (505, start(roamer, tower)),
    (1025, stop(roamer, tower)),
    (1025, :power_off(mini)),
    (1030, start(roamer, nas)),
    (1035, :power_off(tower)),
  ]
}

test "gathering doesn't count on a machine whose service is about to stop for a failure" {
  var setup = three_machines(retries: 0)
  storage = add(edit setup, service(:essential, tower))
  user = add(edit setup, service(:essential, nas, needs: [storage]))
  _roamer = add(edit setup, service(:essential, mini, can_move_to: [nas]))

  var daemon = quiet_until(1005, setup, :battery)
  daemon.kill(tower)
  expect daemon.run_to(1900) == [(1010, stop(user, nas)), (1015, :power_off(nas))]
}

test "a service that's still up stays where it is if the machine that it was moving to dies" {
  var daemon = Daemon(pair(), :battery)
  expect daemon.run_to(1010) == [(710, stop(games, tower)), (1010, stop(app, tower))]
  daemon.kill(nas)
  expect daemon.run_to(1900) == [(1015, start(app, tower))]
}

test "a second outage gathers afresh" {
  var daemon = Daemon(pair(), :battery)
  _ = daemon.run_to(1195)
  daemon.supply = :mains
  _ = daemon.run_to(1340)
  expect daemon.planner.services() == List.filled(3, :running(tower))
  expect daemon.run_to(1495) == []
  daemon.supply = :battery
  expect daemon.run_to(3525) == [
    (2210, stop(games, tower)),
    (2510, stop(app, tower)),
    (2515, stop(database, tower)),
    (2520, start(database, nas)),
    (2525, start(app, nas)),
    (2530, :power_off(tower)),
    (3410, stop(app, nas)),
    (3425, stop(database, nas)),
    (3430, :power_off(nas)),
  ]
}

test "essential services run until the final shutdown, and the rest have stopped by then" (
  shape: Shape,
) {
  var world = Shape { ..shape, gather_ahead: 300 }.world()
  was_running = List.filled_by(6, at => world.is_running(at))

  // The final shutdown begins with at most 117 s left.
  while world.now < 400 {
    world.poll(false, 520 - world.now)
    world.wait(world.setup.policy.poll_time)
  }

  for at, state in world.planner.services() {
    is_kept = was_running[at] and is_essential(world.setup, at)
    expect if is_kept { state is :running(_) } else { state is :stopped }
  }

  for machine, has_power in world.has_power {
    is_used = world.processes.any(process => process.1 == machine)
    expect has_power == (is_used or world.setup.daemon_machine == machine)
  }
}
