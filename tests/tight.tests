// Draws small clusters that have little memory to spare, and checks who gets it. Each input is a
// seed for many of them, since few have the contest that a test is looking for.

import random
import ../planning/samples { found_at, stop }
import ./support/daemon { Daemon }
import ./support/facts { has_place, is_essential }
import ./support/tight { draw_census, draw_setup, only_lacks_room, service_count }

test "on steady mains, a move ends where it was going, and the orders end though stops hang" (
  seed: Int,
) {
  var rng = random.new(seed)
  for _ in 0..30 {
    var setup = draw_setup(edit rng, 2)
    setup.policy.retries = u32(rng.below(2))
    var daemon = Daemon(setup, :mains, found_at(setup, setup.services.map(_ => some(rng.below(2)))))
    for at, one in setup.services {
      if rng.below(2) == 0 { daemon.hanging.push(stop(at, 1 - one.home)) }
    }

    _ = daemon.run_to(80)
    crashed = rng.below(service_count)
    if daemon.place_of(crashed) is none { continue }
    daemon.crash(crashed)

    // What's told to stop from now on is going home, unless a need has gone down or is moving.
    log = daemon.run_to(300)
    for index, (time, action) in log {
      :stop(left) = action else continue
      if not setup.services[left.service].needs.is_empty() { continue }

      // A hang only shows once the stop has had its 10 s.
      is_hung_since = log.any(entry => entry.0 + 10 >= time and daemon.hanging.has(entry.1))
      expect is_hung_since or daemon.place_of(left.service) == setup.services[left.service].home
      expect is_hung_since or not log[index + 1..].any(entry => entry.1 == :start(left))
    }

    expect daemon.run_to(350) == []
  }
}

test "at a restart or a release, only essential services keep a barred one from running" (
  seed: Int,
) {
  var rng = random.new(seed)
  for _ in 0..10 {
    var setup = draw_setup(edit rng, 2 + rng.below(2))
    (setup.policy.retries, setup.policy.forget_time) = (0, 10_000)

    // Everything stops, for a hold or for an empty battery.
    var daemon = Daemon(setup, :battery)
    barred = rng.below(service_count)
    daemon.crash(barred)
    is_release = rng.below(2) == 0
    if is_release {
      for at in 0..service_count { daemon.hold(at) }
    } else {
      daemon.charge = 0
    }

    _ = daemon.run_to(40)
    (daemon.supply, daemon.charge) = (:mains, 90_000)
    _ = daemon.run_to(70)
    if is_release {
      for at in 0..service_count { daemon.release(at) }
    }

    _ = daemon.run_to(120)
    for at in 0..service_count {
      if not only_lacks_room(daemon, setup, at) { continue }
      for host in 0..setup.machines.size {
        expect not has_place(
          daemon,
          setup,
          at,
          host,
          other => daemon.place_of(other) == host and is_essential(setup, other),
        )
      }
    }
  }
}

test "at a restart, only a hung guest and essential services keep an essential one from its home" (
  seed: Int,
) {
  var rng = random.new(seed)
  for _ in 0..10 {
    setup = draw_setup(edit rng, 2)
    guest = rng.below(service_count)
    var places: List<Int?> = List.filled(service_count, none)
    places[guest] = 1 - setup.services[guest].home
    var daemon = Daemon(setup, :mains, found_at(setup, places))
    daemon.hanging = [stop(guest, 0), stop(guest, 1)]
    _ = daemon.run_to(80)
    for at, one in setup.services {
      expect not only_lacks_room(daemon, setup, at)
        or not has_place(
          daemon,
          setup,
          at,
          one.home,
          other => daemon.place_of(other) == one.home
            and (other == guest or is_essential(setup, other)),
        )
    }
  }
}

test "after gathering, a displaced service adds no more watts than it has to" (seed: Int) {
  var rng = random.new(seed)
  for _ in 0..20 {
    // Only one service can move, and there's room for it anywhere.
    var setup = draw_setup(edit rng, 4)
    mover = rng.below(service_count)
    for at in 0..service_count {
      setup.services[at].importance = :essential
      if at != mover { setup.services[at].can_move_to = [] }
    }

    for edit host in setup.machines { host.memory = 100 }
    (setup.policy.ride_through, setup.policy.gather_ahead) = (0, 10_000)
    setup.daemon_machine = rng.below(4)
    var daemon = Daemon(setup, :battery)
    _ = daemon.run_to(60)
    dead = daemon.place_of(mover) else panic("it's essential")
    if not daemon.planner.report_machine_down(dead, 0) { continue }
    if rng.below(2) == 0 { daemon.hold(rng.below(service_count)) }
    choices = [0, 1, 2, 3].filter(
      host => has_place(daemon, setup, mover, host, other => daemon.place_of(other) == host)
    )
    _ = daemon.run_to(120)

    taken = daemon.place_of(mover) else continue
    added_watts = List.filled_by(4, host => {
      is_shared = [0, 1, 2, 3].any(at => at != mover and daemon.place_of(at) == host)
      if is_shared or setup.daemon_machine == host { 0 } else { Int(setup.machines[host].watts) }
    })

    expect choices.all(host => added_watts[taken] <= added_watts[host])
  }
}

test "however an outage cuts a restart short, no essential service that was up waits beside room" (
  seed: Int,
) {
  var rng = random.new(seed)
  for _ in 0..40 {
    setup = draw_setup(edit rng, 2)
    census = draw_census(edit rng, setup)
    var daemon = Daemon(setup, :mains, census)
    daemon.kill(rng.below(2))

    // The restart begins at 10.
    _ = daemon.run_to(10 + 5 * rng.below(2))
    daemon.supply = :battery
    _ = daemon.run_to(60)
    for at, place in census.services_running_on {
      if place is none or not only_lacks_room(daemon, setup, at) { continue }
      expect not [0, 1].any(
        host => has_place(daemon, setup, at, host, other => daemon.place_of(other) == host)
      )
    }
  }
}

test "however an outage cuts a restart short, gathering leaves no machine on and empty" (
  seed: Int,
) {
  var rng = random.new(seed)
  for _ in 0..20 {
    var setup = draw_setup(edit rng, 3)
    for edit host in setup.machines { host.memory = 100 }
    (setup.policy.ride_through, setup.policy.gather_ahead) = (u32(5 * rng.below(4)), 10_000)
    setup.policy.fallback_time = 10_000
    var daemon = Daemon(setup, :mains, draw_census(edit rng, setup))
    _ = daemon.run_to(10 + 5 * rng.below(3))
    daemon.supply = :battery
    _ = daemon.run_to(100)
    for host, state in daemon.planner.machines() {
      expect (state is :on) == daemon.planner.services().has(:running(host))
    }
  }
}
