// Who gets the room when an outage cuts a restart short, so that some have to wait for the next.

import random
import ../../planning/cluster { Setup }
import ../../planning/ledger { Census }
import ../../planning/samples { add, closet, database, dns, found_at, games, machine, mini, nas }
import ../../planning/samples { pair, service, start, stop, three_machines, tied_closet, tower }
import ../../planning/samples { two_machines }
import ../support/by_hand { battery, cold, mains, obey, settle }
import ../support/daemon { Daemon }
import ../support/facts { has_place }
import ../support/tight { draw_census, draw_setup, only_lacks_room }

test "no room is kept for a service that has to wait for a restart" {
  var setup = two_machines()
  storage = add(edit setup, service(:essential, nas))
  backup = add(edit setup, service(:essential, nas, needs: [storage], memory: 3000))
  roamer = add(edit setup, service(:essential, tower, can_move_to: [nas]))

  census = found_at(setup, [none, none, tower])
  var daemon = Daemon(setup, :mains, census)
  expect daemon.run_to(115) == []
  daemon.kill(tower)
  expect daemon.run_to(120) == [(120, start(storage, nas))]
  daemon.supply = :battery
  expect daemon.run_to(2200) == [
    (125, start(roamer, nas)),
    (2050, stop(storage, nas)),
    (2050, stop(roamer, nas)),
    (2055, :power_off(nas)),
  ]

  expect daemon.planner.services()[backup] is :stopped
}

test "what waits for a restart keeps no room from a service whose place a hung guest has taken" {
  // Mini never boots. The mover sets off for tower, and the backup is to have its room on nas.
  spare = 3
  var setup = two_machines()
  storage = add(edit setup, service(:essential, nas))
  guest = add(edit setup, service(:essential, spare))
  mover = add(edit setup, service(:essential, tower, can_move_to: [nas]))
  _backup = add(edit setup, service(:essential, nas, needs: [storage], memory: 3000))

  setup.machines = [machine(120, 1000), machine(40, 4000), machine(20, 0), machine(20, 1000)]
  census = found_at(setup, [none, tower, nas, none], off: [mini])
  var daemon = Daemon(setup, :mains, census)
  daemon.hanging = [:power_on(mini), start(storage, nas), stop(guest, tower)]
  expect daemon.run_to(180) == [(120, :power_on(mini))]
  expect daemon.run_to(300)
    == [(185, stop(guest, tower)), (185, start(storage, nas)), (190, stop(mover, nas))]

  daemon.supply = :battery
  expect daemon.run_to(1000) == [(305, start(mover, nas))]
}

const bottom = 0
const middle = 1
const stranded = 2

// The stranded service is found running on nas without the middle one, which can't start until the
// bottom one has.
fn stranded_on_nas() -> (Setup, Census) {
  services = [
    service(:essential, nas),
    service(:essential, nas, needs: [bottom]),
    service(:essential, tower, needs: [middle], can_move_to: [nas]),
  ]

  setup = Setup { ..two_machines(), services }
  (setup, found_at(setup, [none, none, nas]))
}

test "gathering keeps no machine on for a service whose storage has to wait for a restart" {
  (setup, census) = stranded_on_nas()
  var daemon = Daemon(setup, :mains, census)
  expect daemon.run_to(120) == [(120, stop(stranded, nas)), (120, start(bottom, nas))]
  daemon.supply = :battery
  expect daemon.run_to(2200)
    == [(1120, :power_off(tower)), (2050, stop(bottom, nas)), (2055, :power_off(nas))]
}

test "gathering keeps no machine on for a stranded service or its user, even if it's still up" {
  var (setup, census) = stranded_on_nas()
  user = add(edit setup, service(:essential, tower, needs: [stranded]))
  (setup.policy.gather_ahead, setup.policy.ride_through) = (10_000, each(u32(0), 30))
  census.services_running_on.push(nas)
  var daemon = Daemon(setup, :mains, census)
  daemon.hanging = [stop(user, nas)]
  expect daemon.run_to(120) == [(120, stop(user, nas)), (120, start(bottom, nas))]
  daemon.supply = :battery
  expect daemon.run_to(1900)
    == if setup.policy.ride_through == 0 {
      [(125, :power_off(tower)), (135, stop(stranded, nas))]
    } else {
      [(135, stop(stranded, nas)), (155, :power_off(tower))]
    }
}

test "a stranded service whose move a hang has held up runs on, and keeps no other machine on" {
  var (setup, census) = stranded_on_nas()
  hung = add(edit setup, service(:optional, nas))
  setup.machines[tower].memory = 1000
  census.services_running_on.push(tower)
  var daemon = Daemon(setup, :mains, census)
  daemon.hanging = [stop(hung, tower)]
  daemon.hold(hung)
  expect daemon.run_to(120) == [(0, stop(hung, tower)), (120, start(bottom, nas))]
  daemon.supply = :battery
  expect daemon.run_to(1900) == [(1120, :power_off(tower))]
  expect daemon.planner.services()[stranded] == :running(nas)
}

test "an emptied machine doesn't wait for services that one low reading has stopped for good" {
  var daemon = Daemon(pair(), :battery)
  expect daemon.run_to(1015).last() == (1015, stop(database, tower))

  // This leaves 90 s, so that every stop is due, but the power-offs aren't yet.
  daemon.charge = 4000
  expect daemon.run_to(1020) == [(1020, :power_off(nas))]
  daemon.charge = 90_000
  expect daemon.run_to(1900) == [(1025, :power_off(tower))]
}

test "no room is kept for a service whose restart a flicker has put off" {
  var setup = three_machines(retries: 0)
  roamer = add(edit setup, service(:essential, tower, can_move_to: [nas]))
  storage = add(edit setup, service(:normal, mini))
  _user = add(edit setup, service(:normal, nas, needs: [storage], memory: 4000))

  census = found_at(setup, [tower, none, none])
  var daemon = Daemon(setup, :mains, census)
  expect daemon.run_to(120) == [(120, start(storage, mini))]
  daemon.supply = :battery
  daemon.kill(tower)
  expect daemon.run_to(1000) == [(125, start(roamer, nas))]
}

test "gathering doesn't start what a flicker kept from restarting" {
  var planner = cold(closet())
  _ = obey(edit planner, mains(0, 700))
  _ = obey(edit planner, mains(120, 700))
  _ = obey(edit planner, mains(125, 700))
  _ = obey(edit planner, battery(130, 700))
  expect settle(edit planner, battery(160, 670)).filter(action => action is :start(_))
    == [start(dns, nas)]
}

test "a machine isn't kept on for services that were still waiting to restart" {
  var planner = cold(tied_closet())
  for now in [0, 120, 125] { _ = obey(edit planner, mains(now, 700)) }
  _ = obey(edit planner, battery(130, 700))
  expect settle(edit planner, battery(160, 670)) == [stop(games, tower), :power_off(tower)]
}

test "however an outage cuts a restart short, no essential service that was up waits beside room" (
  seed: Int,
) {
  var rng = random.new(seed)
  for _ in 0..40 {
    setup = draw_setup(edit rng, 2)
    census = draw_census(edit rng, setup)
    var daemon = Daemon(setup, :mains, census)
    daemon.kill(rng.below(2))

    // The restart begins at 10.
    _ = daemon.run_to(10 + 5 * rng.below(2))
    daemon.supply = :battery
    _ = daemon.run_to(60)
    for at, place in census.services_running_on {
      if place is none or not only_lacks_room(daemon, setup, at) { continue }
      expect not [0, 1].any(
        host => has_place(daemon, setup, at, host, other => daemon.place_of(other) == host)
      )
    }
  }
}

test "however an outage cuts a restart short, gathering leaves no machine on and empty" (
  seed: Int,
) {
  var rng = random.new(seed)
  for _ in 0..20 {
    var setup = draw_setup(edit rng, 3)
    for edit host in setup.machines { host.memory = 100 }
    (setup.policy.ride_through, setup.policy.gather_ahead) = (u32(5 * rng.below(4)), 10_000)
    setup.policy.fallback_time = 10_000
    var daemon = Daemon(setup, :mains, draw_census(edit rng, setup))
    _ = daemon.run_to(10 + 5 * rng.below(3))
    daemon.supply = :battery
    _ = daemon.run_to(100)
    for host, state in daemon.planner.machines() {
      expect (state is :on) == daemon.planner.services().has(:running(host))
    }
  }
}
