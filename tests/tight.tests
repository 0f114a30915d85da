// Draws small clusters that have little memory to spare, and checks who gets it. Each input is a
// seed for many of them, since few have the contest that a test is looking for.

import random
import ../planning/cluster { Importance, Service, Setup }
import ../planning/ledger { Action, Census }
import ../planning/samples { machine, stop }
import ./daemon { Daemon, pair, service }

const service_count = 4

// A service may need any other, wherever that is in the list. Half the machines have no memory to
// spare when all are at home.
fn draw_setup(edit rng: random.Rng, machine_count: Int) -> Setup {
  var order = List.filled_by(service_count, at => at)
  rng.shuffle(edit order)
  var services = List.filled(service_count, service(:essential, 0))
  for position, at in order {
    var can_move_to = List.filled_by(machine_count, host => host).filter(_ => rng.below(4) > 0)
    rng.shuffle(edit can_move_to)
    importance = if rng.below(3) > 0 { Importance.essential } else { :optional }
    needs = order[..position].filter(_ => rng.below(3) == 0)
    services[at] =
      service(importance, rng.below(machine_count), needs, can_move_to, u32(1 + rng.below(3)))
  }

  machines = List.filled_by(machine_count, host => {
    used = services.filter(one => one.home == host).sum(one => Int(one.memory))
    machine(u32(20 + 20 * rng.below(6)), u32(used + rng.below(2) * rng.below(8)))
  })

  var setup = Setup { ..pair(), machines, services }
  (setup.policy.steady_time, setup.policy.forget_time) = (10, 60)
  setup
}

fn found_at(setup: Setup, places: [Int?]) -> Census {
  Census { machines_on: setup.machines.map(_ => true), services_running_on: places }
}

fn Daemon.place_of(self, at: Int) -> Int? { @planner.services()[at].machine() }

fn depends_on(setup: Setup, user: Int, storage: Int) -> Bool {
  setup.services[user].needs.any(need => need == storage or depends_on(setup, need, storage))
}

test "on steady mains, a move ends where it was going, and the orders end though stops hang" (
  seed: Int,
) {
  var rng = random.new(seed)
  for _ in 0..30 {
    var setup = draw_setup(edit rng, 2)
    setup.policy.retries = u32(rng.below(2))
    var daemon = Daemon(setup, :mains, found_at(setup, setup.services.map(_ => some(rng.below(2)))))
    for at, one in setup.services {
      if rng.below(2) == 0 { daemon.hanging.push(stop(at, 1 - one.home)) }
    }

    _ = daemon.run_to(80)
    crashed = rng.below(service_count)
    if daemon.place_of(crashed) is none { continue }
    daemon.crash(crashed)

    // What's told to stop from now on is going home, unless a need has gone down or is moving.
    log = daemon.run_to(300)
    for index, (_, action) in log {
      :stop(left) = action else continue
      if not setup.services[left.service].needs.is_empty() { continue }
      is_hung_since = log[index..].any(entry => daemon.hanging.has(entry.1))
      expect is_hung_since or daemon.place_of(left.service) == setup.services[left.service].home
      expect is_hung_since or not log[index + 1..].any(entry => entry.1 == :start(left))
    }

    expect daemon.run_to(350) == []
  }
}
