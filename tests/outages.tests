// Runs generated clusters through generated outages. World checks each order as it's given.

import ../planning/cluster { Policy }
import ../planning/samples { all_at_home, start }
import ./support/facts { fits, has_place, is_essential }
import ./support/shapes { Found, Position, Shape, Situation }
import ./support/spells { BadSpell, Mishap, Spell, Whim, after_spells, end_failures, indulge }
import ./support/spells { live_through, live_through_bad, recover, stay_on, suffer }
import ./support/world { Pace, World }

test "whatever has happened, steady power brings everything home" (
  shape: Shape,
  spells: [Spell; 8],
) {
  var world = after_spells(shape, spells)
  world.free_hung_commands()
  recover(edit world)
  expect world.has_power == [true, true, true]
  expect world.processes.sorted() == List.filled_by(6, at => (at, world.setup.services[at].home))
  expect world.planner.services().all(state => state is :running(_))
}

test "a recovery loses no essential service, even if a machine is dead" (
  shape: Shape,
  drawn: Found,
  dead: Position,
) {
  var found = drawn
  found.is_off[dead] = true
  var world = Shape { ..shape, found }.world()
  was_running = List.filled_by(6, at => world.is_running(at))
  world.dead_machines = [dead]
  recover(edit world)
  for at in 0..6 {
    if was_running[at] and is_essential(world.setup, at) { expect world.is_running(at) }
  }
}

test "whatever is dead or hung, a recovery settles, and leaves nothing stopped that could run" (
  shape: Shape,
  drawn: Found,
  dead: Position,
  spells: [Spell?; 2],
) {
  var found = drawn
  found.is_off[dead] = true

  // There's little spare memory, so that services compete for it.
  var machines = shape.machines
  for edit machine in machines { machine.spare = machine.spare % 4 }
  var world = Shape { ..shape, machines, found }.world()
  world.dead_machines = [dead]
  live_through(edit world, spells.filter_map(spell => spell))
  recover(edit world)
  last_order = world.last_order
  recover(edit world)
  expect world.last_order == last_order

  is_short_handed = [0, 1, 2].any(machine => not world.is_on(machine))
  for at, service in world.setup.services {
    if world.processes.any(process => process.0 == at) { continue }
    if not service.needs.all(need => world.is_running(need)) { continue }
    for machine in 0..3 {
      may_roam =
        is_short_handed and is_essential(world.setup, at) and service.can_move_to.has(machine)
      if world.is_on(machine) and (machine == service.home or may_roam) {
        expect not fits(world.setup, at, machine, other => world.takes_room(other, machine))
      }
    }
  }
}

test "essential services run until the final shutdown, and the rest have stopped by then" (
  shape: Shape,
) {
  var world = Shape { ..shape, gather_ahead: 300 }.world()
  was_running = List.filled_by(6, at => world.is_running(at))

  // The final shutdown begins with at most 117 s left.
  while world.now < 400 {
    world.poll(false, 520 - world.now)
    world.wait(world.setup.policy.poll_time)
  }

  for at, state in world.planner.services() {
    is_kept = was_running[at] and is_essential(world.setup, at)
    expect if is_kept { state is :running(_) } else { state is :stopped }
  }

  for machine, has_power in world.has_power {
    is_used = world.processes.any(process => process.1 == machine)
    expect has_power == (is_used or world.setup.daemon_machine == machine)
  }
}

test "once failures end and the power is back, everything runs at home again" (
  shape: Shape,
  spells: [BadSpell; 8],
) {
  var world = shape.world()
  live_through_bad(edit world, spells)
  end_failures(edit world)
  expect world.has_power == [true, true, true]
  expect world.processes.sorted() == List.filled_by(6, at => (at, world.setup.services[at].home))
  expect world.planner.services().all(state => state is :running(_))
}

test "while bars last, the cluster settles, and nothing that has a place stays stopped" (
  shape: Shape,
  situation: Situation,
  mishaps: [(Position, Mishap); 6],
) {
  var world = shape.crowded_world(situation)
  for (polls, mishap) in mishaps {
    stay_on(edit world, situation, polls)
    suffer(edit world, mishap)
  }

  world.expect_to_settle(situation)
}

fn World.expect_to_settle(edit self, situation: Situation) {
  stay_on(
    edit self,
    situation,
    100 + if situation == :gathering { Int(@setup.policy.fallback_time) } else { 0 },
  )
  last_order = @last_order
  stay_on(edit self, situation, 20)
  expect @last_order == last_order

  for at, service in @setup.services {
    may_roam = is_essential(@setup, at)
    is_open = List.filled_by(
      3,
      host => has_place(self, @setup, at, host, other => @takes_room(other, host)),
    )
    can_run = service.needs.all(need => @is_running(need)) and not @is_held_off(at)
    if @place_of(at) is some(machine) {
      expect can_run and (may_roam or machine == service.home)
      if situation == :mains and machine != service.home { expect not is_open[service.home] }
    } else if can_run and (may_roam or situation != :gathering) {
      expect not is_open[service.home]
      if may_roam { expect not service.can_move_to.any(other => is_open[other]) }
    }
  }
}

test "however many of gathering's moves fail, a service is only lost if another took its home" (
  shape: Shape,
  works: [[Bool; 3]; 6],
) {
  var setup = Shape { ..shape, retry_wait: shape.retry_wait % 4 }.setup()
  setup.policy = Policy {
    ..setup.policy,
    gather_ahead: 100_000,
    forget_time: 100_000,
    fallback_time: 100_000,
  }

  var world = World(setup, all_at_home(setup))
  for at, service in setup.services {
    for machine in service.can_move_to {
      if machine != service.home and not works[at][machine] {
        world.broken.push(start(at, machine))
      }
    }
  }

  stay_on(edit world, :gathering, 200)
  var is_any_lost = false
  for at, service in setup.services {
    is_due_to_run =
      is_essential(world.setup, at) and service.needs.all(need => world.is_running(need))
    is_lost = is_due_to_run and not world.is_running(at)
    expect if is_lost {
      not fits(setup, at, service.home, other => world.takes_room(other, service.home))
    } else {
      world.is_running(at) == is_due_to_run
    }

    is_any_lost = is_any_lost or is_lost
  }

  // One that's lost may keep a machine on while it waits out its bar.
  for machine, has_power in world.has_power {
    is_used = world.processes.any(process => process.1 == machine)
    expect is_any_lost or has_power == (is_used or setup.daemon_machine == machine)
  }
}

fn World.expect_all_home_but_the_held(self) {
  wanted = List.filled_by(6, at => at).filter(at => not @is_held_off(at))
  expect @has_power == [true, true, true]
  expect @processes.sorted() == wanted.map(at => (at, @setup.services[at].home))
  expect wanted.all(at => @is_running(at))
}

test "whatever has happened, all but the held come home, and so do those once they're released" (
  shape: Shape,
  spells: [([Whim; 2], BadSpell); 8],
) {
  var world = shape.world()
  for (whims, spell) in spells {
    for whim in whims { indulge(edit world, whim) }
    live_through_bad(edit world, [spell])
  }

  end_failures(edit world)
  world.expect_all_home_but_the_held()
  indulge(edit world, :release_all)
  recover(edit world)
  expect world.processes.size == 6
  world.expect_all_home_but_the_held()
}

test "a hold stops nothing but the held service and its users" (
  shape: Shape,
  is_on_mains: Bool,
  whims: [(Whim, Position, Pace); 10],
) {
  var world = Shape { ..shape, found: none }.world(), was_held_off = [false; 6]
  for (whim, polls, pace) in whims {
    indulge(edit world, whim)
    world.pace = pace
    stay_on(edit world, if is_on_mains { :mains } else { :battery }, polls)
    for at in 0..6 {
      if polls > 0 and world.is_held_off(at) { was_held_off[at] = true }
      expect was_held_off[at] or world.is_running(at)
    }
  }
}

test "while bars and holds last, nothing else that has a place stays stopped" (
  shape: Shape,
  situation: Situation,
  events: [(Position, Whim?, Mishap?); 8],
) {
  var world = shape.crowded_world(situation)
  for (polls, whim, mishap) in events {
    stay_on(edit world, situation, polls)
    if mishap is some(trouble) { suffer(edit world, trouble) }

    // On battery, what's released stays stopped though it has a place.
    if whim is some(wish) and (wish is :hold(_) or situation == :mains) {
      indulge(edit world, wish)
    }
  }

  world.expect_to_settle(situation)
}

test "whatever is held or released around a gathering, no machine stays on for nothing" (
  shape: Shape,
  whims: [(Position, Whim, Bool); 8],
) {
  var setup = shape.setup()
  setup.policy = Policy { ..setup.policy, gather_ahead: 100_000, fallback_time: 100_000 }
  var world = World(setup, all_at_home(setup)), was_held_off = [false; 6]
  for (polls, whim, is_slow) in whims {
    indulge(edit world, whim)
    world.pace = if is_slow { :on_the_limit } else { :quick }
    stay_on(edit world, :gathering, polls)
    for at in 0..6 {
      if polls > 0 and world.is_held_off(at) { was_held_off[at] = true }
    }
  }

  world.pace = :quick
  stay_on(edit world, :gathering, 100)
  for at in 0..6 {
    if not was_held_off[at] and not world.is_held_off(at) {
      expect world.is_running(at) == is_essential(world.setup, at)
    }
  }

  for machine, has_power in world.has_power {
    is_used = world.processes.any(process => process.1 == machine)
    expect has_power == (is_used or setup.daemon_machine == machine)
  }
}

// The proofs show that it's long enough. This shows that it doesn't keep a restart waiting for
// nothing.
test "the restart charge is for the slowest boot or start and the longest shutdown, and no more" (
  shape: Shape,
) {
  setup = shape.setup()
  policy = setup.policy
  var chains = List.filled(6, 0)
  for at, service in reverse setup.services {
    chains[at] =
      policy.poll_time + service.stop_time + (service.needs.map(need => chains[need]).max() else 0)
  }

  halts = setup.machines.map(machine => policy.poll_time + machine.halt_time)
  starts = setup.machines.map(machine => machine.boot_time)
    + setup.services.map(service => service.start_time)
  seconds = (starts.max() else 0) + (chains.max() else 0) + (halts.max() else 0) + policy.margin
  world = shape.world()
  expect world.planner.restart_charge() == (seconds * world.full_load() * 10).ceil_div(36)
}
