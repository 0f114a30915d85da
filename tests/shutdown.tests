// The shutdown: what stops when, that every machine is off in time, and that flickers stop nothing.

import ../planning/samples { app, closet, database, disks, dns, games, mini, nas, photos, stop }
import ../planning/samples { tied_closet, tower }
import ./support/by_hand { battery, drain, hang, mains, obey, running }
import ./support/shapes { Long, Position, Shape, Short }
import ./support/spells { BadSpell, Mishap, Spell, Timely, after_spells, live_through_bad, suffer }
import ./support/world { World }

test "a long outage stops services by importance, storage last, and each machine once it's empty" {
  var planner = running(tied_closet())
  expect drain(edit planner, 3600) == [
    (2210, stop(games, tower)),
    (2810, stop(photos, nas)),
    (3410, stop(app, tower)),
    (3445, stop(database, tower)),
    (3450, :power_off(tower)),
    (3480, stop(disks, nas)),
    (3480, stop(dns, mini)),
    (3485, :power_off(mini)),
    (3515, :power_off(nas)),
  ]
}

test "the shutdown is on time even if every service hangs" {
  var planner = running(tied_closet())
  expect drain(edit planner, 3600, does_hang: true) == [
    (2210, stop(games, tower)),
    (2810, stop(photos, nas)),
    (3410, stop(app, tower)),
    (3445, stop(database, tower)),
    (3480, stop(disks, nas)),
    (3480, stop(dns, mini)),
    (3480, :power_off(tower)),
    (3515, :power_off(mini)),
    (3515, :power_off(nas)),
  ]
}

test "a flicker stops nothing, and leaves no plan" {
  var planner = running(closet())
  expect obey(edit planner, battery(0, 500)) == []
  expect obey(edit planner, battery(25, 475)) == []
  expect obey(edit planner, mains(30, 475)) == []
  expect planner.plan() is none
}

test "an evening of flickers stops nothing while the battery stays full" {
  var planner = running(closet())
  for now in 0..7200 by 5 {
    reading = if now % 100 == 0 { battery(now, 3600) } else { mains(now, 3600) }
    expect obey(edit planner, reading) == []
  }
}

test "when the estimate collapses, storage still waits for its users" {
  var planner = running(closet())
  expect hang(edit planner, battery(0, 3600)) == []
  expect hang(edit planner, battery(5, 0))
    == [stop(app, tower), stop(games, tower), stop(dns, mini), stop(photos, nas)]
  expect hang(edit planner, battery(35, 0)) == []
  expect hang(edit planner, battery(36, 0)) == [stop(database, tower), :power_off(mini)]
  expect hang(edit planner, battery(67, 0)) == [stop(disks, nas), :power_off(tower)]
  expect hang(edit planner, battery(98, 0)) == [:power_off(nas)]
}

test "the daemon's machine stays on if the estimate rises before it can be powered off" {
  var planner = running(tied_closet())
  for now in 0..3 { _ = obey(edit planner, battery(now, 0)) }
  expect planner.machines()[nas] is :on and planner.services().all(state => state is :stopped)
  left = each(0, 9000)
  expect obey(edit planner, battery(3, left)).has(:power_off(nas)) == (left == 0)
}

test "whatever has happened, every machine is off before the battery is empty" (
  shape: Shape,
  spells: [Spell; 4],
  paces: [Timely; 5],
  extra: Long,
) {
  var world = after_spells(shape, spells)

  // Six stops and a halt take at most 105 s, with polls.
  off_by = world.now + 105 + extra
  while world.now <= off_by {
    world.pace = paces[world.now % 5]
    world.poll(false, off_by + shape.margin - world.now)
    world.wait(min(world.setup.policy.poll_time, max(off_by - world.now, 1)))
    if world.now == off_by { break }
  }

  // A machine that hangs has been told to power off, and doesn't hold up the others.
  expect world.has_power == world.stuck_machines()
}

test "whatever fails, before or during the shutdown, every machine is off in time" (
  shape: Shape,
  spells: [BadSpell; 3],
  paces: [Timely; 5],
  mishaps: [(Long, Mishap); 12],
  extra: Long,
) {
  var world = shape.world()
  live_through_bad(edit world, spells)
  off_by = world.now + 105 + extra
  while world.now < off_by {
    world.pace = paces[world.now % 5]
    world.poll(false, off_by + shape.margin - world.now)
    for (ahead, mishap) in mishaps {
      if 0 <= off_by - ahead / 2 - world.now < world.setup.policy.poll_time {
        suffer(edit world, mishap)
      }
    }

    world.wait(min(world.setup.policy.poll_time, off_by - world.now))
  }

  expect world.has_power == world.stuck_machines()
}

// Mains is on or off for a while, and commands keep to their times unless a service hangs.
data Stretch { is_on_mains: Bool, polls: Short, pace: Timely, frees_hung: Bool }
  where pace != :all_hung

// The charge is in watt-seconds.
data Battery { charge: Int, charger_watts: Int }

// Drains or charges the battery for one poll, and expects the margin to be left while anything is
// on.
fn World.live_through_poll(edit self, edit battery: Battery, is_on_mains: Bool) {
  @read(is_on_mains, u32(battery.charge * 10 / 36))
  @wait(0)  // What takes no time draws nothing.
  for _ in 0..@setup.policy.poll_time {
    battery.charge =
      max(battery.charge + if is_on_mains { battery.charger_watts } else { -@draw() }, 0)
    if @has_power.has(true) { expect battery.charge > @setup.policy.margin * @least_draw() }
    @wait(1)
  }
}

fn World.least_draw(self) -> Int {
  @setup.policy.other_watts + (@setup.machines.map(machine => machine.watts).min() else 0)
}

test "however mains comes and goes, the battery never runs out under a machine" (
  shape: Shape,
  stretches: [Stretch; 8],
  extra: Short,
  charger_watts: Long,
) {
  var world = shape.world()

  // It begins with little more than a shutdown needs, so that restarts have to wait for the
  // charger.
  var battery = Battery { charge: (106 + shape.margin + extra) * world.draw(), charger_watts }
  for stretch in stretches {
    world.pace = stretch.pace
    if stretch.frees_hung { world.free_hung_commands() }
    for _ in 0..=stretch.polls * stretch.polls {
      world.live_through_poll(edit battery, stretch.is_on_mains)
    }
  }

  while world.has_power.has(true) { world.live_through_poll(edit battery, false) }
}

test "nothing is planned for later while the estimate falls" (shape: Shape, falls: List<Short>) {
  var world = shape.world(), left = 400
  world.poll(false, left)
  for fall in falls {
    before = world.planner.plan() else panic("it's on battery")
    left = max(left - fall * fall, 0)
    world.wait(world.setup.policy.poll_time)
    world.poll(false, left)

    plan = world.planner.plan() else panic("it's on battery")
    expect plan.gather_at <= before.gather_at and plan.power_off_at <= before.power_off_at
    for at, stop_at in plan.stop_at { expect stop_at <= before.stop_at[at] }
  }
}

// Mains fails for a few polls, and then comes back for a while.
data Flicker { polls_off: Position, polls_on: Short }

test "flickers stop nothing while the battery stays full" (shape: Shape, flickers: [Flicker; 4]) {
  var world =
    Shape { ..shape, shed_ahead: 0, gather_ahead: 0, found: none, load: :constant }.world()

  // A shutdown takes at most 117 s, and the flickers take at most 108 s of the battery.
  for _ in 0..3 {
    for flicker in flickers {
      for poll in 0..=flicker.polls_off + flicker.polls_on {
        world.poll(poll > flicker.polls_off, 226)
        world.wait(world.setup.policy.poll_time)
        expect world.processes.size == 6 and world.has_power == [true, true, true]
      }
    }
  }
}
