// What generated tests put a World through: spells of power, mishaps, and holds.

import ../../planning/samples { start }
import ./shapes { Long, Position, Shape, Short, Situation }
import ./world { Pace, World }

pub type Prelude = nothing | free_hung_commands | restart_daemon(Bool)

// A stretch of time in which the power and the pace of commands stay the same.
pub data Spell { prelude: Prelude, is_on_mains: Bool, left: Long, polls: Short, pace: Pace }

pub type Timely = Pace where it != :late

pub fn after_spells(shape: Shape, spells: [Spell]) -> World {
  var world = shape.world()
  live_through(edit world, spells)
  world
}

pub fn live_through(edit world: World, spells: [Spell]) {
  for spell in spells {
    world.pace = spell.pace
    match spell.prelude {
      :nothing => {}
      :free_hung_commands => world.free_hung_commands()
      :restart_daemon(lets_commands_end) => world.restart_daemon(lets_commands_end)
    }

    for poll in 0..=spell.polls {
      world.poll(spell.is_on_mains, spell.left)
      world.report_stale(poll)
      world.wait(world.setup.policy.poll_time)
    }
  }
}

// Gives the planner steady power, a full battery and quick commands, for as long as it could need.
pub fn recover(edit world: World) {
  world.pace = :quick
  for _ in 0..100 {
    world.poll(true, 1000)
    world.wait(world.setup.policy.poll_time)
  }
}

pub fn stay_on(edit world: World, situation: Situation, polls: Int) {
  for _ in 0..polls {
    world.poll(situation == :mains, 100_000)
    world.wait(world.setup.policy.poll_time)
  }
}

pub type ServiceAt = Int where 0 <= it <= 5

// A service or a machine that breaks goes down, and fails whenever it's tried there again.
pub type Mishap =
  | crash(ServiceAt)
  | break_service(ServiceAt)
  | kill(Position)
  | break_machine(Position)

pub fn suffer(edit world: World, mishap: Mishap) {
  match mishap {
    :crash(at) => world.crash(at)
    :break_service(at) => {
      world.broken.push(start(at, world.place_of(at) else world.setup.services[at].home))
      world.crash(at)
    }
    :kill(machine) => world.kill(machine)
    :break_machine(machine) => {
      if world.setup.daemon_machine != machine { world.broken.push(:power_on(machine)) }
      world.kill(machine)
    }
  }

  world.report_old_runs()
}

pub data BadSpell { mishaps: [Mishap?; 2], spell: Spell }

pub fn live_through_bad(edit world: World, spells: [BadSpell]) {
  for bad in spells {
    for mishap in bad.mishaps.filter_map(mishap => mishap) { suffer(edit world, mishap) }
    live_through(edit world, [bad.spell])
  }

  world.report_old_runs()
}

// Mends everything, and gives the planner steady power until every bar has ended.
pub fn end_failures(edit world: World) {
  world.broken = []
  world.free_hung_commands()
  forgotten_at = world.now + world.setup.policy.forget_time
  while world.now <= forgotten_at { recover(edit world) }
  recover(edit world)
}

pub type Whim = hold(ServiceAt) | release(ServiceAt) | release_all

pub fn indulge(edit world: World, whim: Whim) {
  match whim {
    :hold(at) => world.hold(at)
    :release(at) => world.release(at)
    :release_all => {
      for at in 0..6 { world.release(at) }
    }
  }
}
