// The clusters that generated tests run in a World. Each has three machines and six services.

import ../../planning/cluster { Importance, Machine, Policy, Service, Setup }
import ../../planning/ledger { Census }
import ../../planning/samples { all_at_home }
import ./world { Load, World }

pub type Position = Int where 0 <= it <= 2
pub type Short = Int where 0 <= it <= 12
pub type Long = Int where 0 <= it <= 300

pub data MachineShape { watts: Short, spare: Short, boot_time: Short, halt_time: Short }

pub data ServiceShape {
  importance: Importance,
  start_time: Short,
  stop_time: Short,
  memory: Position,
  home: Position,
  can_move_to: [Bool; 3],
  // Counted from the next service in the list, so that there's no circle.
  needs: [Position?; 2],
}

// A service may be found anywhere, even where it isn't allowed, doesn't fit or lacks its needs.
pub type Whereabouts = at_home | stopped | on(Position)

pub data Found { is_off: [Bool; 3], services: [Whereabouts; 6] }

pub data Shape {
  machines: [MachineShape; 3],
  services: [ServiceShape; 6],
  daemon_machine: Position?,
  poll: Position,
  margin: Short,
  ride_through: Short,
  shed_ahead: Long,
  gather_ahead: Long,
  steady_time: Short,
  other_watts: Short,
  retries: Position,
  retry_wait: Short,
  forget_time: Long,
  fallback_time: Long,
  load: Load,
  // What the first census finds, or none if everything is running at home.
  found: Found?,
}

pub fn Shape.setup(self) -> Setup {
  services = List.filled_by(6, at => {
    shape = @services[at]
    Service {
      importance: shape.importance,
      start_time: u32(shape.start_time),
      stop_time: u32(shape.stop_time),
      memory: u32(shape.memory + 1),
      needs: shape.needs.filter_map(gap => gap.map(n => at + 1 + n)).filter(need => need < 6),
      home: shape.home,
      can_move_to: [0, 1, 2].filter(machine => shape.can_move_to[machine]),
    }
  })

  machines = List.filled_by(3, at => {
    shape = @machines[at]
    used = services.filter(service => service.home == at).sum(service => Int(service.memory))
    Machine {
      watts: u32(10 * (shape.watts + 1)),
      memory: u32(used + shape.spare),
      boot_time: u32(shape.boot_time),
      halt_time: u32(shape.halt_time),
    }
  })

  policy = Policy {
    poll_time: u32(@poll + 1),
    margin: u32(@margin),
    ride_through: u32(@ride_through),
    shed_ahead: u32(@shed_ahead),
    gather_ahead: u32(@gather_ahead),
    steady_time: u32(@steady_time),
    other_watts: u32(10 * @other_watts),
    retries: u32(@retries),
    retry_wait: u32(@retry_wait),
    forget_time: u32(@forget_time),
    fallback_time: u32(@fallback_time),
  }

  Setup { machines, services, policy, daemon_machine: @daemon_machine.map(machine => Int(machine)) }
}

pub fn Shape.world(self) -> World {
  setup = @setup()
  var world =
    World(setup, if @found is some(found) { found.census(setup) } else { all_at_home(setup) })
  world.load = @load
  world
}

fn Found.census(self, setup: Setup) -> Census {
  machines_on = List.filled_by(3, at => setup.daemon_machine == at or not @is_off[at])
  services_running_on: List<Int?> = List.filled_by(6, at => {
    machine = match @services[at] {
      :at_home => setup.services[at].home
      :stopped => return none
      :on(position) => Int(position)
    }

    if machines_on[machine] { some(machine) } else { none }
  })

  Census { machines_on, services_running_on }
}

// On battery there's always plenty of time, but with `gathering` it's due at once.
pub type Situation = mains | battery | gathering

// There's little spare memory, so that services compete for it, and no bar ends.
pub fn Shape.crowded_world(self, situation: Situation) -> World {
  var machines = @machines
  for edit machine in machines { machine.spare = machine.spare % 5 }
  var setup = Shape { ..self, machines, ride_through: 3, retry_wait: @retry_wait % 4 }.setup()
  setup.policy.forget_time = 100_000
  if situation == :gathering { setup.policy.gather_ahead = 100_000 }
  World(setup, all_at_home(setup))
}
