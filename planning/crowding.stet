// Keeps a restart from giving away memory that an essential service is about to use.
//
// Targets can't settle that. They count on each guest leaving, and it may be slow to, or hang.

import ./cluster { Cluster, Seconds }
import ./goals { Goals }
import ./ledger { Ledger, Placement }

// A machine's free memory as it is, and as it will be once those that are leaving have stopped.
data Room { now: Int, later: Int }

// Returns the services that could start, but aren't essential and would crowd out one that is.
pub fn find_crowders(
  cluster: Cluster,
  ledger: Ledger,
  goals: Goals,
  is_leaving: [Bool],
  now: Seconds,
) -> Set<Int> {
  var rooms = room_beside_essentials(cluster, ledger, goals, is_leaving, now)
  var crowders = Set<Int>()
  for at, service in cluster.services {
    machine = goals.targets[at] else continue
    if cluster.is_essential(at)
        or service.needs.any(need => is_leaving[need])
        or not ledger.may_start(cluster, Placement { service: at, machine }, now) {
      continue
    }

    edit room = rooms[machine]
    if service.memory <= min(room.now, room.later) {
      room = Room { now: room.now - service.memory, later: room.later - service.memory }
    } else {
      crowders.add(at)
    }
  }

  crowders
}

// Returns each machine's room, less what's kept for essential services that are on their way there.
// None is kept for one that waits for a hung command, or that wouldn't fit anyway.
fn room_beside_essentials(
  cluster: Cluster,
  ledger: Ledger,
  goals: Goals,
  is_leaving: [Bool],
  now: Seconds,
) -> List<Room> {
  var rooms = cluster.machines.map(machine => Room { now: machine.memory, later: machine.memory })
  for at, state in ledger.services {
    machine = state.machine() else continue
    is_going = is_leaving[at] or (state is :stopping(_) and not state.is_hung(now))
    rooms[machine].now -= cluster.services[at].memory
    if not is_going { rooms[machine].later -= cluster.services[at].memory }
  }

  var will_run = List.filled(is_leaving.size, false)
  var waits_for_a_stop = List.filled(is_leaving.size, false)
  for at in cluster.start_order {
    (service, state) = (cluster.services[at], ledger.services[at])
    machine = goals.targets[at] else continue
    if not cluster.is_essential(at) or goals.is_held_off[at] or state.is_hung(now) { continue }

    edit room = rooms[machine]
    if state.is_active() and not is_leaving[at] {
      will_run[at] = true
    } else if service.needs.all(need => will_run[need]) and service.memory <= room.later {
      will_run[at] = true
      waits_for_a_stop[at] =
        state is not :stopped or service.needs.any(need => waits_for_a_stop[need])
      room.later -= service.memory
      if not waits_for_a_stop[at] and service.memory <= room.now { room.now -= service.memory }
    }
  }

  rooms
}
