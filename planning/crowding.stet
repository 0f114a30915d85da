// Keeps a restart from giving away memory that an essential service is about to use.
//
// Targets can't settle that. They count on each guest leaving, and it may be slow to, or hang.

import ./cluster { Cluster, Seconds }
import ./goals { Goals }
import ./ledger { Ledger, Placement }
import ./room { Occupancy, Room }

// Returns the services that could start, but aren't essential and would crowd out one that is.
pub fn find_crowders(
  cluster: Cluster,
  ledger: Ledger,
  goals: Goals,
  is_leaving: [Bool],
  now: Seconds,
) -> Set<Int> {
  var starts = List<Placement>(), crowders = Set<Int>()
  for at, service in cluster.services {
    start = Placement { service: at, machine: goals.targets[at] else continue }
    if not cluster.is_essential(at)
        and not service.needs.any(need => is_leaving[need])
        and ledger.may_start(cluster, start, now) {
      starts.push(start)
    }
  }

  if starts.is_empty() { return crowders }

  occupancy = Occupancy { cluster, ledger, targets: goals.targets, now }
  var rooms = occupancy.room_beside_essentials(is_leaving, goals.is_held_off)
  for Placement { service, machine } in starts {
    memory = cluster.services[service].memory
    edit room = rooms[machine]
    if memory <= min(room.now, room.later) {
      room = Room { now: room.now - memory, later: room.later - memory }
    } else {
      crowders.add(service)
    }
  }

  crowders
}
