// Chooses the machines that essential services spend an outage on.
//
// A placement is a list that gives each service's machine, or none if it isn't to run. Packing is a
// hard problem, so this is a quick search that may miss a tight fit.

import ./cluster { Cluster }

// Returns a placement of the same services that draws less power, or `places` if it finds none.
// Services only move to machines that are on.
pub fn gather(cluster: Cluster, places: [Int?], is_on: [Bool]) -> List<Int?> {
  claim has_same_services(result, places)

  hungriest_first = List
    .filled_by(is_on.size, machine => machine)
    .filter(machine => cluster.daemon_machine != machine)
    .sorted_by(machine => -Int(cluster.machines[machine].watts))

  // Dropping the hungriest machine may need two others that cost more, so each gets a turn at going
  // first. With three machines, that tries every set that could be the best.
  var best = copy places
  for first in hungriest_first {
    var is_kept = copy is_on
    for machine in [first] + copy hungriest_first {
      if not is_kept[machine] { continue }
      is_kept[machine] = false
      if pack(cluster, places, is_kept) is some(packed) and loses_nothing(cluster, places, packed) {
        if watts(cluster, packed) < watts(cluster, best) { best = packed }
      } else {
        is_kept[machine] = true
      }
    }
  }

  best
}

pub spec fn has_same_services(a: [Int?], b: [Int?]) -> Bool {
  a.size == b.size and every at in 0..a.size { (a[at] is none) == (b[at] is none) }
}

// A service stops in order to move, and so do its users. Says whether all of those could start
// again. One that the census found where it isn't allowed, doesn't fit or lacks a need couldn't.
pub fn loses_nothing(cluster: Cluster, before: [Int?], after: [Int?]) -> Bool {
  free = List.filled_by(cluster.machines.size, machine => cluster.free_memory(after, machine))
  var has_to_stop = List.filled(after.size, false)
  for at in cluster.start_order {
    machine = after[at] else continue
    service = cluster.services[at]
    has_to_stop[at] = before[at] != machine or service.needs.any(need => has_to_stop[need])
    can_start = service.can_run_on(machine)
      and free[machine] >= 0
      and service.needs.all(need => after[need] is not none)

    if has_to_stop[at] and not can_start { return false }
  }

  true
}

pub fn is_in_use(cluster: Cluster, places: [Int?], machine: Int) -> Bool {
  cluster.daemon_machine == machine or places.has(some(machine))
}

fn watts(cluster: Cluster, places: [Int?]) -> Int {
  var total = 0
  for at, machine in cluster.machines {
    if is_in_use(cluster, places, at) { total += machine.watts }
  }

  total
}

data Mover { service: Int, choices: List<Int> }

// Moves every service off the machines that aren't kept, and leaves the others where they are.
// Those with the fewest choices go first, and then the largest.
fn pack(cluster: Cluster, places: [Int?], is_kept: [Bool]) -> List<Int?>? {
  claim if result is some(packed) { has_same_services(packed, places) }

  var movers = List<Mover>()
  for at, service in cluster.services {
    invariant every mover in movers { places.get(mover.service) is some(some(_)) }

    if places[at] is some(place) and not is_kept[place] {
      choices = List
        .filled_by(is_kept.size, machine => machine)
        .filter(machine => is_kept[machine] and service.can_run_on(machine))

      movers.push(Mover { service: at, choices })
    }
  }

  movers.sort_by(mover => (mover.choices.size, -Int(cluster.services[mover.service].memory)))

  var packed = copy places
  var free = List.filled_by(is_kept.size, machine => cluster.free_memory(places, machine))
  for mover in movers {
    memory = cluster.services[mover.service].memory
    machine = try mover.choices.first_where(choice => memory <= free[choice])
    packed[mover.service] = machine
    free[machine] -= memory
  }

  packed
}
