// Chooses the machines that essential services spend an outage on.
//
// A placement is a list that gives each service's machine, or none if it isn't to run. Packing is a
// hard problem, so only a small cluster is searched fully. A larger one may miss a tight fit.

import ./cluster { Cluster }
import ./ledger { Placement }
import ./room { room_as_placed }

// Within these limits, a service that moves has two machines to choose from, so a set of machines
// can be packed in at most 2^12 ways.
const most_machines_on = 3
const most_services_to_run = 12

// Returns a placement of the same services that draws less power, or `places` if it finds none.
// Services only move to machines that are on, and that they aren't barred from.
pub fn gather(
  cluster: Cluster,
  places: [Int?],
  is_on: [Bool],
  bars: [Placement] = [],
) -> List<Int?> {
  claim has_same_services(result, places)

  var best = gather_quickly(cluster, places, is_on, bars)
  if is_on.count(is_one_on => is_one_on) > most_machines_on
      or places.count(place => place is not none) > most_services_to_run {
    return best
  }

  // Every set is tried, since two machines may be emptied together though neither can be alone.
  for is_kept in sets_to_keep(cluster, is_on) {
    // The same services stop however they're packed, so one packing can stand for them all.
    packed = pack_fully(cluster, places, is_kept, bars) else continue
    if loses_nothing(cluster, places, packed) and watts(cluster, packed) < watts(cluster, best) {
      best = packed
    }
  }

  best
}

// Returns every set of the machines that are on, as long as it has the daemon's.
fn sets_to_keep(cluster: Cluster, is_on: [Bool]) -> List<List<Bool>> {
  var sets: List<List<Bool>> = [copy is_on]
  for machine in 0..is_on.size {
    if not is_on[machine] or cluster.daemon_machine == machine { continue }
    var without = copy sets
    for edit is_kept in without { is_kept[machine] = false }
    sets += without
  }

  sets
}

// Does what `pack` does, but tries every way before it gives up. It recurses once for each service
// that moves.
fn pack_fully(cluster: Cluster, places: [Int?], is_kept: [Bool], bars: [Placement]) -> List<Int?>? {
  claim if result is some(packed) { has_same_services(packed, places) }

  var moved = copy places
  mover =
    places.find_where(place => place is some(machine) and not is_kept[machine]) else return moved
  for machine in 0..is_kept.size {
    if is_kept[machine]
        and may_move(cluster, mover, machine, bars)
        and cluster.services[mover].memory <= room_as_placed(cluster, places, machine) {
      moved[mover] = machine
      if pack_fully(cluster, moved, is_kept, bars) is some(packed) { return packed }
    }
  }

  none
}

// Empties one machine at a time, and never goes back on where it has put a service.
fn gather_quickly(
  cluster: Cluster,
  places: [Int?],
  is_on: [Bool],
  bars: [Placement],
) -> List<Int?> {
  claim has_same_services(result, places)

  hungriest_first = List
    .filled_by(is_on.size, machine => machine)
    .filter(machine => cluster.daemon_machine != machine)
    .sorted_by(machine => -Int(cluster.machines[machine].watts))

  // Dropping the hungriest machine may need two others that cost more, so each gets a turn at going
  // first.
  var best = copy places
  for first in hungriest_first {
    var is_kept = copy is_on
    for machine in [first] + copy hungriest_first {
      if not is_kept[machine] { continue }
      is_kept[machine] = false
      if pack(cluster, places, is_kept, bars) is some(packed)
          and loses_nothing(cluster, places, packed) {
        if watts(cluster, packed) < watts(cluster, best) { best = packed }
      } else {
        is_kept[machine] = true
      }
    }
  }

  best
}

fn may_move(cluster: Cluster, service: Int, machine: Int, bars: [Placement]) -> Bool {
  cluster.services[service].can_run_on(machine) and not bars.has(Placement { service, machine })
}

pub spec fn has_same_services(a: [Int?], b: [Int?]) -> Bool {
  a.size == b.size and every at in 0..a.size { (a[at] is none) == (b[at] is none) }
}

// A service stops in order to move, and so do its users. Says whether all of those could start
// again. One that the census found where it isn't allowed, doesn't fit or lacks a need couldn't.
pub fn loses_nothing(cluster: Cluster, before: [Int?], after: [Int?]) -> Bool {
  free = List.filled_by(cluster.machines.size, machine => room_as_placed(cluster, after, machine))
  var has_to_stop = List.filled(after.size, false)
  for at in cluster.start_order {
    machine = after[at] else continue
    service = cluster.services[at]
    has_to_stop[at] = before[at] != machine or service.needs.any(need => has_to_stop[need])
    can_start = service.can_run_on(machine)
      and free[machine] >= 0
      and service.needs.all(need => after[need] is not none)

    if has_to_stop[at] and not can_start { return false }
  }

  true
}

pub fn is_in_use(cluster: Cluster, places: [Int?], machine: Int) -> Bool {
  cluster.daemon_machine == machine or places.has(some(machine))
}

fn watts(cluster: Cluster, places: [Int?]) -> Int {
  var total = 0
  for at, machine in cluster.machines {
    if is_in_use(cluster, places, at) { total += machine.watts }
  }

  total
}

data Mover { service: Int, choices: List<Int> }

// Moves every service off the machines that aren't kept, and leaves the others where they are.
// Those with the fewest choices go first, and then the largest.
fn pack(cluster: Cluster, places: [Int?], is_kept: [Bool], bars: [Placement]) -> List<Int?>? {
  claim if result is some(packed) { has_same_services(packed, places) }

  var movers = List<Mover>()
  for at in 0..cluster.services.size {
    invariant every mover in movers { places.get(mover.service) is some(some(_)) }

    if places[at] is some(place) and not is_kept[place] {
      choices = List
        .filled_by(is_kept.size, machine => machine)
        .filter(machine => is_kept[machine] and may_move(cluster, at, machine, bars))

      movers.push(Mover { service: at, choices })
    }
  }

  movers.sort_by(mover => (mover.choices.size, -Int(cluster.services[mover.service].memory)))

  var packed = copy places
  var free = List.filled_by(is_kept.size, machine => room_as_placed(cluster, places, machine))
  for mover in movers {
    memory = cluster.services[mover.service].memory
    machine = try mover.choices.first_where(choice => memory <= free[choice])
    packed[mover.service] = machine
    free[machine] -= memory
  }

  packed
}
