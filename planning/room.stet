// Says whether a machine has room. Each answer is `Cluster.room_beside`, and they only differ in
// which services count:
// - For a start, the ledger counts all that may be running there.
// - For a placement that's only being considered, just those that it puts there count.
// - For a target, a refuge or a move, the table `counts` says which do.
// - A restart also keeps room for the essential services that are on their way.

import ./cluster { Cluster, Seconds }
import ./ledger { Ledger, Placement, ServiceState }

// Returns what's left of a machine's memory if each service is where `places` says.
pub fn room_as_placed(cluster: Cluster, places: [Int?], machine: Int) -> Int {
  cluster.room_beside(machine, at => places[at] == machine)
}

pub fn all_fit(cluster: Cluster, places: [Int?]) -> Bool {
  for machine in 0..cluster.machines.size {
    if room_as_placed(cluster, places, machine) < 0 { return false }
  }

  true
}

// What room is wanted for.
pub type Purpose =
  // A service is to have the machine as its target, and can wait there for others to leave.
  | target
  // A failure has left a service with no place, and it has to start somewhere soon.
  | refuge
  // Services that are up are about to be stopped, in order to start on the machine.
  | move

// What a service has to do with a machine.
type Stake =
  // Its stop has hung there.
  | stuck
  // It's up there, and is to stay.
  | resident
  // It has the machine as its target, but isn't up there yet.
  | expected
  // It's up there, and has another target.
  | moving_out
  // It's up or stopping there, and has no target.
  | ending
  // It has no use for the machine, or is already stopping there in order to move.
  | no_stake

fn stake_in(machine: Int, state: ServiceState, target: Int?, now: Seconds) -> Stake {
  if state.machine() != machine {
    return if target == machine { :expected } else { :no_stake }
  }

  if state.is_stuck_on(machine, now) { return :stuck }
  if target is none { return :ending }
  if target == machine {
    return if state.is_active() { :resident } else { :expected }
  }

  if state.is_active() { :moving_out } else { :no_stake }
}

table counts(stake: Stake, purpose: Purpose) -> Bool {
  :stuck or :resident or :expected | _       => true
  // Its move can wait for ever on a hung service, so the room that it would free isn't counted on.
  :moving_out                      | :refuge => true
  // It may yet hang, and then a mover would have been stopped with nowhere to start.
  :ending                          | :move   => true
  _                                | _       => false
}

// Where the services are, and where they're meant to be.
pub data Occupancy { cluster: read Cluster, ledger: read Ledger, targets: [Int?], now: Seconds }

fn Occupancy.stake(self, service: Int, machine: Int) -> Stake {
  stake_in(machine, @ledger.services[service], @targets[service], @now)
}

// Says whether a service fits on a machine. It may have the room of one that it outbids, as long as
// that one is only expected there.
pub fn Occupancy.has_room_for(
  self,
  wanted: Placement,
  purpose: Purpose,
  outbids: fn(Int) -> Bool,
) -> Bool {
  room = @cluster.room_beside(wanted.machine, at => {
    stake = @stake(at, wanted.machine)
    at == wanted.service or (counts(stake, purpose) and not (stake == :expected and outbids(at)))
  })

  room >= 0
}

// Moves wait together, since a service that moves takes its users down with it.
pub fn Occupancy.has_room_for_moves(self) -> Bool {
  var is_destination = List.filled(@cluster.machines.size, false)
  for at, state in @ledger.services {
    if state.active_on() is some(place) and @targets[at] is some(target) and target != place {
      is_destination[target] = true
    }
  }

  for machine in 0..is_destination.size {
    if is_destination[machine]
        and @cluster.room_beside(machine, at => counts(@stake(at, machine), :move)) < 0 {
      return false
    }
  }

  true
}

// A machine's free memory as it is, and as it will be once those that are leaving have stopped.
pub data Room { now: Int, later: Int }

// Returns each machine's room, less what's kept for essential services that are on their way there.
// None is kept for one that waits for a hung command, or that wouldn't fit anyway.
pub fn Occupancy.room_beside_essentials(
  self,
  is_leaving: [Bool],
  is_held_off: [Bool],
) -> List<Room> {
  var rooms = List.filled_by(@cluster.machines.size, machine => @room_on(machine, is_leaving))
  var will_run = List.filled(is_leaving.size, false)
  var waits_for_a_stop = List.filled(is_leaving.size, false)
  for at in @cluster.start_order {
    (service, state) = (@cluster.services[at], @ledger.services[at])
    machine = @targets[at] else continue
    if not @cluster.is_essential(at) or is_held_off[at] or state.is_hung(@now) { continue }

    edit room = rooms[machine]
    if state.is_active() and not is_leaving[at] {
      will_run[at] = true
    } else if service.needs.all(need => will_run[need]) and service.memory <= room.later {
      will_run[at] = true
      waits_for_a_stop[at] =
        state is not :stopped or service.needs.any(need => waits_for_a_stop[need])
      room.later -= service.memory
      if not waits_for_a_stop[at] and service.memory <= room.now { room.now -= service.memory }
    }
  }

  rooms
}

fn Occupancy.room_on(self, machine: Int, is_leaving: [Bool]) -> Room {
  later = @cluster.room_beside(machine, at => {
    state = @ledger.services[at]
    (state.active_on() == machine and not is_leaving[at]) or state.is_stuck_on(machine, @now)
  })

  Room { now: @ledger.room_on(@cluster, machine), later }
}
