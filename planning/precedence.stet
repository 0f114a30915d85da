// Says who gives way to whom when a machine has no room for all that want it. Nothing that's up on
// a machine is stopped to make room, so there are only two contests:
// - For a target, a service may outbid a rival that's only expected there. The tables `verdict` and
//   `is_firmer` have all the rules for that.
// - For a start, `find_crowders` has what isn't essential wait for what is.

import ./cluster { Cluster, Seconds }
import ./ledger { Ledger, Placement }
import ./room { Occupancy, Room }

pub type Precedence =
  // Nobody outbids anybody, so a service only gets room that's free.
  | first_come
  // A restart is allowed, and the room is being shared out. This has each service's standing.
  | ranked(List<Standing>)

pub type Standing { rank: Rank, footing: Footing }

// What a service asks for.
pub type Bid =
  // To keep the target that it has.
  | keep
  // To take another.
  | take_free
  // To take another, when it has found none with free room.
  | last_resort

// Why the room is being shared out.
pub type Occasion = restart_or_release | routine

// How much a service matters. Only the first two are essential.
type Rank =
  | barred_from_home
  | essential
  // It's stopped, and room has been kept for it, as for another try. A restart or a release ends
  // that.
  | reserved
  | up
  | stopped

// How far a service has got with its target.
type Footing =
  // It can't use the room until a hung command is confirmed.
  | held_up
  // It's still up, or didn't have this target at the last reading.
  | newcomer
  // It has been stopped for a move, and is still going to the same place.
  | under_way
  // It's stopped and has the same target as before, but isn't moving. It waits to start after a
  // failure, or for its turn in a restart.
  | waiting

type Verdict = wins | if_firmer | loses

table verdict(bid: Bid, bidder: Rank, rival: Rank) -> Verdict {
  // One that's barred from its home has first call, ahead of those that aren't up.
  _            | :barred_from_home               | :stopped                        => :wins
  :take_free   | _                               | _                               => :loses
  _            | :barred_from_home or :essential | :up or :stopped                 => :wins
  :last_resort | _                               | _                               => :loses
  :keep        | :reserved or :up or :stopped    | :barred_from_home or :essential => :loses
  :keep        | _                               | _                               => :if_firmer
}

// Services are sent home afresh at each reading, and lose that place again if it has no room. If
// that only went by their order, one could win its room while it runs, and lose it once it has
// stopped in order to move.
table is_firmer(bidder: Footing, rival: Footing) -> Bool {
  :held_up   | _         => false
  _          | :held_up  => true
  :under_way | :newcomer => true
  _          | _         => false
}

// Takes the targets that the services have just been given, and those of the last reading.
pub fn rank_services(
  occupancy: Occupancy,
  targets_before: [Int?],
  is_kept_up: [Bool],
  occasion: Occasion,
) -> Precedence {
  Occupancy { cluster, ledger, targets, now } = occupancy
  is_hung = List.filled_by(cluster.services.size, at => ledger.services[at].is_hung(now))
  is_held_up = cluster.with_users(is_hung)
  :ranked(List.filled_by(cluster.services.size, at => {
    is_up = ledger.services[at].is_active()
    is_newcomer = is_up or targets[at] != targets_before[at]
    has_kept_room = is_kept_up[at] and not is_newcomer
    rank: Rank = if cluster.is_essential(at) {
      if ledger.bars_from_home(cluster, at, now) { :barred_from_home } else { :essential }
    } else if has_kept_room and occasion == :routine {
      :reserved
    } else if is_up {
      :up
    } else {
      :stopped
    }

    footing: Footing = if is_held_up[at] {
      :held_up
    } else if is_newcomer {
      :newcomer
    } else if has_kept_room and not ledger.is_interrupted[at] {
      :under_way
    } else {
      :waiting
    }

    Standing { rank, footing }
  }))
}

// Says whether a service may count on the room that a rival is expected to take.
pub fn Precedence.outbids(self, service: Int, rival: Int, bid: Bid) -> Bool {
  :ranked(standings) = self else return false
  match verdict(bid, standings[service].rank, standings[rival].rank) {
    :wins => true
    :if_firmer => is_firmer(standings[service].footing, standings[rival].footing)
    :loses => false
  }
}

// Says whether an essential service may have taken this one's room.
pub fn Precedence.gives_way(self, service: Int) -> Bool {
  self is :ranked(standings) and verdict(:last_resort, :essential, standings[service].rank) == :wins
}

// Records that a service's move has no room, so that it keeps none from the others.
pub fn Precedence.hold_up(edit self, service: Int) {
  if edit self is :ranked(standings) { standings[service].footing = :held_up }
}

// Returns the services that a restart could start, but that aren't essential and would crowd out
// one that is. Targets can't settle that. They count on each guest leaving, and it may be slow to,
// or hang.
pub fn find_crowders(occupancy: Occupancy, is_leaving: [Bool], is_held_off: [Bool]) -> Set<Int> {
  Occupancy { cluster, ledger, targets, now } = occupancy
  var starts = List<Placement>(), crowders = Set<Int>()
  for at, service in cluster.services {
    machine = targets[at] else continue
    start = Placement { service: at, machine }
    if not cluster.is_essential(at)
        and not service.needs.any(need => is_leaving[need])
        and ledger.may_start(cluster, start, now) {
      starts.push(start)
    }
  }

  if starts.is_empty() { return crowders }

  var rooms = occupancy.room_beside_essentials(is_leaving, is_held_off)
  for Placement { service, machine } in starts {
    memory = cluster.services[service].memory
    edit room = rooms[machine]
    if memory <= min(room.now, room.later) {
      room = Room { now: room.now - memory, later: room.later - memory }
    } else {
      crowders.add(service)
    }
  }

  crowders
}
