// Says who gives way to whom on steady power, when a machine has no room for all that want it.
//
// Services are sent home afresh at each reading, and lose that place again if it has no room. If
// that only went by their order, one could win its room while it runs, and lose it once it has
// stopped in order to move.

import ./cluster { Cluster, Seconds }
import ./ledger { Ledger }

// How a service stands with its target.
type Footing =
  // It can't use the room until a hung command is confirmed.
  | held_up
  // It's still running, or didn't have this target at the last reading.
  | newcomer
  // It has been stopped for a move, and is still going to the same place.
  | under_way
  | other

pub type Precedence {
  footings: List<Footing>,
  // Whether each service leaves its target to an essential one, unless it's there already. One that
  // has had room kept for it, as for another try, only does so at a restart or a release.
  pub readonly gives_way: List<Bool>,
}

// Takes the targets as they were at the last reading, and as they are now.
pub fn Precedence.new(
  cluster: Cluster,
  ledger: Ledger,
  before: [Int?],
  targets: [Int?],
  is_kept_up: [Bool],
  is_restart: Bool,
  now: Seconds,
) -> Precedence {
  is_hung = List.filled_by(cluster.services.size, at => ledger.services[at].is_hung(now))
  var footings = List<Footing>(), gives_way = List<Bool>()
  for at, is_held_up in cluster.with_users(is_hung) {
    is_newcomer = ledger.services[at].is_active() or targets[at] != before[at]
    has_kept_room = is_kept_up[at] and not is_newcomer
    gives_way.push(not cluster.is_essential(at) and (is_restart or not has_kept_room))
    footings.push(
      if is_held_up {
        :held_up
      } else if is_newcomer {
        :newcomer
      } else if has_kept_room and not ledger.is_interrupted[at] {
        :under_way
      } else {
        :other
      }
    )
  }

  Precedence { footings, gives_way }
}

pub fn Precedence.hold_up(edit self, service: Int) { @footings[service] = :held_up }

// Says whether a service keeps its target, though that leaves no room for a rival.
pub fn Precedence.is_firmer(self, cluster: Cluster, service: Int, rival: Int) -> Bool {
  if cluster.is_essential(rival) and not cluster.is_essential(service) { return false }
  match @footings[rival] {
    :held_up => @footings[service] != :held_up
    :newcomer => @footings[service] == :under_way
    :under_way | :other => false
  }
}
