// Finds places for services on steady power, while some machine hasn't come back or some service
// is barred from its home.

import ./cluster { Cluster, Seconds }
import ./gather { loses_nothing }
import ./ledger { Ledger }

// Returns new targets, in which essential services have had first call on the machines that are on.
pub fn make_do(cluster: Cluster, ledger: Ledger, targets: [Int?], now: Seconds) -> List<Int?> {
  var draft = Draft { cluster, ledger, now, targets }

  // Those that can be at home come first, even before it's known whether their needs have a place.
  for at, service in cluster.services {
    if service.importance == :essential { draft.aim_if_room(at, service.home) }
  }

  // The second round hands out the room that the first took back.
  for _ in 0..2 {
    for at in cluster.start_order {
      draft.take_back_if_blocked(at)
      service = cluster.services[at]
      if service.importance != :essential or not draft.has_placed_needs(at) { continue }
      for machine in [service.home] + service.can_move_to {
        if draft.targets[at] is none { draft.aim_if_room(at, machine) }
      }
    }
  }

  for at in cluster.start_order {
    if draft.has_placed_needs(at) { draft.aim_if_room(at, cluster.services[at].home) }
  }

  draft.targets
}

type Draft { cluster: read Cluster, ledger: read Ledger, now: Seconds, targets: List<Int?> }

fn Draft.aim_if_room(edit self, service: Int, machine: Int) {
  if @targets[service] != machine
      and @is_open(service, machine)
      and (not @ledger.services[service].is_active() or @can_move(service, machine)) {
    @targets[service] = machine
  }
}

// A service keeps no room where it couldn't start. If it's still up, it stays where it is.
fn Draft.take_back_if_blocked(edit self, service: Int) {
  machine = @targets[service] else return
  if not @has_placed_needs(service) or not @is_open(service, machine) {
    @targets[service] = @ledger.services[service].active_on()
  }
}

fn Draft.has_placed_needs(self, service: Int) -> Bool {
  @cluster.services[service].needs.all(need => @targets[need] is not none)
}

fn Draft.is_open(self, service: Int, machine: Int) -> Bool {
  @ledger.machines[machine] is :on
    and not @ledger.bars(@cluster, service, machine, @now)
    and @has_room(service, machine)
}

// Says whether a service fits beside those that are meant for the machine, or have hung on it.
fn Draft.has_room(self, service: Int, machine: Int) -> Bool {
  var needed = 0
  for at, state in @ledger.services {
    has_hung_there = state.machine() == machine and state.has_stopped_or_timed_out(@now)
    if at == service or @targets[at] == machine or has_hung_there {
      needed += @cluster.services[at].memory
    }
  }

  needed <= @cluster.machines[machine].memory
}

fn Draft.can_move(self, service: Int, machine: Int) -> Bool {
  before = @ledger.services.map(state => state.active_on())
  var after = copy before
  after[service] = machine
  loses_nothing(@cluster, before, after)
}
