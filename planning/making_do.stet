// Places services when a restart is allowed. They go home, and make do with other machines while
// one hasn't come back, or they're barred from it.

import ./draft { Draft }
import ./gather { loses_nothing }
import ./precedence { Bid }
import ./room { Occupancy, all_fit }

// It's complete if every machine is on and none is barred from its home, so none has to make do.
pub data Homecoming { targets: List<Int?>, is_complete: Bool }

// Sends the services home all at once, apart from those that are held off or barred. Making do
// moves one at a time, so it couldn't have two change places.
pub fn plan_homecoming(occupancy: Occupancy, is_held_off: [Bool]) -> Homecoming {
  Occupancy { cluster, ledger, targets, now } = occupancy
  if not ledger.machines.all(state => state is :on) {
    return Homecoming { targets, is_complete: false }
  }

  var homes = copy targets, is_complete = true
  for at, service in cluster.services {
    if is_held_off[at] { continue }
    if ledger.bars_from_home(cluster, at, now) {
      is_complete = false
    } else {
      homes[at] = service.home
    }
  }

  if is_complete or all_fit(cluster, homes) { return Homecoming { targets: homes, is_complete } }
  Homecoming { targets, is_complete }
}

// Returns new targets, in which essential services have had first call on the machines that are on.
// Those that are held off get no new ones.
pub fn make_do(take draft: Draft, is_held_off: [Bool]) -> List<Int?> {
  wanted = draft.cluster.start_order.filter(at => not is_held_off[at])

  // Those that can be at home come first, even before it's known whether their needs have a place.
  for at, is_off in is_held_off {
    if draft.cluster.is_essential(at) and not is_off { try_home(edit draft, at) }
  }

  // The second round hands out the room that the first took back.
  for _ in 0..2 {
    for at in wanted {
      stay_put_if_blocked(edit draft, at)
      try_anywhere(edit draft, at, :take_free)
    }
  }

  for at in wanted { try_anywhere(edit draft, at, :last_resort) }

  // Those that were outbid give way, and what's left goes to any whose home it is.
  for at in wanted {
    is_there = draft.targets[at] == draft.ledger.services[at].active_on()
    if draft.precedence.gives_way(at) and not is_there { stay_put_if_blocked(edit draft, at) }
    if draft.has_placed_needs(at) { try_home(edit draft, at) }
  }

  draft.targets
}

fn try_home(edit draft: Draft, service: Int) {
  home = draft.cluster.services[service].home
  if draft.targets[service] != home and may_send(draft, service, home, :take_free) {
    draft.targets[service] = home
  }
}

// It's only for an essential service that has no place.
fn try_anywhere(edit draft: Draft, service: Int, bid: Bid) {
  if draft.cluster.is_essential(service)
      and draft.targets[service] is none
      and draft.has_placed_needs(service) {
    hosts = draft.hosts(service)
    draft.targets[service] = hosts.first_where(machine => may_send(draft, service, machine, bid))
  }
}

// A service keeps no room where it couldn't start. If it's still up, it stays where it is.
fn stay_put_if_blocked(edit draft: Draft, service: Int) {
  machine = draft.targets[service] else return
  if not draft.has_placed_needs(service) or not draft.is_open(service, machine, :keep) {
    draft.targets[service] = draft.ledger.services[service].active_on()
  }
}

// One that's up has to stop in order to go, so it's only sent if all that stop could start again.
fn may_send(draft: Draft, service: Int, machine: Int, bid: Bid) -> Bool {
  if not draft.is_open(service, machine, bid) { return false }
  if not draft.ledger.services[service].is_active() { return true }

  before = draft.ledger.services.map(state => state.active_on())
  var after = copy before
  after[service] = machine
  loses_nothing(draft.cluster, before, after)
}
