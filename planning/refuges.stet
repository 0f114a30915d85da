// Finds a refuge for each service that's kept up, but couldn't start on the target that it has. It
// never stops a service in order to move it.

import ./draft { Draft }
import ./gather { is_in_use }
import ./ledger { Placement }
import ./precedence { Bid }

// Returns new targets, in which each such service has the first of its machines that has room.
pub fn find_first_refuges(draft: Draft, is_kept_up: [Bool]) -> List<Int?> {
  claim only_moves_kept_up(result, draft.targets, is_kept_up)

  run_rounds(draft, is_kept_up, :essentials_first, :last_resort)
}

// Does the same after gathering, when each takes the machine that adds the least watts.
pub fn find_cheapest_refuges(draft: Draft, is_kept_up: [Bool], is_held_off: [Bool]) -> List<Int?> {
  claim only_moves_kept_up(result, draft.targets, is_kept_up)

  // Who is leaving a machine for good only shows once all have had their turn.
  var outlook = Outlook { is_held_off, departures: [] }
  trial = run_rounds(draft, is_kept_up, :least_watts(outlook), :wait_out_bar(outlook))
  for at, target in draft.targets {
    if target is some(machine)
        and trial[at] != machine
        and (trial[at] is none or draft.is_barred(at, machine)) {
      outlook.departures.push(Placement { service: at, machine })
    }
  }

  if outlook.departures.is_empty() { return trial }
  run_rounds(draft, is_kept_up, :least_watts(outlook), :wait_out_bar(outlook))
}

spec fn only_moves_kept_up(after: [Int?], before: [Int?], is_kept_up: [Bool]) -> Bool {
  after.size == before.size
    and every at, target in after { target == before[at] or is_kept_up.get(at) == true }
}

// What a service with no place may take in a round.
type Round =
  // An essential one takes free room, and the others wait.
  | essentials_first
  // The others have their turn, and an essential one may outbid them.
  | last_resort
  // After gathering, only essential ones are left. Each takes what adds the least watts.
  | least_watts(Outlook)
  // That may now be a machine that it's barred from, which then stays on for it.
  | wait_out_bar(Outlook)

// These are no reason for a machine to be on, though they may still have it as their target.
data Outlook { is_held_off: [Bool], departures: List<Placement> }

// The usual round runs twice, since its second run hands out the room that its first took back.
fn run_rounds(before: Draft, is_kept_up: [Bool], usual: Round, last: Round) -> List<Int?> {
  claim only_moves_kept_up(result, before.targets, is_kept_up)

  var draft = copy before
  for round in [usual, usual, last] {
    for at in before.cluster.start_order {
      if not is_kept_up[at] { continue }
      review_target(edit draft, at)
      has_turn = round is not :essentials_first or draft.cluster.is_essential(at)
      if not has_turn or draft.targets[at] is not none or not draft.has_placed_needs(at) {
        continue
      }

      // One that only lost its place for want of its storage has it back.
      draft.targets[at] = if before.targets[at] is some(machine)
          and could_start(draft, at, machine) {
        machine
      } else {
        choose(draft, at, round)
      }
    }
  }

  draft.targets
}

// Takes a service's target away if it has to start there, and couldn't.
//
// One that can stay up has no need of room yet, so its move is only called off if the machine has
// died. But while there's no room for that move, it takes none from those that come after it.
fn review_target(edit draft: Draft, service: Int) {
  machine = draft.targets[service] else return
  if draft.ledger.services[service].active_on() is some(place)
      and not draft.ledger.is_interrupted[service] {
    if draft.ledger.machines[machine] is not :on {
      draft.targets[service] = place
    } else if machine != place and not draft.is_open(service, machine, :keep) {
      draft.precedence.hold_up(service)
    }
  } else if not draft.has_placed_needs(service) or not could_start(draft, service, machine) {
    draft.targets[service] = none
  }
}

// The census may have found a service where it isn't allowed. That will do as its target for as
// long as it's up, but it's never started there.
fn could_start(draft: Draft, service: Int, machine: Int) -> Bool {
  draft.cluster.services[service].can_run_on(machine) and draft.is_open(service, machine, :keep)
}

fn choose(draft: Draft, service: Int, round: Round) -> Int? {
  var hosts = draft.hosts(service)
  if round is not :wait_out_bar(_) {
    hosts.retain(machine => not draft.is_barred(service, machine))
  }

  match round {
    :essentials_first => first_with_room(draft, service, hosts, :take_free)
    :last_resort => first_with_room(draft, service, hosts, :last_resort)
    :least_watts(outlook) | :wait_out_bar(outlook) =>
      cheapest_with_room(draft, service, hosts, outlook)
  }
}

fn first_with_room(draft: Draft, service: Int, hosts: [Int], bid: Bid) -> Int? {
  hosts.first_where(machine => draft.has_room(service, machine, :refuge, bid))
}

// It only waits for the room of one that's departing if that saves watts.
fn cheapest_with_room(draft: Draft, service: Int, hosts: [Int], outlook: Outlook) -> Int? {
  free_now = hosts.filter(machine => draft.has_room(service, machine, :refuge, :take_free))
  if free_now.is_empty() { return none }

  var later = copy draft
  for departure in outlook.departures {
    if later.targets[departure.service] == departure.machine {
      later.targets[departure.service] = none
    }
  }

  free_later = hosts.filter(machine => later.has_room(service, machine, :refuge, :take_free))
  for at, is_held_off in outlook.is_held_off {
    if is_held_off { later.targets[at] = none }
  }

  free_later.min_by(machine => (added_watts(later, machine), not free_now.has(machine)))
}

fn added_watts(draft: Draft, machine: Int) -> Int {
  if is_in_use(draft.cluster, draft.targets, machine) {
    0
  } else {
    draft.cluster.machines[machine].watts
  }
}
