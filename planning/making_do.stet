// Finds places for services while some machine hasn't come back, or something has failed.

import ./cluster { Cluster, Seconds }
import ./gather { is_in_use, loses_nothing }
import ./ledger { Ledger, Placement }
import ./precedence { Bid, Precedence }
import ./room { Occupancy, Purpose }

// Returns new targets for steady power, in which essential services have had first call on the
// machines that are on. Those that are held off get no new ones.
pub fn make_do(
  cluster: Cluster,
  ledger: Ledger,
  targets: [Int?],
  is_held_off: [Bool],
  precedence: Precedence,
  now: Seconds,
) -> List<Int?> {
  var draft = Draft { cluster, ledger, now, targets, precedence }
  wanted = cluster.start_order.filter(at => not is_held_off[at])

  // Those that can be at home come first, even before it's known whether their needs have a place.
  for at, service in cluster.services {
    if cluster.is_essential(at) and not is_held_off[at] {
      draft.aim_if_room(at, service.home, :take_free)
    }
  }

  // The second round hands out the room that the first took back.
  for _ in 0..2 {
    for at in wanted {
      draft.take_back_if_blocked(at)
      draft.place_if_essential(at, :take_free)
    }
  }

  for at in wanted { draft.place_if_essential(at, :last_resort) }
  for at in wanted {
    is_there = draft.targets[at] == ledger.services[at].active_on()
    if precedence.gives_way(at) and not is_there { draft.take_back_if_blocked(at) }
    if draft.has_placed_needs(at) { draft.aim_if_room(at, cluster.services[at].home, :take_free) }
  }

  draft.targets
}

// Returns new targets, whatever the power is like, for the services that are kept up but couldn't
// start on the ones that they have. Unlike `make_do`, it never stops a service in order to move it.
pub fn replace_lost_places(
  cluster: Cluster,
  ledger: Ledger,
  targets: [Int?],
  is_kept_up: [Bool],
  is_held_off: [Bool],
  is_gathered: Bool,
  precedence: Precedence,
  now: Seconds,
) -> List<Int?> {
  claim result.size == targets.size
  claim every at, target in result { target == targets[at] or is_kept_up.get(at) == true }

  draft = Draft { cluster, ledger, now, targets, precedence }
  if not is_gathered { return draft.with_lost_replaced(is_kept_up, none) }

  // Who is leaving a machine for good only shows once all have had their turn.
  var outlook = Outlook { is_held_off, leavers: [] }
  trial = draft.with_lost_replaced(is_kept_up, outlook)
  for at, target in targets {
    if target is some(machine)
        and trial[at] != machine
        and (trial[at] is none or ledger.bars(cluster, at, machine, now)) {
      outlook.leavers.push(Placement { service: at, machine })
    }
  }

  if outlook.leavers.is_empty() { trial } else { draft.with_lost_replaced(is_kept_up, outlook) }
}

// After gathering, these are no reason for a machine to be on, though they may still have it as
// their target.
data Outlook { is_held_off: [Bool], leavers: List<Placement> }

// There's an outlook just if gathering has happened.
fn Draft.with_lost_replaced(self, is_kept_up: [Bool], outlook: Outlook?) -> List<Int?> {
  claim result.size == @targets.size
  claim every at, target in result { target == @targets[at] or is_kept_up.get(at) == true }

  var draft = copy self

  // The second round hands out the room that the first took back. The third is for those that
  // aren't essential, or after gathering, to keep a machine on for those that wait out a bar.
  for round in 1..=3 {
    for at in @cluster.start_order {
      if not is_kept_up[at] { continue }
      draft.take_back_if_lost(at)
      has_turn = round == 3 or @cluster.is_essential(at)
      if not has_turn or draft.targets[at] is not none or not draft.has_placed_needs(at) {
        continue
      }

      // One that only lost its place for want of its storage has it back.
      if @targets[at] is some(machine) and draft.suits(at, machine) {
        draft.targets[at] = machine
        continue
      }

      draft.targets[at] = if outlook is some(known) {
        draft.cheapest_choice(at, known, may_be_barred: round == 3)
      } else {
        draft.choices(at, if round == 3 { :last_resort } else { :take_free }).first()
      }
    }
  }

  draft.targets
}

type Draft {
  cluster: read Cluster,
  ledger: read Ledger,
  now: Seconds,
  targets: List<Int?>,
  precedence: Precedence,
}

fn Draft.place_if_essential(edit self, at: Int, bid: Bid) {
  service = @cluster.services[at]
  if not @cluster.is_essential(at) or @targets[at] is not none or not @has_placed_needs(at) {
    return
  }

  for machine in [service.home] + service.can_move_to {
    if @targets[at] is none { @aim_if_room(at, machine, bid) }
  }
}

fn Draft.aim_if_room(edit self, service: Int, machine: Int, bid: Bid) {
  if @targets[service] != machine
      and @is_open(service, machine, bid)
      and (not @ledger.services[service].is_active() or @can_move(service, machine)) {
    @targets[service] = machine
  }
}

// A service keeps no room where it couldn't start. If it's still up, it stays where it is.
fn Draft.take_back_if_blocked(edit self, service: Int) {
  machine = @targets[service] else return
  if not @has_placed_needs(service) or not @is_open(service, machine, :keep) {
    @targets[service] = @ledger.services[service].active_on()
  }
}

// A service that can stay up has no need of room yet, so its move is only called off if the machine
// has died. But while there's no room for that move, it takes none from those that come after it.
fn Draft.take_back_if_lost(edit self, service: Int) {
  machine = @targets[service] else return
  if @ledger.services[service].active_on() is some(place) and not @ledger.is_interrupted[service] {
    if @ledger.machines[machine] is not :on {
      @targets[service] = place
    } else if machine != place and not @is_open(service, machine, :keep) {
      @precedence.hold_up(service)
    }
  } else if not @has_placed_needs(service) or not @suits(service, machine) {
    @targets[service] = none
  }
}

// Returns the machines that a service could go to, in its own order.
fn Draft.choices(self, at: Int, bid: Bid, may_be_barred: Bool = false) -> List<Int> {
  service = @cluster.services[at]
  var machines: List<Int> = [service.home]
  if @cluster.is_essential(at) { machines += service.can_move_to }
  machines.filter(
    machine => @ledger.machines[machine] is :on
      and (may_be_barred or not @ledger.bars(@cluster, at, machine, @now))
      and @has_room(at, machine, :refuge, bid)
  )
}

// Returns the machine that adds the least watts. It only waits for a leaver's room to save some.
fn Draft.cheapest_choice(self, at: Int, outlook: Outlook, may_be_barred: Bool) -> Int? {
  free_now = @choices(at, :take_free, may_be_barred)
  if free_now.is_empty() { return none }

  var later = copy self
  for Placement { service, machine } in outlook.leavers {
    if later.targets[service] == machine { later.targets[service] = none }
  }

  choices = later.choices(at, :take_free, may_be_barred)
  for service, is_held_off in outlook.is_held_off {
    if is_held_off { later.targets[service] = none }
  }

  choices.min_by(machine => (later.added_watts(machine), not free_now.has(machine)))
}

fn Draft.added_watts(self, machine: Int) -> Int {
  if is_in_use(@cluster, @targets, machine) { 0 } else { @cluster.machines[machine].watts }
}

// The census may have found a service where it isn't allowed, which is then its target.
fn Draft.suits(self, service: Int, machine: Int) -> Bool {
  @cluster.services[service].can_run_on(machine) and @is_open(service, machine, :keep)
}

fn Draft.has_placed_needs(self, service: Int) -> Bool {
  @cluster.services[service].needs.all(need => @targets[need] is not none)
}

fn Draft.is_open(self, service: Int, machine: Int, bid: Bid) -> Bool {
  @ledger.machines[machine] is :on
    and not @ledger.bars(@cluster, service, machine, @now)
    and @has_room(service, machine, :target, bid)
}

fn Draft.has_room(self, service: Int, machine: Int, purpose: Purpose, bid: Bid) -> Bool {
  Occupancy { cluster: @cluster, ledger: @ledger, targets: @targets, now: @now }.has_room_for(
    Placement { service, machine },
    purpose,
    rival => @precedence.outbids(service, rival, bid),
  )
}

fn Draft.can_move(self, service: Int, machine: Int) -> Bool {
  before = @ledger.services.map(state => state.active_on())
  var after = copy before
  after[service] = machine
  loses_nothing(@cluster, before, after)
}
