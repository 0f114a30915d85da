// Decides where each service should be.

import ./cluster { Cluster, Seconds }
import ./gather { gather, loses_nothing }
import ./ledger { Ledger }
import ./rules { is_up }
import ./timetable { Plan }

pub type Goals {
  // The machine that each service should run on, or none if it should be stopped.
  pub readonly targets: List<Int?>,
  // Whether each service has been up since it was last given up. If one of those is stopped, it's
  // in the middle of a move, and starting it again isn't a restart.
  pub readonly is_kept_up: List<Bool>,
  pub readonly is_gathered: Bool = false,
}

pub fn Goals.new(ledger: Ledger) -> Goals {
  Goals { targets: ledger.places(), is_kept_up: List.filled(ledger.services.size, false) }
}

pub spec fn Goals.is_given_up(self, service: Int) -> Bool {
  0 <= service < min(@targets.size, @is_kept_up.size)
    and @targets[service] is none
    and not @is_kept_up[service]
}

// Does whatever is due. None of it is undone if the estimate rises, as it does when the load falls.
pub fn Goals.follow(edit self, cluster: Cluster, ledger: Ledger, plan: Plan, now: Seconds) {
  claim @is_kept_up.size == old @is_kept_up.size
  claim every at, is_kept in @is_kept_up {
    if is_kept { (old @is_kept_up)[at] }
  }

  claim every at, stop_at in plan.stop_at {
    if now >= stop_at { @is_given_up(at) }
  }

  for service, stop_at in plan.stop_at {
    if now >= stop_at { (@targets[service], @is_kept_up[service]) = (none, false) }
  }

  // This goes ahead even if there's no time to start the services again. Calling it off would let
  // a falling estimate postpone their stops.
  if now >= plan.gather_at and not @is_gathered {
    for service, state in ledger.services {
      // What's still waiting for a restart can't have one on battery, so it needs no machine.
      if not state.is_active() and not @is_kept_up[service] { @targets[service] = none }
    }

    @targets = gather(cluster, @targets, ledger.machines.map(state => state is :on))
    @is_gathered = true
  }
}

pub fn Goals.note_what_is_up(edit self, ledger: Ledger) {
  proved require @is_kept_up.size == ledger.services.size
  claim @is_kept_up.size == old @is_kept_up.size
  claim every at, is_kept in @is_kept_up {
    if is_kept { (old @is_kept_up)[at] or is_up(ledger.services[at]) }
  }

  claim every at in 0..@is_kept_up.size {
    if (old self).is_given_up(at) { @is_given_up(at) }
  }

  for service, state in ledger.services {
    if state.is_active() and @targets[service] is not none { @is_kept_up[service] = true }
  }
}

// Sends services home. It waits for machines that are on their way up, so that a service isn't
// started only to be stopped again when one that it needs goes home.
pub fn Goals.recover(edit self, cluster: Cluster, ledger: Ledger, now: Seconds) {
  @is_gathered = false
  if ledger.machines.all(state => state is :on) {
    @targets = cluster.services.map(service => some(service.home))
  } else if ledger.machines.all(state => state.is_on_or_overdue(now)) {
    @make_do(cluster, ledger, now)
  }
}

// Some machine hasn't come back, so essential services get first call on the others.
fn Goals.make_do(edit self, cluster: Cluster, ledger: Ledger, now: Seconds) {
  // Those that can be at home come first, even before it's known whether their needs have a place.
  for at, service in cluster.services {
    if service.importance == :essential { @aim_if_room(cluster, ledger, at, service.home, now) }
  }

  // The second round hands out the room that the first took back.
  for _ in 0..2 {
    for at in cluster.start_order {
      @take_back_if_blocked(cluster, ledger, at, now)
      service = cluster.services[at]
      if service.importance != :essential or not @has_placed(service.needs) { continue }
      for machine in [service.home] + service.can_move_to {
        if @targets[at] is none { @aim_if_room(cluster, ledger, at, machine, now) }
      }
    }
  }

  for at in cluster.start_order {
    service = cluster.services[at]
    if @has_placed(service.needs) { @aim_if_room(cluster, ledger, at, service.home, now) }
  }
}

// A service keeps no room where it couldn't start. If it's still up, it stays where it is.
fn Goals.take_back_if_blocked(
  edit self,
  cluster: Cluster,
  ledger: Ledger,
  service: Int,
  now: Seconds,
) {
  machine = @targets[service] else return
  if not @has_placed(cluster.services[service].needs)
      or not @has_room(cluster, ledger, service, machine, now) {
    @targets[service] = ledger.services[service].active_on()
  }
}

fn Goals.aim_if_room(
  edit self,
  cluster: Cluster,
  ledger: Ledger,
  service: Int,
  machine: Int,
  now: Seconds,
) {
  if @targets[service] != machine
      and ledger.machines[machine] is :on
      and @has_room(cluster, ledger, service, machine, now)
      and (not ledger.services[service].is_active()
        or can_move(cluster, ledger, service, machine)) {
    @targets[service] = machine
  }
}

fn Goals.has_placed(self, services: [Int]) -> Bool {
  services.all(service => @targets[service] is not none)
}

// Says whether a service fits beside those that are meant for the machine, or have hung on it.
fn Goals.has_room(
  self,
  cluster: Cluster,
  ledger: Ledger,
  service: Int,
  machine: Int,
  now: Seconds,
) -> Bool {
  var needed = 0
  for at, state in ledger.services {
    has_hung_there = state.machine() == machine and state.has_stopped_or_timed_out(now)
    if at == service or @targets[at] == machine or has_hung_there {
      needed += cluster.services[at].memory
    }
  }

  needed <= cluster.machines[machine].memory
}

fn can_move(cluster: Cluster, ledger: Ledger, service: Int, machine: Int) -> Bool {
  before = ledger.services.map(state => state.active_on())
  var after = copy before
  after[service] = machine
  loses_nothing(cluster, before, after)
}
