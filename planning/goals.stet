// Decides where each service should be.

import ./cluster { Cluster, Seconds }
import ./conditions { Conditions }
import ./draft { Draft }
import ./gather { gather, is_in_use }
import ./leavers { find_waiting, needs_restart }
import ./ledger { Ledger }
import ./making_do { Homecoming, make_do, plan_homecoming }
import ./precedence { Occasion, Precedence, rank_services }
import ./refuges { find_cheapest_refuges, find_first_refuges }
import ./room { Occupancy }
import ./rules { adds_users, is_up, keeps_only_what_was_up }
import ./timetable { Plan }
import ./way_back { WaysBack, open_ways_back }

pub type Goals {
  // The machine that each service should run on, or none if it should be stopped.
  pub readonly targets: List<Int?>,
  // Whether each service has been up since it was last given up. If one of those is stopped, it's
  // in the middle of a move or was stopped by a failure, and starting it again isn't a restart.
  pub readonly is_kept_up: List<Bool>,
  // Whether each service was held at the last reading, or uses one that was.
  pub readonly is_held_off: List<Bool>,
  phase: Phase = :awaiting_restart,
  // Something has failed or lost its place, and what's kept up isn't all up on its target again.
  is_unsettled: Bool = false,
}

type Phase =
  // The room has yet to be shared out for a restart or a release.
  | awaiting_restart
  // Gathering has happened in this outage, and a restart hasn't been allowed since.
  | gathered(WaysBack)
  // The room has been shared out. A restart has been allowed ever since, and nothing was released.
  | restarted

// No machine stays on as a way back for these services.
fn Phase.stop_waiting_for(edit self, is_not_coming: [Bool]) {
  if edit self is :gathered(ways_back) { ways_back.stop_waiting_for(is_not_coming) }
}

pub fn Goals.new(ledger: Ledger) -> Goals {
  Goals {
    targets: ledger.places(),
    is_kept_up: List.filled(ledger.services.size, false),
    is_held_off: List.filled(ledger.services.size, false),
  }
}

pub spec fn Goals.is_given_up(self, service: Int) -> Bool {
  0 <= service < min(@targets.size, @is_kept_up.size)
    and @targets[service] is none
    and not @is_kept_up[service]
}

spec fn Goals.only_gave_up(self, before: Goals) -> Bool {
  @is_kept_up.size == before.is_kept_up.size and every at, is_kept in @is_kept_up {
    (if is_kept { before.is_kept_up[at] }) and if before.is_given_up(at) { @is_given_up(at) }
  }
}

pub fn Goals.occupancy(self, cluster: Cluster, ledger: Ledger, now: Seconds) -> Occupancy {
  Occupancy { cluster, ledger, targets: @targets, now }
}

// Gathering has left the machine with nothing to run, and nothing to wait for.
pub fn Goals.is_spare(self, cluster: Cluster, machine: Int) -> Bool {
  @phase is :gathered(ways_back)
    and not is_in_use(cluster, @targets, machine)
    and not ways_back.lead_to(machine)
}

// Brings the goals up to date for a reading.
pub fn Goals.update(
  edit self,
  cluster: Cluster,
  ledger: Ledger,
  is_held: [Bool],
  conditions: Conditions,
) {
  proved require is_held.size == cluster.services.size == ledger.services.size == @is_kept_up.size
  claim adds_users(@is_held_off, is_held, cluster)
  claim keeps_only_what_was_up(@is_kept_up, old @is_kept_up, ledger.services)
  claim if not conditions.may_restart and conditions.plan is some(plan) {
    every at, stop_at in plan.stop_at {
      if conditions.now >= stop_at { @is_given_up(at) }
    }
  }

  // Holds come first, so that the room which they free can go to others at this same reading.
  @heed_holds(cluster, ledger, is_held)
  if conditions.may_restart {
    @recover(cluster, ledger, conditions.now)
  } else {
    @ride_out(cluster, ledger, conditions)
  }

  // This comes last, since a service that's up is only kept up if it still has a target.
  @note_what_is_up(ledger)
}

// Takes the ledger as it was just before the failure. What fails was up, even if no step saw that.
pub fn Goals.note_failure(edit self, ledger: Ledger) {
  proved require @is_kept_up.size == ledger.services.size

  @note_what_is_up(ledger)
  @is_unsettled = true

  // The room is shared out afresh among those that need a restart. Their users keep theirs, since
  // the next reading may allow one.
  for service, state in ledger.services {
    if needs_restart(state, @is_kept_up[service]) { @targets[service] = none }
  }
}

fn Goals.note_what_is_up(edit self, ledger: Ledger) {
  proved require @is_kept_up.size == ledger.services.size
  claim @is_kept_up.size == old @is_kept_up.size
  claim every at, is_kept in @is_kept_up {
    if is_kept { (old @is_kept_up)[at] or is_up(ledger.services[at]) }
  }

  claim every at in 0..@is_kept_up.size {
    if (old self).is_given_up(at) { @is_given_up(at) }
  }

  for service, state in ledger.services {
    if state.is_active() and @targets[service] is not none { @is_kept_up[service] = true }
  }
}

fn Goals.is_gathered(self) -> Bool { @phase is :gathered(_) }

fn Goals.await_restart(edit self) {
  if @phase is :restarted { @phase = :awaiting_restart }
}

// Makes a service wait for a restart.
fn Goals.give_up(edit self, service: Int) {
  (@targets[service], @is_kept_up[service]) = (none, false)
}

// ---- Holds ----

// Storage can't stop under its users, so they're held off with it.
fn Goals.heed_holds(edit self, cluster: Cluster, ledger: Ledger, is_held: [Bool]) {
  proved require is_held.size == cluster.services.size == ledger.services.size == @is_kept_up.size
  claim adds_users(@is_held_off, is_held, cluster)
  claim @only_gave_up(old self)

  for at, was_held_off in replace(edit @is_held_off, cluster.with_users(is_held)) {
    if was_held_off and not @is_held_off[at] { @await_restart() }
  }

  @give_up_held(cluster, ledger)
  @phase.stop_waiting_for(@is_held_off)
}

// A service that only the hold would stop keeps its target until it's told to, so that it can run
// on if it's released while it waits for its users.
pub fn Goals.give_up_held(edit self, cluster: Cluster, ledger: Ledger) {
  proved require @is_held_off.size
    == cluster.services.size
    == ledger.services.size
    == @is_kept_up.size
  claim @only_gave_up(old self)
  claim every at, state in ledger.services {
    if @is_held_off[at] and not is_up(state) { @is_given_up(at) }
  }

  for position, at in cluster.start_order {
    invariant every done in cluster.start_order[..position] {
      if @is_held_off[done] and not is_up(ledger.services[done]) { @is_given_up(done) }
    }

    if not @is_held_off[at] { continue }
    could_run_on = ledger.services[at].active_on() is some(machine)
      and @targets[at] == machine
      and cluster.services[at].needs.all(need => @targets[need] is not none)

    if not could_run_on { @give_up(at) }
  }
}

// ---- When a restart is allowed ----

// Shares out the room. It waits for machines that are on their way up, so that a service isn't
// started only to be stopped again when one that it needs goes home.
fn Goals.recover(edit self, cluster: Cluster, ledger: Ledger, now: Seconds) {
  if @is_gathered() { @phase = :awaiting_restart }
  if not ledger.all_are_on_or_overdue(now) {
    @work_around_failures(cluster, ledger, :first_come, now)
    return
  }

  Homecoming { targets, is_complete } =
    take plan_homecoming(@occupancy(cluster, ledger, now), @is_held_off)
  before = replace(edit @targets, targets)
  occasion: Occasion = if @phase is :restarted { :routine } else { :restart_or_release }
  precedence = rank_services(@occupancy(cluster, ledger, now), before, @is_kept_up, occasion)
  @phase = :restarted
  if not is_complete {
    @targets = make_do(Draft { cluster, ledger, targets: @targets, precedence, now }, @is_held_off)
  }

  @work_around_failures(cluster, ledger, precedence, now)
}

// ---- When a restart isn't allowed ----

// Takes targets away before it gives any out, so that gathering and refuges can use the room that
// was freed.
fn Goals.ride_out(edit self, cluster: Cluster, ledger: Ledger, conditions: Conditions) {
  proved require ledger.services.size == cluster.services.size
  claim @only_gave_up(old self)
  claim if conditions.plan is some(plan) {
    every at, stop_at in plan.stop_at {
      if conditions.now >= stop_at { @is_given_up(at) }
    }
  }

  now = conditions.now
  @await_restart()

  // Making do may have left a service with no place, for the sake of one that now has to wait.
  if not @is_gathered() and @has_unplaced() { @is_unsettled = true }

  // Room is only taken back once there's a use for it, since freeing it could set off a move home
  // on battery.
  if @is_unsettled or @is_gathered() {
    is_waiting = find_waiting(@occupancy(cluster, ledger, now), @is_kept_up, @is_held_off)
    @drop_waiting(cluster, ledger, is_waiting)

    // In the final shutdown, a way back ends with the final power-offs.
    if not conditions.is_shutting_down() { @phase.stop_waiting_for(is_waiting) }
  }

  // What has come due isn't undone if the estimate rises, as it does when the load falls.
  if conditions.plan is some(plan) {
    @give_up_due(plan, now)
    if now >= plan.gather_at and not @is_gathered() { @gather(cluster, ledger, now) }
  }

  @work_around_failures(cluster, ledger, :first_come, now)

  // A way back is only finished with once its services are running on their latest targets.
  if edit @phase is :gathered(ways_back) {
    ways_back.close_finished(Occupancy { cluster, ledger, targets: @targets, now })
  }
}

fn Goals.has_unplaced(self) -> Bool {
  for at, is_kept in @is_kept_up {
    if is_kept and @targets[at] is none { return true }
  }

  false
}

// A service that has to wait for a restart needs no machine and no room. If its user is still up,
// that stays where it is, since it couldn't start again.
fn Goals.drop_waiting(edit self, cluster: Cluster, ledger: Ledger, is_waiting: [Bool]) {
  claim @only_gave_up(old self)

  for at, service in cluster.services {
    if is_waiting[at] {
      @targets[at] = none
    } else if @targets[at] is not none and service.needs.any(need => is_waiting[need]) {
      @targets[at] = ledger.services[at].active_on()
    }
  }
}

fn Goals.give_up_due(edit self, plan: Plan, now: Seconds) {
  claim @only_gave_up(old self)
  claim every at, stop_at in plan.stop_at {
    if now >= stop_at { @is_given_up(at) }
  }

  for service, stop_at in plan.stop_at {
    if now >= stop_at { @give_up(service) }
  }
}

// This goes ahead even if there's no time to start the services again. Calling it off would let a
// falling estimate postpone their stops.
fn Goals.gather(edit self, cluster: Cluster, ledger: Ledger, now: Seconds) {
  proved require ledger.services.size == cluster.services.size
  claim @only_gave_up(old self)

  // First leave out all that won't run, and find the cheapest places for what has lost its own.
  @phase = :gathered(WaysBack())
  for service in 0..@targets.size {
    if @is_held_off[service] { @give_up(service) }
  }

  is_waiting = find_waiting(@occupancy(cluster, ledger, now), @is_kept_up, @is_held_off)
  @drop_waiting(cluster, ledger, is_waiting)
  @work_around_failures(cluster, ledger, :first_come, now)

  bars = ledger.failures.barred_placements(cluster.policy, now)
  gathered = gather(cluster, @targets, ledger.machines.map(state => state is :on), bars)
  @phase = :gathered(open_ways_back(ledger, @targets, gathered))
  @targets = gathered
}

// ---- Whatever the power is like ----

fn Goals.work_around_failures(
  edit self,
  cluster: Cluster,
  ledger: Ledger,
  precedence: Precedence,
  now: Seconds,
) {
  claim @is_kept_up == old @is_kept_up
  claim every at in 0..@is_kept_up.size {
    if (old self).is_given_up(at) { @is_given_up(at) }
  }

  if not @is_unsettled { return }
  draft = Draft { cluster, ledger, targets: copy @targets, precedence, now }
  @targets = if @is_gathered() {
    find_cheapest_refuges(draft, @is_kept_up, @is_held_off)
  } else {
    find_first_refuges(draft, @is_kept_up)
  }

  for at, state in ledger.services {
    is_in_place = state.is_active() and state.machine() == @targets[at]
    if @is_kept_up[at] and (ledger.is_interrupted[at] or not is_in_place) { return }
  }

  @is_unsettled = false
}
