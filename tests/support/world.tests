// A simulated closet that carries out a planner's orders, and fails the test if one would do harm.
// It knows what's really running, and takes its rules from the spec and not from the planner.

import ../../outage { Planner }
import ../../planning/cluster { Setup }
import ../../planning/ledger { Action, Census, Order, Placement }
import ../../planning/power { Reading }
import ../../planning/samples { start }
import ./facts { Witness, depends_on, is_allowed }

// How long commands take. A late one takes three times its allowance.
pub type Pace = quick | on_the_limit | late | services_hung | all_hung

// The draw stays at full load, or falls as machines go off. An unreported one falls, but reads
// as 0.
pub type Load = constant | falling | unreported

data Job { order: Order, done_at: Int? }

// A start or a power-on that went wrong, then or later. It has no time until the next reading.
data Failure { of: Action, time: Int? }

pub type World {
  pub readonly setup: Setup,
  pub readonly planner: Planner,
  pub readonly now: Int = 0,
  // Each pair is a service, and a machine on which some process of it may exist.
  pub readonly processes: List<(Int, Int)>,
  pub readonly has_power: List<Bool>,
  pub pace: Pace = :quick,
  pub load: Load = :constant,
  // The machines that never finish booting.
  pub dead_machines: List<Int> = [],
  // The starts and power-ons that fail, when they would otherwise have finished.
  pub broken: List<Action> = [],
  failures: List<Failure> = [],
  // Every start and power-on, oldest first.
  runs: List<Order> = [],
  // The services that went down, and haven't been started since.
  fallen: List<Int> = [],
  // The services that were up when something that they use went down, and haven't been told to
  // stop.
  orphans: List<Int> = [],
  holds: List<Int> = [],
  is_ready: List<Bool>,
  told_to_stop_at: List<Int?>,
  // Stopped by an order, and not yet started again, held off or past its planned stop.
  may_be_moving: List<Bool>,
  jobs: List<Job> = [],
  pub readonly last_order: Int = 0,
  mains_since: Int? = none,
}

pub fn World.new(setup: Setup, census: Census) -> World {
  var processes = List<(Int, Int)>()
  for service, place in census.services_running_on {
    if place is some(machine) { processes.push((service, machine)) }
  }

  World {
    setup,
    planner: Planner(setup, census),
    processes,
    has_power: census.machines_on,
    is_ready: census.services_running_on.map(place => place is not none),
    told_to_stop_at: List.filled(setup.services.size, none),
    may_be_moving: setup.services.map(_ => false),
  }
}

// Starts a new daemon, which knows nothing but its census. The old one's commands have ended or
// been canceled by then, so a service that hung is found running.
pub fn World.restart_daemon(edit self, lets_commands_end: Bool) {
  while lets_commands_end and @jobs.find_where(job => job.done_at is not none) is some(at) {
    @finish(@jobs.remove(at).order)
  }

  // The daemon's own machine boots by itself.
  if @setup.daemon_machine is some(machine) { @has_power[machine] = true }
  services_running_on = List.filled_by(@setup.services.size, at => @place_of(at))
  census = Census { machines_on: @has_power, services_running_on }
  self = World {
    ..World(@setup, census),
    now: @now,
    pace: @pace,
    load: @load,
    dead_machines: @dead_machines,
    broken: @broken,
    holds: @holds,
  }

  for service in copy @holds { expect @planner.hold_service(service) }
}

pub fn World.hold(edit self, service: Int) {
  @holds.push_unique(service)
  expect @planner.hold_service(service)
}

pub fn World.release(edit self, service: Int) {
  @holds.retain(held => held != service)
  expect @planner.release_service(service)
}

pub fn World.is_held_off(self, at: Int) -> Bool {
  @holds.any(held => held == at or depends_on(@setup, at, held))
}

pub fn World.is_running(self, service: Int) -> Bool { @is_ready[service] }

pub fn World.full_load(self) -> Int {
  @setup.policy.other_watts + @setup.machines.sum(machine => Int(machine.watts))
}

pub fn World.draw(self) -> Int {
  var watts = @full_load()
  for at, machine in @setup.machines {
    if @load != :constant and not @has_power[at] { watts -= machine.watts }
  }

  watts
}

// Gives the planner a reading by which the battery would last `left` seconds. That's at the present
// draw on battery, and at full load on mains.
pub fn World.poll(edit self, is_on_mains: Bool, left: Int) {
  watts = if is_on_mains { @full_load() } else { @draw() }
  @read(is_on_mains, u32((left * watts * 10).ceil_div(36)))
}

pub fn World.read(edit self, is_on_mains: Bool, charge: u32) {
  @mains_since = if is_on_mains { @mains_since else @now } else { none }
  draw = if @load == :unreported { 0 } else { @draw() }
  orders = @planner.step(Reading { now: u32(@now), is_on_mains, charge, draw: u32(draw) })
  for edit failure in @failures { failure.time = failure.time else @now }
  for at in copy @orphans {
    if @have_all_users_gone(at) {
      expect orders.any(order => order.action is :stop(placement) and placement.service == at)
    }
  }

  for order in orders { @begin(order, charge) }
  @expect_holds_heeded()
  for failure in @failures {
    expect @is_barred(failure.of) == match failure.of {
      :start(placement) => @planner.is_service_barred(placement.service, placement.machine)
      :power_on(machine) => @planner.is_machine_barred(machine)
      :stop(_) | :power_off(_) => panic("those can't fail")
    }
  }

  if @planner.plan() is some(plan) {
    for service, stop_at in plan.stop_at {
      if @now >= stop_at { @may_be_moving[service] = false }
    }
  }
}

// What's held off is only still up for the sake of a user, and once it's down it needs a restart.
fn World.expect_holds_heeded(edit self) {
  for at in 0..@setup.services.size {
    expect @planner.is_service_held(at) == @holds.has(at)
    if not @is_held_off(at) { continue }
    if @place_of(at) is none or @told_to_stop_at[at] is not none {
      @may_be_moving[at] = false
    } else {
      expect @processes.any(
        ((user, _)) => @setup.services[user].needs.has(at) and not @has_stopped_or_timed_out(user)
      )
    }
  }
}

pub fn World.wait(edit self, seconds: Int) {
  @now += seconds
  while @jobs.find_where(job => job.done_at is some(time) and time <= @now) is some(at) {
    @finish(@jobs.remove(at).order)
  }
}

pub fn World.free_hung_commands(edit self) {
  for edit job in @jobs { job.done_at = job.done_at else @now }
}

// Its own command hasn't finished, or that of something which it needs.
fn World.is_held_up(self, at: Int) -> Bool {
  @jobs.any(
    job => job.order.action is :stop(placement) | :start(placement) and placement.service == at
  ) or @setup.services[at].needs.any(need => @is_held_up(need))
}

pub World is Witness {
  fn is_on(self, machine: Int) -> Bool {
    @has_power[machine] and not @jobs.any(job => is_about(job.order.action, machine))
  }

  fn is_barred_from(self, at: Int, machine: Int) -> Bool { @is_barred(start(at, machine)) }
}

// It's on the machine, or only waits for a hung command and may have room kept for it there.
pub fn World.takes_room(self, at: Int, machine: Int) -> Bool {
  @processes.has((at, machine)) or (@is_held_up(at) and is_allowed(@setup, at, machine))
}

// Says, for each machine, whether it has been told to power off and has hung.
pub fn World.stuck_machines(self) -> List<Bool> {
  List.filled_by(
    @has_power.size,
    at => @jobs.any(job => job.order.action == :power_off(at) and job.done_at is none),
  )
}

// Reports an order again, or one that a later order has replaced.
pub fn World.report_stale(edit self, orders_ago: Int) {
  id = @last_order - orders_ago
  if not @jobs.any(job => job.order.id == id) { expect not @planner.confirm(id) }
}

// Returns the ids that a service's runs have had, beginning with the census's 0.
fn World.service_runs(self, service: Int) -> List<Int> {
  starts = @runs.filter(run => run.action is :start(placement) and placement.service == service)
  [0] + starts.map(run => run.id)
}

fn World.machine_runs(self, machine: Int) -> List<Int> {
  [0] + @runs.filter(run => run.action == :power_on(machine)).map(run => run.id)
}

// Reports every run that has ended, whether or not it was reported before.
pub fn World.report_old_runs(edit self) {
  for service in 0..@setup.services.size {
    var ids = @service_runs(service)
    if @place_of(service) is not none { _ = ids.pop() }
    for id in ids { expect not @planner.report_service_down(service, id) }
  }

  for machine in 0..@setup.machines.size {
    var ids = @machine_runs(machine)
    if @has_power[machine] { _ = ids.pop() }
    for id in ids { expect not @planner.report_machine_down(machine, id) }
  }
}

pub fn World.place_of(self, service: Int) -> Int? {
  @processes.first_where(process => process.0 == service).map(process => process.1)
}

pub fn World.crash(edit self, service: Int) {
  machine = @place_of(service) else return
  if @told_to_stop_at[service] is none {
    @failures.push(Failure { of: :start(Placement { service, machine }), time: none })
  }

  @end_process(service)
  expect @planner.report_service_down(service, @service_runs(service).last() else 0)
}

pub fn World.kill(edit self, machine: Int) {
  if not @has_power[machine] or @setup.daemon_machine == machine { return }
  if not @jobs.any(job => job.order.action == :power_off(machine)) {
    @failures.push(Failure { of: :power_on(machine), time: none })
  }

  for (service, place) in copy @processes {
    if place == machine { @end_process(service) }
  }

  @has_power[machine] = false
  @jobs.retain(job => not is_about(job.order.action, machine))
  expect @planner.report_machine_down(machine, @machine_runs(machine).last() else 0)
}

fn World.end_process(edit self, service: Int) {
  @processes.retain(process => process.0 != service)
  @orphans.retain(at => at != service)
  @jobs.retain(
    job => not (job.order.action is :stop(other) | :start(other) and other.service == service)
  )

  if @told_to_stop_at[service] is not none { return }
  (@is_ready[service], @may_be_moving[service]) = (false, true)
  @fallen.push(service)
  for (user, _) in @processes {
    if depends_on(@setup, user, service) and @told_to_stop_at[user] is none { @orphans.push(user) }
  }
}

fn World.have_all_users_gone(self, storage: Int) -> Bool {
  @processes.all(
    process => not depends_on(@setup, process.0, storage) or @has_stopped_or_timed_out(process.0)
  )
}

// Counts back from now, until there's a gap that's long enough to forget in.
fn World.is_barred(self, action: Action) -> Bool {
  var count = 0, later = @now
  for _, failure in reverse @failures {
    if failure.of != action { continue }
    time = failure.time else continue
    if later - time >= @setup.policy.forget_time { break }
    (count, later) = (count + 1, time)
  }

  count > @setup.policy.retries
}

fn World.expect_may_try(self, action: Action) {
  expect not @is_barred(action)
  for failure in @failures {
    if failure.of == action {
      expect failure.time is some(time) and @now - time >= @setup.policy.retry_wait
    }
  }
}

fn World.has_stopped_or_timed_out(self, service: Int) -> Bool {
  not @processes.any(process => process.0 == service)
    or (@told_to_stop_at[service] is some(time)
      and @now - time > @setup.services[service].stop_time)
}

fn World.expect_users_gone(self, storage: Int) {
  for user, service in @setup.services {
    if service.needs.has(storage) { expect @has_stopped_or_timed_out(user) }
  }
}

fn World.is_steady(self) -> Bool {
  @mains_since is some(since) and @now - since >= @setup.policy.steady_time
}

// The time for a service and then all that it needs to stop, if each takes as long as it may.
fn World.chain_time(self, at: Int) -> Int {
  service = @setup.services[at]
  service.stop_time + (service.needs.map(need => @chain_time(need)).max() else 0)
}

// The charge has to feed `watts` for `seconds`, and then for a whole shutdown.
fn World.expect_time_to_shut_down(self, charge: Int, watts: Int, seconds: Int) {
  stops = List.filled_by(@setup.services.size, at => @chain_time(at)).max() else 0
  for machine in @setup.machines {
    expect charge * 36 / 10 / watts >= seconds + stops + machine.halt_time + @setup.policy.margin
  }
}

fn World.begin(edit self, order: Order, charge: Int) {
  expect order.id > @last_order
  @last_order = order.id
  if order.action is :start(_) | :power_on(_) {
    @expect_may_try(order.action)
    @runs.push(order)
  }

  match order.action {
    :stop(placement) => {
      at = placement.service
      expect @processes.has((at, placement.machine))
      @expect_users_gone(at)
      @orphans.retain(orphan => orphan != at)
      (@is_ready[at], @told_to_stop_at[at], @may_be_moving[at]) = (false, @now, true)
      @jobs.retain(job => not (job.order.action is :start(other) and other.service == at))
      @queue(order, @setup.services[at].stop_time)
    }
    :start(placement) => {
      (at, machine) = (placement.service, placement.machine)
      service = @setup.services[at]
      expect not @processes.any(process => process.0 == at)
      expect not @is_held_off(at)
      expect @is_steady() or @may_be_moving[at]
      watts = if @may_be_moving[at] { @draw() } else { @full_load() }
      @expect_time_to_shut_down(charge, watts, service.start_time)
      expect @is_on(machine)
      expect is_allowed(@setup, at, machine)
      expect service.needs.all(need => @is_ready[need] and not @orphans.has(need))
      if @fallen.has(at) { expect @have_all_users_gone(at) }
      @fallen.retain(other => other != at)

      @processes.push((at, machine))
      here = @processes.filter(process => process.1 == machine)
      expect here.sum(process => Int(@setup.services[process.0].memory))
        <= @setup.machines[machine].memory

      (@told_to_stop_at[at], @may_be_moving[at]) = (none, false)
      @queue(order, service.start_time)
    }
    :power_off(machine) => {
      for (service, place) in @processes {
        if place == machine {
          expect @has_stopped_or_timed_out(service)
          @expect_users_gone(service)
        }
      }

      @jobs.retain(job => not is_about(job.order.action, machine))
      @queue(order, @setup.machines[machine].halt_time)

      // There'll be nobody to give any more orders.
      if @setup.daemon_machine == machine {
        for other, has_power in @has_power {
          expect not has_power or @jobs.any(job => job.order.action == :power_off(other))
        }
      }
    }
    :power_on(machine) => {
      expect @is_steady() and not @has_power[machine]
      @expect_time_to_shut_down(charge, @full_load(), @setup.machines[machine].boot_time)
      @has_power[machine] = true
      @queue(order, @setup.machines[machine].boot_time)
    }
  }
}

fn is_about(action: Action, machine: Int) -> Bool {
  action == :power_off(machine) or action == :power_on(machine)
}

fn World.queue(edit self, order: Order, allowance: Int) {
  done_at: Int? = match @pace {
    _ if order.action is :power_on(machine) and @dead_machines.has(machine) => none
    :quick => @now
    :late => @now + 3 * allowance
    :all_hung => none
    :services_hung if order.action is :stop(_) | :start(_) => none
    :on_the_limit | :services_hung => @now + allowance
  }

  @jobs.push(Job { order, done_at })
}

fn World.finish(edit self, order: Order) {
  if @broken.has(order.action) {
    if order.action is :start(placement) { @crash(placement.service) }
    if order.action is :power_on(machine) { @kill(machine) }
    expect not @planner.confirm(order.id)
    return
  }

  match order.action {
    :stop(placement) => @processes.retain(process => process.0 != placement.service)
    :start(placement) => @is_ready[placement.service] = true
    :power_on(_) => {}
    :power_off(machine) => {
      @has_power[machine] = false
      @processes.retain(process => process.1 != machine)
      @jobs.retain(job => not (job.order.action is :stop(other) and other.machine == machine))
    }
  }

  expect @planner.confirm(order.id)
}
