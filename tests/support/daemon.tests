// A daemon that follows a script.

import ../../outage { Planner }
import ../../planning/cluster { Setup }
import ../../planning/ledger { Action, Census, Order }
import ../../planning/power { Reading }
import ../../planning/samples { all_at_home }
import ./facts { Witness }

pub type Supply = mains | battery

// It takes a reading every 5 s, and confirms each order at once, unless it's listed here.
pub type Daemon {
  pub planner: Planner,
  pub supply: Supply,
  pub charge: u32 = 90_000,
  // These are neither confirmed nor reported.
  pub hanging: List<Action> = [],
  // These are reported down at once.
  pub failing: List<Action> = [],
  orders: List<Order> = [],
  next_reading: Int = 0,
}

pub fn Daemon.new(setup: Setup, supply: Supply, census: Census? = none) -> Daemon {
  Daemon { planner: Planner(setup, census else all_at_home(setup)), supply }
}

// Returns a daemon that found everything at home, and has been given no orders up to that time.
pub fn quiet_until(time: Int, setup: Setup, supply: Supply) -> Daemon {
  var daemon = Daemon(setup, supply)
  expect daemon.run_to(time) == []
  daemon
}

// Takes the readings up to and including that time's, and returns each action with its time.
pub fn Daemon.run_to(edit self, time: Int) -> List<(Int, Action)> {
  var log = List<(Int, Action)>()
  while @next_reading <= time {
    now = @next_reading
    @next_reading += 5
    reading = Reading { now: u32(now), is_on_mains: @supply == :mains, charge: @charge, draw: 160 }
    for order in @planner.step(reading) {
      log.push((now, order.action))
      @orders.push(order)
      @carry_out(order)
    }
  }

  log
}

fn Daemon.carry_out(edit self, order: Order) {
  if @hanging.has(order.action) { return }
  expect match order.action {
    :start(placement) if @failing.has(order.action) =>
      @planner.report_service_down(placement.service, order.id)
    :power_on(host) if @failing.has(order.action) => @planner.report_machine_down(host, order.id)
    else => @planner.confirm(order.id)
  }
}

pub Daemon is Witness {
  fn is_on(self, machine: Int) -> Bool { @planner.machines()[machine] is :on }

  fn is_barred_from(self, at: Int, machine: Int) -> Bool { @planner.is_service_barred(at, machine) }
}

// Returns the machine that a service may be running on.
pub fn Daemon.place_of(self, at: Int) -> Int? { @planner.services()[at].machine() }

// Returns the id of the latest order with that action.
pub fn Daemon.id_of(self, action: Action) -> Int {
  @orders.last_where(order => order.action == action)?.id else panic("it was never ordered")
}

// Confirms the latest order with that action, which was hanging.
pub fn Daemon.finish(edit self, action: Action) { expect @planner.confirm(@id_of(action)) }

pub fn Daemon.hold(edit self, at: Int) { expect @planner.hold_service(at) }
pub fn Daemon.release(edit self, at: Int) { expect @planner.release_service(at) }

// Reports that a service's latest run has ended.
pub fn Daemon.crash(edit self, at: Int) {
  latest = @orders.last_where(order => order.action is :start(started) and started.service == at)
  expect @planner.report_service_down(at, latest?.id else 0)
}

// Reports that a machine's latest run has ended.
pub fn Daemon.kill(edit self, machine: Int) {
  latest = @orders.last_where(order => order.action == :power_on(machine))
  expect @planner.report_machine_down(machine, latest?.id else 0)
}
