// Decides what a small cluster moves, stops and powers off as its backup battery drains, and how it
// recovers. The caller keeps the clock, reads the battery and runs the commands.

import ./planning/cluster { BadSetup, Cluster, Seconds, Setup }
import ./planning/goals { Goals }
import ./planning/ledger { BadCensus, Census, Ledger, MachineState, Order, ServiceState }
import ./planning/power { Power, Reading, seconds_left }
import ./planning/proposals { Conditions, propose }
import ./planning/restart
import ./planning/timetable { Plan, Timetable }

pub type BadReading = clock_went_back

pub type Planner {
  cluster: Cluster,
  timetable: Timetable,
  ledger: Ledger,
  goals: Goals,
  power: Power = Power {},
  now: Seconds = 0,
}

// Begins from what's running now, which may be anything from the whole cluster to nothing.
export fn Planner.new(setup: Setup, census: Census) -> Planner fails BadSetup | BadCensus {
  cluster = Cluster(setup)
  ledger = Ledger(cluster, census)
  Planner { cluster, timetable: Timetable(cluster), ledger, goals: Goals(ledger) }
}

// Takes a reading, and returns the orders to carry out now. Call it at least once in every
// `poll_time`. Each order is given once, so keep trying until it's done, and then confirm it.
export fn Planner.step(edit self, reading: Reading) -> List<Order> fails BadReading {
  if reading.now < @now { fail :clock_went_back }
  @now = reading.now
  left = seconds_left(reading.charge, @draw(reading))
  @power = @power.after(reading, left, @cluster.policy.steady_time)

  plan = @plan()
  may_restart = @may_restart(reading)
  if plan is some(due) { @goals.follow(@cluster, @ledger, due, @now) }
  if may_restart { @goals.recover(@cluster, @ledger, @now) }

  conditions = Conditions {
    now: @now,
    is_last_call: plan is some(due) and @now >= due.power_off_at,
    may_restart,
    seconds_left: if plan is some(due) { due.empty_at - @now } else { left },
    shutdown_time: @timetable.shutdown_time,
  }

  orders = @ledger.issue(@cluster, propose(@cluster, @ledger, @goals, conditions), @now)
  @goals.note_moves(orders)
  orders
}

// Reports that an order's action is complete, however late. Returns false, and changes nothing, if
// the order is unknown, was confirmed already, or has been overtaken by a later one.
export fn Planner.confirm(edit self, order_id: Int) -> Bool { @ledger.confirm(order_id) }

// Returns when things are due, going by the last reading, or none unless that was on battery.
export fn Planner.plan(self) -> Plan? {
  if @power.mains_since is none { @timetable.plan(try @power.outage) } else { none }
}

export fn Planner.services(self) -> [ServiceState] { @ledger.services }
export fn Planner.machines(self) -> [MachineState] { @ledger.machines }

// Returns the least charge, in milliwatt-hours, at which anything restarts. Check at startup that
// the battery holds this much, since otherwise nothing ever will.
export fn Planner.restart_charge(self) -> Int {
  restart.charge_needed(@cluster, @timetable.shutdown_time, 0)
}

fn Planner.may_restart(self, reading: Reading) -> Bool {
  @power.is_steady(reading.now, @cluster.policy.steady_time)
    and reading.charge >= restart.charge_needed(@cluster, @timetable.shutdown_time, reading.draw)
}

// Many batteries report 0 for a light load, which mustn't be taken to mean that they last forever.
fn Planner.draw(self, reading: Reading) -> Int {
  if reading.draw > 0 { return reading.draw }

  var watts = Int(@cluster.policy.other_watts)
  for at, machine in @cluster.machines {
    if @ledger.machines[at] is not :off { watts += machine.watts }
  }

  max(watts, 1)  // With everything off, there's nothing left to plan for.
}
