// Laws about whole runs of the exported calls. Nothing calls these: they're here to be proved.

import ./outage { Planner }
import ./planning/cluster { Setup }
import ./planning/failures { Subject }
import ./planning/ledger { Order }
import ./planning/power { Reading }
import ./planning/rules { runs_out_at }

// What a daemon can do to a planner.
pub type Call = step(Reading) | confirm(Int) | report(Report) | hold(Int) | release(Int)

// Each case holds the position of what's down, and the id of its run.
pub type Report = service_down(Int, Int) | machine_down(Int, Int)

// Returns the ids of all the orders that the calls give.
pub fn ids_are_never_reused(edit planner: Planner, calls: [Call]) -> List<Int> {
  claim every later in 0..result.size {
    every earlier in 0..later { result[earlier] < result[later] }
  }

  var ids = List<Int>()
  for call in calls {
    invariant planner.next_id() == (old planner).next_id() + ids.size
    invariant every at, id in ids { id == (old planner).next_id() + at }

    ids += make(edit planner, call).map(order => order.id)
  }

  ids
}

// Once an order has been confirmed or replaced, a report of it is refused, whatever comes between.
// `confirm` claims that it then changes nothing.
pub fn a_late_report_is_ignored(edit planner: Planner, id: Int, calls: [Call]) -> Bool {
  claim if (old planner).is_done_with(id) { not result }

  for call in calls {
    invariant if (old planner).is_done_with(id) { planner.is_done_with(id) }

    _ = make(edit planner, call)
  }

  planner.confirm(id)
}

pub fn a_second_report_is_ignored(edit planner: Planner, id: Int, calls: [Call]) -> Bool {
  claim not result

  planner.confirm(id) and a_late_report_is_ignored(edit planner, id, calls)
}

// Once a run has ended, in any way, a report of it is refused, whatever comes between.
pub fn a_past_run_is_not_reported(edit planner: Planner, report: Report, calls: [Call]) -> Bool {
  claim if names_past_run(report, old planner) { not result }

  for call in calls {
    invariant if names_past_run(report, old planner) { names_past_run(report, planner) }

    _ = make(edit planner, call)
  }

  send(edit planner, report)
}

pub fn a_run_is_reported_once(edit planner: Planner, report: Report, calls: [Call]) -> Bool {
  claim not result

  send(edit planner, report) and a_past_run_is_not_reported(edit planner, report, calls)
}

spec fn names_past_run(report: Report, planner: Planner) -> Bool {
  match report {
    :service_down(service, id) => planner.is_past_service_run(service, id)
    :machine_down(machine, id) => planner.is_past_machine_run(machine, id)
  }
}

// Once a failure has been reported, the same thing isn't tried until `retry_wait` after the next
// reading, whatever comes between. It returns the time of the first try, if there is one.
pub fn a_failure_is_waited_out(
  edit planner: Planner,
  setup: Setup,
  subject: Subject,
  next: Reading,
  calls: [Call],
) -> Int? {
  spec has_failed = (old planner).is_for(setup) and (old planner).failures().undated.has(subject)
  claim if has_failed and result is some(time) { time >= next.now + setup.policy.retry_wait }

  first_orders = planner.step(next) catch _ { return none }
  if tries(first_orders, subject) { return Int(next.now) }
  for call in calls {
    invariant planner.last_step() >= next.now
    invariant if has_failed {
      planner.is_for(setup)
        and planner.failures().tallies.get(subject) is some(tally)
        and tally.last_at >= next.now
    }

    orders = make(edit planner, call)
    if call is :step(reading) and tries(orders, subject) { return Int(reading.now) }
  }

  none
}

fn tries(orders: [Order], subject: Subject) -> Bool {
  orders.any(order => match subject {
    :service(placement) => order.action == :start(placement)
    :machine(machine) => order.action == :power_on(machine)
  })
}

// Once a hold is accepted, the service isn't started until it's released, whatever comes between.
// It returns whether the service was started.
pub fn a_held_service_is_not_started(edit planner: Planner, service: Int, calls: [Call]) -> Bool {
  claim if not calls.has(:release(service)) { not result }

  if not planner.hold_service(service) { return false }
  for call in calls {
    invariant if not calls.has(:release(service)) { planner.is_service_held(service) }

    orders = make(edit planner, call)
    if orders.any(order => order.action is :start(placement) and placement.service == service) {
      return true
    }
  }

  false
}

// If an outage is noticed with the shutdown time still left, every machine is told to power off
// early enough to be off before the margin. That's whatever state the planner was in, and whether
// or not anything is ever confirmed or fails. It returns false if the daemon or the power doesn't
// keep to the terms: each reading is on battery, comes within `poll_time`, and promises no more
// than `empty_at`.
pub fn machines_are_off_in_time(
  edit planner: Planner,
  setup: Setup,
  first: Reading,
  calls: [Call],
  empty_at: Int,
) -> Bool {
  spec began_in_time =
    (old planner).is_for(setup) and first.now + (old planner).shutdown_time() <= empty_at
  claim if result and began_in_time { planner.will_be_off_by(empty_at - setup.policy.margin) }

  if not step_on_battery(edit planner, first, empty_at) { return false }
  var now = first.now
  for call in calls {
    invariant planner.last_step() == now
    invariant if began_in_time {
      planner.is_for(setup) and planner.is_on_schedule(empty_at, now)
    }

    match call {
      :step(reading) => {
        if reading.now > Int(now) + setup.policy.poll_time { return false }
        if not step_on_battery(edit planner, reading, empty_at) { return false }
        now = reading.now
      }
      :confirm(id) => _ = planner.confirm(id)
      :report(report) => _ = send(edit planner, report)
      :hold(_) | :release(_) => _ = make(edit planner, call)
    }
  }

  true
}

// Both are in watt-seconds.
pub data Budget { drawn: Int, counted_on: Int }

// While the gauge is stuck, the plan never counts on energy that has already been drawn, whatever
// state the planner was in. It returns none unless every reading on battery has the first one's
// charge, mains is never steady, and the first reading and the last are on battery.
pub fn drawn_energy_is_not_counted_on(
  edit planner: Planner,
  setup: Setup,
  first: Reading,
  calls: [Call],
) -> Budget? {
  claim if (old planner).is_for(setup) and result is some(budget) {
    budget.counted_on * 10 <= max(first.charge * 36 - budget.drawn * 10, 0)
  }

  if first.is_on_mains { return none }
  var watts = planner.draw(first), now = first.now, mains_since: Int? = none, drawn = 0
  _ = planner.step(first) catch _ { return none }
  for call in calls {
    invariant planner.last_step() == now and planner.power_state().mains_since == mains_since
    invariant if (old planner).is_for(setup) {
      planner.is_for(setup)
        and planner.power_state().gauge is some(gauge)
        and planner.power_state().outage is some(estimate)
        and gauge.charge == first.charge
        and gauge.watts == watts
        and drawn <= gauge.drawn + watts * ((mains_since else now) - gauge.read_at)
        and if mains_since is none {
          gauge.read_at == now and estimate.empty_at <= runs_out_at(gauge)
        }
    }

    match call {
      :step(reading) => {
        if not reading.is_on_mains and reading.charge != first.charge { return none }
        if mains_since is none { drawn += watts * (Int(reading.now) - now) }
        if not reading.is_on_mains { watts = planner.draw(reading) }
        now = reading.now
        mains_since = if reading.is_on_mains { mains_since else Int(now) } else { none }
        if mains_since is some(since) and now - since >= setup.policy.steady_time { return none }
        _ = planner.step(reading) catch _ { return none }
      }
      :confirm(id) => _ = planner.confirm(id)
      :report(report) => _ = send(edit planner, report)
      :hold(_) | :release(_) => _ = make(edit planner, call)
    }
  }

  plan = try planner.plan()
  Budget { drawn, counted_on: (plan.empty_at - now) * watts }
}

fn step_on_battery(edit planner: Planner, reading: Reading, empty_at: Int) -> Bool {
  _ = planner.step(reading) catch _ { return false }
  planner.plan() is some(plan) and plan.empty_at <= empty_at
}

fn make(edit planner: Planner, call: Call) -> List<Order> {
  match call {
    :step(reading) => planner.step(reading) catch _ { [] }
    :confirm(id) => {
      _ = planner.confirm(id)
      []
    }
    :report(report) => {
      _ = send(edit planner, report)
      []
    }
    :hold(service) => {
      _ = planner.hold_service(service)
      []
    }
    :release(service) => {
      _ = planner.release_service(service)
      []
    }
  }
}

fn send(edit planner: Planner, report: Report) -> Bool {
  match report {
    :service_down(service, id) => planner.report_service_down(service, id)
    :machine_down(machine, id) => planner.report_machine_down(machine, id)
  }
}
