// Works backward from the time when the battery will be empty.

import ./cluster { Cluster, Importance, Policy }
import ./power { Estimate }

// When each part of the shutdown is due, on the clock of the readings. A time may be in the past.
pub data Plan {
  empty_at: Int,
  // When essential services start to move, after which the machines that they leave are powered
  // off.
  gather_at: Int,
  // When each service is due to stop for the rest of the outage. It may stop earlier in order to
  // move, and it always waits for its users.
  stop_at: List<Int>,
  // When the machines that are still on are due to be powered off.
  power_off_at: Int,
}

// How long before the battery is empty each thing has to begin. None of it depends on the estimate
// or on where a service runs, so that no change of plan can put a stop back.
pub type Timetable {
  policy: Policy,
  services: List<Lead>,
  power_off_lead: Int,
  // How long a full shutdown takes if every service times out, including the margin.
  pub readonly shutdown_time: Int,
}

data Lead { importance: Importance, seconds: Int }

// An order is only given at a step, so each link in a chain of orders may be one poll late.
pub fn Timetable.new(cluster: Cluster) -> Timetable {
  policy = cluster.policy
  slowest_halt = cluster.machines.map(machine => machine.halt_time).max() else panic("no machines")
  power_off_lead = Int(policy.margin) + slowest_halt + policy.poll_time

  var leads = List.filled(cluster.services.size, power_off_lead), shutdown_time = power_off_lead
  for at in cluster.start_order {
    service = cluster.services[at]
    var after_it = power_off_lead
    for need in service.needs { after_it = max(after_it, leads[need]) }
    leads[at] = after_it + service.stop_time + policy.poll_time
    shutdown_time = max(shutdown_time, leads[at])
  }

  services = List.filled_by(leads.size, at => Lead {
    importance: cluster.services[at].importance,
    seconds: leads[at],
  })

  Timetable { policy, services, power_off_lead, shutdown_time }
}

pub fn Timetable.plan(self, estimate: Estimate) -> Plan {
  Plan {
    empty_at: estimate.empty_at,
    gather_at: @ahead_of_shutdown(estimate, @policy.gather_ahead),
    stop_at: @services.map(lead => @stop_at(lead, estimate)),
    power_off_at: estimate.empty_at - @power_off_lead,
  }
}

fn Timetable.stop_at(self, lead: Lead, estimate: Estimate) -> Int {
  last_chance = estimate.empty_at - lead.seconds
  ahead = match lead.importance {
    // An optional service may use a normal one, so it can't be the later of the two.
    :optional => max(@policy.shed_ahead, @policy.gather_ahead)
    :normal => @policy.gather_ahead
    :essential => return last_chance
  }

  min(last_chance, @ahead_of_shutdown(estimate, ahead))
}

// What's done early only saves power, so it waits to see whether the outage is a flicker.
fn Timetable.ahead_of_shutdown(self, estimate: Estimate, ahead: Int) -> Int {
  max(estimate.empty_at - @shutdown_time - ahead, estimate.outage_began + @policy.ride_through)
}

// Nothing in `plan` is due later than it was in `before`.
pub spec fn is_no_later(plan: Plan, before: Plan) -> Bool {
  plan.gather_at <= before.gather_at
    and plan.power_off_at <= before.power_off_at
    and plan.stop_at.size == before.stop_at.size
    and every at in 0..plan.stop_at.size { plan.stop_at[at] <= before.stop_at[at] }
}

pub proof fn less_time_postpones_nothing(timetable: Timetable, less: Estimate, more: Estimate) {
  require less.outage_began == more.outage_began and less.empty_at <= more.empty_at
  claim is_no_later(timetable.plan(less), timetable.plan(more))
}
