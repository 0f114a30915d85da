// Works backward from the time when the battery will be empty.

import ./cluster { Cluster, Importance, Policy }
import ./power { Estimate }

// When each part of the shutdown is due, on the clock of the readings. A time may be in the past.
pub data Plan {
  empty_at: Int,
  // When essential services start to move, after which the machines that they leave are powered
  // off.
  gather_at: Int,
  // When each service is due to stop for the rest of the outage. It may stop earlier in order to
  // move, and it always waits for its users.
  stop_at: List<Int>,
  // When the machines that are still on are due to be powered off.
  power_off_at: Int,
}

// How long before the battery is empty each thing has to begin. None of it depends on the estimate
// or on where a service runs, so that no change of plan can put a stop back.
pub type Timetable {
  policy: Policy,
  services: List<Lead>,
  pub readonly power_off_lead: Int,
  // How long a full shutdown takes if every service times out, including the margin.
  pub readonly shutdown_time: Int,
}

data Lead { importance: Importance, seconds: Int }

// How long before the battery is empty a service's last chance to stop is.
pub spec fn Timetable.lead(self, service: Int) -> Int { @services.get(service)?.seconds else 0 }

// A service that's told to stop a poll late, and times out, is still gone by the time that what it
// needs is due to stop, and by the power-off. A power-off that's a poll late ends before the
// margin.
pub spec fn Timetable.is_long_enough_for(self, cluster: Cluster) -> Bool {
  poll_time = cluster.policy.poll_time
  @policy == cluster.policy
    and @services.size == cluster.services.size
    and 0 <= @power_off_lead <= @shutdown_time
    and every machine in cluster.machines {
      @power_off_lead >= poll_time + machine.halt_time + cluster.policy.margin
    }
    and every at, service in cluster.services {
      spare = @lead(at) - poll_time - service.stop_time
      @lead(at) <= @shutdown_time
        and spare >= @power_off_lead
        and every need in service.needs { 0 <= need < @services.size and spare >= @lead(need) }
    }
}

// An order is only given at a step, so each link in a chain of orders may be one poll late.
pub fn Timetable.new(cluster: Cluster) -> Timetable {
  claim result.is_long_enough_for(cluster)

  policy = cluster.policy
  slowest_halt = cluster.machines.map(machine => machine.halt_time).max() else panic("no machines")
  power_off_lead = Int(policy.margin) + slowest_halt + policy.poll_time

  var leads = List.filled(cluster.services.size, power_off_lead), shutdown_time = power_off_lead
  for position, at in cluster.start_order {
    invariant shutdown_time >= power_off_lead
    invariant every done in cluster.start_order[..position] {
      spare = leads[done] - policy.poll_time - cluster.services[done].stop_time
      leads[done] <= shutdown_time
        and spare >= power_off_lead
        and every need in cluster.services[done].needs {
          cluster.start_order[..position].has(need) and spare >= leads[need]
        }
    }

    service = cluster.services[at]
    var after_it = power_off_lead
    for need in service.needs { after_it = max(after_it, leads[need]) }
    leads[at] = after_it + service.stop_time + policy.poll_time
    shutdown_time = max(shutdown_time, leads[at])
  }

  services = List.filled_by(leads.size, at => Lead {
    importance: cluster.services[at].importance,
    seconds: leads[at],
  })

  Timetable { policy, services, power_off_lead, shutdown_time }
}

pub fn Timetable.plan(self, estimate: Estimate) -> Plan {
  claim result.empty_at == estimate.empty_at
  claim result.power_off_at == estimate.empty_at - @power_off_lead
  claim result.stop_at.size == @services.size
  claim every at, stop_at in result.stop_at { stop_at <= estimate.empty_at - @lead(at) }

  Plan {
    empty_at: estimate.empty_at,
    gather_at: @ahead_of_shutdown(estimate, @policy.gather_ahead),
    stop_at: @services.map(lead => @stop_at(lead, estimate)),
    power_off_at: estimate.empty_at - @power_off_lead,
  }
}

fn Timetable.stop_at(self, lead: Lead, estimate: Estimate) -> Int {
  last_chance = estimate.empty_at - lead.seconds
  ahead = match lead.importance {
    // An optional service may use a normal one, so it can't be the later of the two.
    :optional => max(@policy.shed_ahead, @policy.gather_ahead)
    :normal => @policy.gather_ahead
    :essential => return last_chance
  }

  min(last_chance, @ahead_of_shutdown(estimate, ahead))
}

// What's done early only saves power, so it waits to see whether the outage is a flicker.
fn Timetable.ahead_of_shutdown(self, estimate: Estimate, ahead: Int) -> Int {
  max(estimate.empty_at - @shutdown_time - ahead, estimate.outage_began + @policy.ride_through)
}

// Nothing in `plan` is due later than it was in `before`.
pub spec fn is_no_later(plan: Plan, before: Plan) -> Bool {
  plan.gather_at <= before.gather_at
    and plan.power_off_at <= before.power_off_at
    and plan.stop_at.size == before.stop_at.size
    and every at in 0..plan.stop_at.size { plan.stop_at[at] <= before.stop_at[at] }
}

pub proof fn less_time_postpones_nothing(timetable: Timetable, less: Estimate, more: Estimate) {
  require less.outage_began == more.outage_began and less.empty_at <= more.empty_at
  claim is_no_later(timetable.plan(less), timetable.plan(more))
}

// Each service in the chain needs the next one.
pub spec fn is_chain(chain: [Int], cluster: Cluster) -> Bool {
  every at in chain { 0 <= at < cluster.services.size }
    and every link in 1..chain.size { cluster.services[chain[link - 1]].needs.has(chain[link]) }
}

// How long the services take to stop one after another, if each is told a poll late and times out.
pub spec fn time_to_stop(chain: [Int], cluster: Cluster) -> Int {
  chain.sum(at => cluster.policy.poll_time + (cluster.services.get(at)?.stop_time else 0))
}

// The shutdown time is enough for any chain of stops, then any machine's halt, and the margin.
pub proof fn shutdown_time_covers_every_chain(
  timetable: Timetable,
  cluster: Cluster,
  chain: [Int],
) {
  require timetable.is_long_enough_for(cluster) and is_chain(chain, cluster)
  claim every machine in cluster.machines {
    timetable.shutdown_time
      >= time_to_stop(chain, cluster)
        + cluster.policy.poll_time
        + machine.halt_time
        + cluster.policy.margin
  }

  if chain.size > 0 { lead_covers_chain(timetable, cluster, chain) }
}

proof fn lead_covers_chain(timetable: Timetable, cluster: Cluster, chain: [Int]) {
  require timetable.is_long_enough_for(cluster) and is_chain(chain, cluster) and chain.size > 0
  claim timetable.lead(chain[0]) >= time_to_stop(chain, cluster) + timetable.power_off_lead

  if chain.size > 1 { lead_covers_chain(timetable, cluster, chain[1..]) }
}
