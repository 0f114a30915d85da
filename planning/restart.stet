// Says how much charge a restart has to wait for.

import ./cluster { Cluster, Watts }
import ./rules

// Returns the milliwatt-hours that it takes to finish the slowest boot or start, and then to shut
// down. The draw of a cluster that's mostly off is no guide to that, so it assumes full load.
pub fn charge_needed(cluster: Cluster, shutdown_time: Int, draw: Watts) -> Int {
  proved require shutdown_time >= 0
  claim every charge: u32 {
    (charge >= result)
      == rules.covers_restart(charge, max(rules.full_load(cluster), draw), cluster, shutdown_time)
  }

  var slowest = 0, full_load = Int(cluster.policy.other_watts)
  for service in cluster.services {
    invariant slowest == 0 or any done in cluster.services { done.start_time == slowest }

    slowest = max(slowest, service.start_time)
  }

  for at, machine in cluster.machines {
    invariant every done in cluster.services { done.start_time <= slowest }
    invariant every done in cluster.machines[..at] { done.boot_time <= slowest }
    invariant slowest == 0
      or any done in cluster.services { done.start_time == slowest }
      or any done in cluster.machines { done.boot_time == slowest }

    slowest = max(slowest, machine.boot_time)
    full_load += machine.watts
  }

  spec watts = max(full_load, draw)
  prove watts == max(rules.full_load(cluster), draw) and watts >= 0

  // A need too large for an Int is as far beyond any battery as the largest Int is.
  watt_seconds = max(full_load, draw).saturating_mul(slowest + shutdown_time)
  watt_seconds.saturating_mul(10).ceil_div(36)
}
