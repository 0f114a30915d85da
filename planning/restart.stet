// Says how much charge a restart has to wait for.

import ./cluster { Cluster, Watts }

// Returns the milliwatt-hours that it takes to finish the slowest boot or start, and then to shut
// down. The draw of a cluster that's mostly off is no guide to that, so it assumes full load.
pub fn charge_needed(cluster: Cluster, shutdown_time: Int, draw: Watts) -> Int {
  var slowest = 0, full_load = Int(cluster.policy.other_watts)
  for service in cluster.services { slowest = max(slowest, service.start_time) }
  for machine in cluster.machines {
    slowest = max(slowest, machine.boot_time)
    full_load += machine.watts
  }

  // A need too large for an Int is as far beyond any battery as the largest Int is.
  watt_seconds = max(full_load, draw).saturating_mul(slowest + shutdown_time)
  watt_seconds.saturating_mul(10).ceil_div(36)
}
