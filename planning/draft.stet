// Targets that are being worked out, and the questions that both placers ask about them.
//
// making_do.stet shares the room out when a restart is allowed, and may stop a service to move it.
// refuges.stet runs after it, whatever the power is like, and only places what a failure has left
// with nowhere to start.

import ./cluster { Cluster, Seconds }
import ./ledger { Ledger, Placement }
import ./precedence { Bid, Precedence }
import ./room { Occupancy, Purpose }

pub data Draft {
  cluster: read Cluster,
  ledger: read Ledger,
  targets: List<Int?>,
  precedence: Precedence,
  now: Seconds,
}

// Returns the machines that a service may be sent to and that are on, in its own order. Only an
// essential one is ever sent away from its home.
pub fn Draft.hosts(self, service: Int) -> List<Int> {
  var machines: List<Int> = [@cluster.services[service].home]
  if @cluster.is_essential(service) { machines += @cluster.services[service].can_move_to }
  machines.retain(machine => @ledger.machines[machine] is :on)
  machines
}

pub fn Draft.has_placed_needs(self, service: Int) -> Bool {
  @cluster.services[service].needs.all(need => @targets[need] is not none)
}

pub fn Draft.is_barred(self, service: Int, machine: Int) -> Bool {
  @ledger.bars(@cluster, service, machine, @now)
}

pub fn Draft.has_room(self, service: Int, machine: Int, purpose: Purpose, bid: Bid) -> Bool {
  occupancy = Occupancy { cluster: @cluster, ledger: @ledger, targets: @targets, now: @now }
  occupancy.has_room_for(
    Placement { service, machine },
    purpose,
    rival => @precedence.outbids(service, rival, bid),
  )
}

// Says whether a machine will do as a service's target.
pub fn Draft.is_open(self, service: Int, machine: Int, bid: Bid) -> Bool {
  @ledger.machines[machine] is :on
    and not @is_barred(service, machine)
    and @has_room(service, machine, :target, bid)
}
