import ./samples { all_at_home, closet, database, dns, games, app, mini, nas, start, stop }
import ./samples { photos, tower }

fn running_closet() -> Ledger { Ledger(Cluster(closet()), all_at_home(closet())) }

// What `issue` asks of a ledger that's used with the closet.
spec fn is_for_closet(ledger: Ledger, now: Int) -> Bool {
  cluster = Cluster(closet()) catch _ { return false }
  ledger.services.size == cluster.services.size
    and ledger.machines.size == cluster.machines.size
    and nothing_uses_what_is_stopping(cluster, ledger.services, now)
}

// Returns the order's id, if the action was allowed.
fn Ledger.propose(edit self, action: Action, now: u32) -> Int? {
  proved require is_for_closet(self, now)

  @issue(Cluster(closet()), [action], now).first()?.id
}

fn Ledger.carry_out(edit self, action: Action) {
  proved require is_for_closet(self, 0)

  expect @confirm(@propose(action, 0) else panic("refused"))
}

test "a service that's in use waits until its user has stopped" {
  var ledger = running_closet()
  expect ledger.propose(stop(database, tower), 0) is none
  expect ledger.propose(stop(app, tower), 0) == 1
  expect ledger.propose(stop(database, tower), 1) is none
  expect ledger.confirm(1)
  expect ledger.propose(stop(database, tower), 1) == 2
}

test "a user that hangs gets all of its stop time" {
  var ledger = running_closet()
  expect ledger.propose(stop(app, tower), 0) == 1
  expect ledger.propose(stop(database, tower), 30) is none
  expect ledger.propose(stop(database, tower), 31) == 2
}

test "a service that hangs starts elsewhere only once its machine is off" {
  var ledger = running_closet()
  expect ledger.propose(:power_off(mini), 0) is none
  expect ledger.propose(stop(dns, mini), 0) == 1
  expect ledger.propose(:power_off(mini), 30) is none
  expect ledger.propose(:power_off(mini), 31) == 2
  expect ledger.propose(start(dns, nas), 1000) is none
  expect ledger.confirm(2)
  expect ledger.propose(start(dns, nas), 1000) == 3
}

test "a report that's late, repeated or made up changes nothing" {
  var ledger = running_closet()
  ledger.carry_out(stop(dns, mini))
  expect ledger.propose(start(dns, mini), 0) == 2
  expect ledger.propose(stop(dns, mini), 0) == 3

  before = ledger
  expect not ledger.confirm(each(-1, 0, 1, 2, 4))
  expect ledger == before
}

test "a service starts once, however often it's proposed" {
  var ledger = running_closet()
  ledger.carry_out(stop(dns, mini))
  orders = ledger.issue(Cluster(closet()), [start(dns, nas), start(dns, tower)], 0)
  expect orders.map(order => order.action) == [start(dns, nas)]
}

test "a start waits for the service's needs, its machine and its memory" {
  var ledger = running_closet()
  for action in [stop(app, tower), stop(database, tower), stop(games, tower)] {
    ledger.carry_out(action)
  }

  ledger.carry_out(:power_off(tower))
  expect ledger.propose(start(app, nas), 0) is none
  expect ledger.propose(start(database, tower), 0) is none
  ledger.carry_out(start(database, nas))
  ledger.carry_out(start(app, nas))

  ledger.carry_out(stop(dns, mini))
  expect ledger.propose(start(dns, nas), 0) is none
}

test "a service starts only where it's allowed" {
  var ledger = running_closet()
  ledger.carry_out(stop(photos, nas))
  expect ledger.propose(start(photos, tower), 0) is none
  ledger.carry_out(start(photos, nas))
}

test "the daemon's machine is powered off last" {
  census = Census { machines_on: [false, true, true], services_running_on: List.filled(6, none) }
  var ledger = Ledger(Cluster(closet()), census)
  expect ledger.propose(:power_off(nas), 0) is none
  expect ledger.propose(:power_off(mini), 0) == 1
  expect ledger.propose(:power_on(mini), 1000) is none
  expect ledger.propose(:power_off(nas), 1000) == 2
}

test "the daemon's machine waits for one that's still booting" {
  census = Census { machines_on: [false, true, false], services_running_on: List.filled(6, none) }
  var ledger = Ledger(Cluster(closet()), census)
  expect ledger.propose(:power_on(mini), 0) == 1
  expect ledger.propose(:power_off(nas), 1000) is none
}

test "a census that doesn't fit the cluster is refused" {
  cluster = Cluster(closet())
  var census = all_at_home(closet())
  expect Ledger(cluster, Census { ..census, machines_on: [true] }) fails :wrong_machine_count
  expect Ledger(cluster, Census { ..census, services_running_on: [] }) fails :wrong_service_count

  census.machines_on[mini] = false
  census.services_running_on[dns] = each(-1, mini, 3)
  expect Ledger(cluster, census) fails :machine_is_not_on(dns)
  census.machines_on[nas] = false
  expect Ledger(cluster, census) fails :daemon_machine_is_off
}
