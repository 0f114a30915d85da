import ./cluster { Machine, Service, Setup }
import ./samples { closet, machine, mini, nas, service, tower }

const all_on = [true, true, true]
const essentials_at_home: List<Int?> = [nas, tower, tower, mini, none, none]

// Starts with each service at home, and the daemon outside the cluster.
fn gathered(machines: [Machine], services: [Service]) -> List<Int?> {
  cluster = Cluster(Setup { ..closet(), machines, services, daemon_machine: none })
  gather(cluster, services.map(each_one => some(each_one.home)), machines.map(_ => true))
}

fn roamer(home: Int, memory: u32 = 1000) -> Service {
  service(:essential, home, can_move_to: [0, 1, 2], memory: memory)
}

test "the closet's essential services fit on the machine that has the disks" {
  expect gather(Cluster(closet()), essentials_at_home, all_on) == [nas, nas, nas, nas, none, none]
}

test "if they don't all fit, the hungriest machine is the one that's emptied" {
  var setup = closet()
  setup.machines[nas].memory = 3000
  expect gather(Cluster(setup), essentials_at_home, all_on) == [nas, nas, nas, mini, none, none]
}

test "an idle machine that draws less is used, but only if it's on" {
  cluster = Cluster(Setup { ..closet(), services: [roamer(tower)], daemon_machine: none })
  expect gather(cluster, [tower], all_on) == [mini]
  expect gather(cluster, [tower], [true, true, false]) == [nas]
}

test "the daemon's machine stays on anyway, so it costs nothing to use" {
  cluster = Cluster(Setup { ..closet(), services: [roamer(mini)], daemon_machine: tower })
  expect gather(cluster, [mini], all_on) == [tower]
}

test "two small machines give way to a larger one that draws less than both" {
  machines = [machine(40, 1000), machine(40, 1000), machine(60, 2000)]
  expect gathered(machines, [roamer(0), roamer(1)]) == [2, 2]
}

test "nothing moves unless that saves power" {
  machines = [machine(40, 1000), machine(40, 1000), machine(80, 2000)]
  expect gathered(machines, [roamer(0), roamer(1)]) == [0, 1]
}

test "large services are placed before small ones" {
  machines = [machine(100, 9000), machine(10, 3000), machine(10, 2000)]
  expect gathered(machines, [roamer(0, 2000), roamer(0, 3000)]) == [2, 1]
}

type Position = Int where 0 <= it <= 2
type SmallWatts = Int where 1 <= it <= 9
data Shape { watts: SmallWatts, spare_slots: Position }
data Tenant { home: Position, also: Position, and_also: Position }

// Tries every set of machines to keep, and every way to place the services that must then move.
fn least_watts(shapes: [Shape], tenants: [Tenant]) -> Int {
  var least = shapes.sum(shape => shape.watts)
  for kept in 0..8 {
    is_kept = [kept % 2 == 1, kept / 2 % 2 == 1, kept / 4 == 1]
    movers = tenants.filter(tenant => not is_kept[tenant.home])
    for way in 0..2.pow(movers.size) {
      var arrivals = [0, 0, 0]
      for at, mover in movers {
        arrivals[if way / 2.pow(at) % 2 == 0 { mover.also } else { mover.and_also }] += 1
      }

      if [0, 1, 2].all(at => arrivals[at] <= if is_kept[at] { shapes[at].spare_slots } else { 0 }) {
        least = min(least, [0, 1, 2].sum(at => if is_kept[at] { shapes[at].watts } else { 0 }))
      }
    }
  }

  least
}

test "with three machines and services of one size, no other choice draws less" (
  shapes: [Shape; 3],
  drawn: [Tenant?; 6],
) {
  tenants = drawn.filter_map(tenant => tenant)
  slots = [0, 1, 2].map(at => tenants.count(tenant => tenant.home == at) + shapes[at].spare_slots)
  places = gathered(
    [0, 1, 2].map(at => machine(u32(shapes[at].watts), u32(slots[at] * 1000))),
    tenants.map(tenant => service(:essential, tenant.home, [], [tenant.also, tenant.and_also])),
  )

  for at, tenant in tenants {
    expect places[at] is some(place) and [tenant.home, tenant.also, tenant.and_also].has(place)
  }

  expect [0, 1, 2].all(at => places.count(place => place == at) <= slots[at])
  expect [0, 1, 2].sum(at => if places.has(some(at)) { shapes[at].watts } else { 0 })
    == least_watts(shapes, tenants)
}
