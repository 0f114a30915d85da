import random
import ./cluster { Machine, Service, Setup }
import ./samples { closet, machine, mini, nas, service, tower }

const all_on = [true, true, true]
const essentials_at_home: List<Int?> = [tower, tower, none, nas, mini, none]

// Starts with each service at home, and the daemon outside the cluster.
fn gathered(machines: [Machine], services: [Service]) -> List<Int?> {
  cluster = Cluster(Setup { ..closet(), machines, services, daemon_machine: none })
  gather(cluster, services.map(each_one => some(each_one.home)), machines.map(_ => true))
}

fn roamer(home: Int, memory: u32 = 1000) -> Service {
  service(:essential, home, can_move_to: [0, 1, 2], memory: memory)
}

test "the closet's essential services fit on the machine that has the disks" {
  expect gather(Cluster(closet()), essentials_at_home, all_on) == [nas, nas, none, nas, nas, none]
}

test "if the essential services don't fit on one machine, the hungriest machine is the one that's emptied" {
  var setup = closet()
  setup.machines[nas].memory = 3000
  expect gather(Cluster(setup), essentials_at_home, all_on) == [nas, nas, none, nas, mini, none]
}

test "an idle machine that draws less is used, but only if it's on" {
  cluster = Cluster(Setup { ..closet(), services: [roamer(tower)], daemon_machine: none })
  expect gather(cluster, [tower], all_on) == [mini]
  expect gather(cluster, [tower], [true, true, false]) == [nas]
}

test "the daemon's machine stays on anyway, so it costs nothing to use" {
  cluster = Cluster(Setup { ..closet(), services: [roamer(mini)], daemon_machine: tower })
  expect gather(cluster, [mini], all_on) == [tower]
}

test "two small machines give way to a larger one that draws less than both" {
  machines = [machine(40, 1000), machine(40, 1000), machine(60, 2000)]
  expect gathered(machines, [roamer(0), roamer(1)]) == [2, 2]
}

test "nothing moves unless that saves power" {
  machines = [machine(40, 1000), machine(40, 1000), machine(80, 2000)]
  expect gathered(machines, [roamer(0), roamer(1)]) == [0, 1]
}

test "large services are placed before small ones" {
  machines = [machine(100, 9000), machine(10, 3000), machine(10, 2000)]
  expect gathered(machines, [roamer(0, 2000), roamer(0, 3000)]) == [2, 1]
}

type Position = Int where 0 <= it <= 2
type SmallWatts = Int where 1 <= it <= 9
data Shape { watts: SmallWatts, spare_slots: Position }
data Tenant { home: Position, also: Position, and_also: Position }

// Tries every set of machines to keep, and every way to place the services that must then move.
fn least_watts(shapes: [Shape], tenants: [Tenant]) -> Int {
  var least = shapes.sum(shape => shape.watts)
  for kept in 0..8 {
    is_kept = [kept % 2 == 1, kept / 2 % 2 == 1, kept / 4 == 1]
    movers = tenants.filter(tenant => not is_kept[tenant.home])
    for way in 0..2.pow(movers.size) {
      var arrivals = [0, 0, 0]
      for at, mover in movers {
        arrivals[if way / 2.pow(at) % 2 == 0 { mover.also } else { mover.and_also }] += 1
      }

      if [0, 1, 2].all(at => arrivals[at] <= if is_kept[at] { shapes[at].spare_slots } else { 0 }) {
        least = min(least, [0, 1, 2].sum(at => if is_kept[at] { shapes[at].watts } else { 0 }))
      }
    }
  }

  least
}

test "with three machines and services of one size, no other choice draws less" (
  shapes: [Shape; 3],
  drawn: [Tenant?; 6],
) {
  tenants = drawn.filter_map(tenant => tenant)
  slots = [0, 1, 2].map(at => tenants.count(tenant => tenant.home == at) + shapes[at].spare_slots)
  places = gathered(
    [0, 1, 2].map(at => machine(u32(shapes[at].watts), u32(slots[at] * 1000))),
    tenants.map(tenant => service(:essential, tenant.home, [], [tenant.also, tenant.and_also])),
  )

  for at, tenant in tenants {
    expect places[at] is some(place) and [tenant.home, tenant.also, tenant.and_also].has(place)
  }

  expect [0, 1, 2].all(at => places.count(place => place == at) <= slots[at])
  expect [0, 1, 2].sum(at => if places.has(some(at)) { shapes[at].watts } else { 0 })
    == least_watts(shapes, tenants)
}

data Scene { cluster: Cluster, places: List<Int?>, is_on: List<Bool>, bars: List<Placement> }

// Has three machines, and up to twelve services to run. Generated values seldom make a tight fit,
// so this shares the services out at random, and gives each machine about the memory for its share.
fn Scene.new(seed: u64) -> Scene {
  var rng = random.new(seed), services = List<Service>(), places = List<Int?>()
  var at_home = [0, 0, 0], shares = [0, 0, 0]
  (crowded, count, is_untidy) = (rng.below(3), 1 + rng.below(12), rng.below(2) == 0)
  while places.count(place => place is not none) < count {
    (at, memory) = (services.size, rng.below(20))
    home = if rng.below(4) > 0 { crowded } else { rng.below(3) }
    ruled_out = rng.below(20)
    needs: List<Int> = if at > 0 and rng.below(3) == 0 { [rng.below(at)] } else { [] }
    services.push(
      service(:essential, home, needs, [0, 1, 2].filter(host => host != ruled_out), u32(memory))
    )

    // A census may find a service stopped, or where it isn't allowed or doesn't fit.
    found = if is_untidy { rng.below(8) } else { 7 }
    places.push(if found < 3 { some(found) } else if found == 3 { none } else { some(home) })
    at_home[home] += memory
    if found != 3 { shares[(crowded + 1 + rng.below(2)) % 3] += memory }
  }

  daemon_machine: Int? = if rng.below(4) == 0 { rng.below(3) } else { none }
  var machines = List<Machine>(), is_on = List<Bool>()
  for at in 0..3 {
    watts = 1 + rng.below(if at == crowded { 20 } else { 6 })
    machines.push(machine(u32(watts), u32(max(at_home[at], shares[at] + rng.below(4) - 1))))
    is_on.push(rng.below(8) > 0 or daemon_machine == at or places.has(some(at)))
  }

  // Half of the scenes have no bars. A service may be waiting one out where it is.
  bars = List.filled_by(rng.below(2) * rng.below(6), _ => Placement {
    service: rng.below(services.size),
    machine: rng.below(3),
  })

  Scene {
    cluster: Cluster(Setup { ..closet(), machines, services, daemon_machine }),
    places,
    is_on,
    bars,
  }
}

fn Scene.keeps_on(self, after: [Int?], host: Int) -> Bool {
  @cluster.daemon_machine == host or after.has(some(host))
}

fn Scene.watts_left_on(self, after: [Int?]) -> Int {
  [0, 1, 2].sum(at => if @keeps_on(after, at) { Int(@cluster.machines[at].watts) } else { 0 })
}

fn Scene.has_to_stop(self, after: [Int?], at: Int) -> Bool {
  after[at] is not none
    and (after[at] != @places[at]
      or @cluster.services[at].needs.any(need => @has_to_stop(after, need)))
}

// A service only leaves a machine that goes off, for one that it isn't barred from, and whatever
// stops for that can start again.
fn Scene.will_do(self, after: [Int?]) -> Bool {
  var used = [0, 0, 0]
  for at, place in after {
    if place is some(host) { used[host] += @cluster.services[at].memory }
  }

  for at, guest in @cluster.services {
    if not @has_to_stop(after, at) { continue }
    host = after[at] else return false
    is_fine = used[host] <= @cluster.machines[host].memory
      and @is_on[host]
      and (host == guest.home or guest.can_move_to.has(host))
      and guest.needs.all(need => after[need] is not none)
      and @places[at] is some(place)
      and (place == host or not @keeps_on(after, place))
      and (place == host or not @bars.has(Placement { service: at, machine: host }))

    if not is_fine { return false }
  }

  after.map(place => place is none) == @places.map(place => place is none)
}

// Tries every set of machines to keep, and every way to share the other machines' services out.
fn Scene.least_watts(self) -> Int {
  var least = @watts_left_on(@places)
  for (one, other) in [(0, 0), (1, 1), (2, 2), (0, 1), (0, 2), (1, 2)] {
    movers = List
      .filled_by(@places.size, at => at)
      .filter(at => @places[at] is some(place) and place != one and place != other)

    var after = copy @places
    for way in 0..if one == other { 1 } else { 2.pow(movers.size) } {
      for digit, at in movers {
        after[at] = if (way >> digit) % 2 == 0 { one } else { other }
      }

      if @watts_left_on(after) < least and @will_do(after) { least = @watts_left_on(after) }
    }
  }

  least
}

test "with three machines and twelve services, no placement that will do draws less" (seed: u64) {
  scene = Scene(seed)
  after = gather(scene.cluster, scene.places, scene.is_on, scene.bars)
  expect scene.will_do(after)
  expect scene.watts_left_on(after) == scene.least_watts()
}

test "the quick search's answer is kept unless another draws less" (seed: u64) {
  scene = Scene(seed)
  quick = gather_quickly(scene.cluster, scene.places, scene.is_on, scene.bars)
  after = gather(scene.cluster, scene.places, scene.is_on, scene.bars)
  expect after == quick or scene.watts_left_on(after) < scene.watts_left_on(quick)
}

test "a tight fit is found for twelve services, however many others aren't to run" {
  sizes: List<u32> = [300, 300, 200, 200] + List.filled(8, 0) + List.filled(50, 1)
  machines = [machine(120, 2000), machine(40, 400), machine(20, 600)]
  services = sizes.map(size => roamer(0, size))
  cluster = Cluster(Setup { ..closet(), machines, services, daemon_machine: none })
  places: List<Int?> = List.filled_by(sizes.size, at => if at < 12 { some(0) } else { none })
  expect gather(cluster, places, all_on)[..4] == [2, 2, 1, 1]
}

test "a machine that's off doesn't count toward the limit of three" {
  machines = [machine(120, 9000), machine(40, 5000), machine(20, 4000), machine(1, 9000)]
  services = [roamer(0, 4000), roamer(0, 3000), roamer(0, 2000)]
  cluster = Cluster(Setup { ..closet(), machines, services, daemon_machine: none })
  expect gather(cluster, [0, 0, 0], [true, true, true, false]) == [2, 1, 1]
}

test "too many services for a full search are still gathered" {
  machines = [machine(120, 100), machine(40, 30), machine(20, 30)]
  expect gathered(machines, List.filled(60, roamer(0, 1))).count(place => place == 0) == 0

  // With one more they no longer fit, which a full search would take centuries to find out.
  services = List.filled(61, roamer(0, 1))
  expect gathered(machines, services).all(place => place == 0)
}
