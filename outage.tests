import ./planning/cluster { Machine, Policy, Service }
import ./planning/ledger { Action }
import ./planning/samples { add, all_at_home, bare_closet, found_at, tied_closet }
import ./planning/samples { closet, database, disks, dns, games, app }
import ./planning/samples { machine, mini, nas, photos, service, start, stop, tower }

fn running(setup: Setup) -> Planner { Planner(setup, all_at_home(setup)) }

// At 180 W, each second takes 50 mWh.
fn battery(now: Int, left: Int) -> Reading {
  Reading { now: u32(now), is_on_mains: false, charge: u32(left * 50), draw: 180 }
}

fn mains(now: Int, left: Int) -> Reading { Reading { ..battery(now, left), is_on_mains: true } }

// Steps as a daemon would whose commands all hang.
fn Planner.hang(edit self, reading: Reading) -> List<Action> {
  @step(reading).map(order => order.action)
}

// Steps as a daemon would whose commands all finish at once.
fn Planner.obey(edit self, reading: Reading) -> List<Action> {
  orders = @step(reading)
  for order in orders { expect @confirm(order.id) }
  orders.map(order => order.action)
}

// Drains the battery at a steady rate, and returns each action with its time.
fn Planner.drain(edit self, empty_at: Int, does_hang: Bool = false) -> List<(Int, Action)> {
  var log = List<(Int, Action)>()
  for now in 0..empty_at by 5 {
    reading = battery(now, empty_at - now)
    actions = if does_hang { @hang(reading) } else { @obey(reading) }
    for action in actions { log.push((now, action)) }
  }

  log
}

test "a long outage stops services by importance, storage last, and each machine once it's empty" {
  var planner = running(tied_closet())
  expect planner.drain(3600) == [
    (2210, stop(games, tower)),
    (2810, stop(photos, nas)),
    (3410, stop(app, tower)),
    (3445, stop(database, tower)),
    (3450, :power_off(tower)),
    (3480, stop(disks, nas)),
    (3480, stop(dns, mini)),
    (3485, :power_off(mini)),
    (3515, :power_off(nas)),
  ]
}

test "the shutdown is on time even if every service hangs" {
  var planner = running(tied_closet())
  expect planner.drain(3600, does_hang: true) == [
    (2210, stop(games, tower)),
    (2810, stop(photos, nas)),
    (3410, stop(app, tower)),
    (3445, stop(database, tower)),
    (3480, stop(disks, nas)),
    (3480, stop(dns, mini)),
    (3480, :power_off(tower)),
    (3515, :power_off(mini)),
    (3515, :power_off(nas)),
  ]
}

test "a flicker stops nothing, and leaves no plan" {
  var planner = running(closet())
  expect planner.obey(battery(0, 500)) == []
  expect planner.obey(battery(25, 475)) == []
  expect planner.obey(mains(30, 475)) == []
  expect planner.plan() is none
}

test "an evening of flickers stops nothing while the battery stays full" {
  var planner = running(closet())
  for now in 0..7200 by 5 {
    reading = if now % 100 == 0 { battery(now, 3600) } else { mains(now, 3600) }
    expect planner.obey(reading) == []
  }
}

test "when the estimate collapses, storage still waits for its users" {
  var planner = running(closet())
  expect planner.hang(battery(0, 3600)) == []
  expect planner.hang(battery(5, 0))
    == [stop(app, tower), stop(games, tower), stop(dns, mini), stop(photos, nas)]
  expect planner.hang(battery(35, 0)) == []
  expect planner.hang(battery(36, 0)) == [stop(database, tower), :power_off(mini)]
  expect planner.hang(battery(67, 0)) == [stop(disks, nas), :power_off(tower)]
  expect planner.hang(battery(98, 0)) == [:power_off(nas)]
}

test "a gauge that's stuck doesn't put off the shutdown" {
  var planner = running(tied_closet())
  for now in 0..=600 by 5 { _ = planner.obey(battery(now, 600)) }
  expect planner.machines().all(state => state is :off)
}

test "a draw of 0 stands for the full load of the machines that aren't off" {
  var planner = running(closet())
  _ = planner.obey(Reading { ..battery(0, 3600), draw: 0 })
  expect planner.plan()?.empty_at == 3600
}

test "a reading from the past is refused" {
  var planner = running(closet())
  _ = planner.obey(mains(100, 3600))
  expect planner.step(battery(99, 0)) fails :clock_went_back
  expect planner.obey(mains(100, 3600)) == []
}

// The daemon's machine has booted by itself after the battery ran out.
fn cold(setup: Setup) -> Planner {
  services_running_on: List<Int?> = List.filled(setup.services.size, none)
  Planner(setup, Census { machines_on: [false, true, false], services_running_on })
}

fn Planner.is_all_at_home(self) -> Bool {
  @services() == @cluster.services.map(service => ServiceState.running(service.home))
}

test "a restart powers the machines on, and then starts storage before its users" {
  var planner = cold(closet())
  expect planner.obey(mains(0, 3600)) == []
  expect planner.obey(mains(119, 3600)) == []
  expect planner.obey(mains(120, 3600)) == [:power_on(tower), :power_on(mini)]
  expect planner.obey(mains(125, 3600))
    == [start(games, tower), start(disks, nas), start(dns, mini)]
  expect planner.obey(mains(130, 3600)) == [start(database, tower), start(photos, nas)]
  expect planner.obey(mains(135, 3600)) == [start(app, tower)]
  expect planner.is_all_at_home()
}

test "a flicker starts the wait again, even in the middle of a restart" {
  var planner = cold(closet())
  _ = planner.obey(mains(0, 3600))
  expect planner.obey(mains(120, 3600)).size == 2
  expect planner.obey(mains(125, 3600)).size == 3
  expect planner.obey(battery(130, 3600)) == []
  expect planner.obey(mains(131, 3600)) == []
  expect planner.obey(mains(250, 3600)) == []
  expect planner.obey(mains(251, 3600)) == [start(database, tower), start(photos, nas)]
}

test "a restart needs the charge for a boot and a shutdown at full load, whatever the draw is now" {
  var planner = cold(closet())
  expect planner.restart_charge() == (60 + 190) * 50
  _ = planner.obey(mains(0, 0))
  expect planner.obey(Reading { ..mains(120, 0), charge: 12_499, draw: each(0, 10, 180) }) == []
  expect planner.obey(Reading { ..mains(120, 0), charge: 12_500, draw: 181 }) == []
  expect planner.obey(Reading { ..mains(120, 0), charge: 12_500, draw: 10 }).size == 2
}

test "what was shed stays stopped if the estimate rises, and returns with steady power" {
  var planner = running(closet())
  _ = planner.obey(battery(0, 1000))
  expect planner.obey(battery(30, 970)) == [stop(games, tower)]
  expect planner.obey(battery(35, 9000)) == []
  expect planner.obey(mains(40, 9000)) == []
  expect planner.obey(mains(160, 9000)) == [start(games, tower)]
}

test "if a machine doesn't boot, its essential services run elsewhere until it does" {
  var planner = cold(closet())
  _ = planner.obey(mains(0, 3600))
  [tower_on, mini_on] = planner.step(mains(120, 3600)) else panic("two machines are off")
  expect planner.confirm(mini_on.id)
  expect planner.obey(mains(180, 3600)) == []
  for now in 181..190 { _ = planner.obey(mains(now, 3600)) }
  expect planner.ledger.places() == [nas, nas, none, nas, mini, nas]

  expect planner.confirm(tower_on.id)
  for now in 190..200 { _ = planner.obey(mains(now, 3600)) }
  expect planner.is_all_at_home()
}

test "the largest numbers that C can pass don't overflow" {
  most = u32.max_value()
  var setup = closet()
  for edit host in setup.machines {
    host = Machine { watts: most, memory: most, boot_time: most, halt_time: most }
  }

  var planner = cold(setup)
  _ = planner.obey(mains(0, 0))
  expect planner.obey(Reading { now: most, is_on_mains: true, charge: most, draw: most }) == []
  expect planner.obey(Reading { now: most, is_on_mains: false, charge: most, draw: most })
    == [:power_off(nas)]
}

// Steps every second for ten seconds, with the same time left.
fn Planner.settle(edit self, reading: Reading) -> List<Action> {
  var actions = List<Action>()
  for later in 0..10 {
    actions += @obey(Reading { ..reading, now: u32(reading.now + later) })
  }

  actions
}

// The power failed at 0, and gathering is due when the ride-through ends at 30.
fn about_to_gather(setup: Setup) -> Planner {
  var planner = running(setup)
  expect planner.obey(battery(0, 730)) == []
  planner
}

test "essential services gather on one machine, and go home when the power is back" {
  var planner = about_to_gather(closet())
  expect planner.settle(battery(30, 700)) == [
    stop(games, tower),
    stop(photos, nas),
    stop(app, tower),
    stop(dns, mini),
    stop(database, tower),
    :power_off(mini),
    start(dns, nas),
    :power_off(tower),
    start(database, nas),
    start(app, nas),
  ]

  expect planner.settle(mains(100, 700)) == []
  _ = planner.settle(mains(220, 700))
  expect planner.is_all_at_home()
}

test "the power that gathering saves puts the final shutdown back" {
  var planner = about_to_gather(closet())
  _ = planner.settle(battery(30, 700))
  expect planner.obey(Reading { ..battery(40, 690), draw: 40 }) == []
  expect planner.plan()?.empty_at == 40 + 3105
}

test "a user that stays put is stopped while its storage moves" {
  var setup = closet()
  setup.services[app].home = nas
  setup.services[app].can_move_to = []
  var planner = about_to_gather(setup)
  actions = planner.settle(battery(30, 700))
  expect actions.filter(action => action is :stop(stopped) and [app, database].has(stopped.service))
    == [stop(app, nas), stop(database, tower)]
  expect planner.ledger.places() == [nas, nas, none, nas, nas, none]
}

test "essential services stay where they are while a hung one holds the room they need" {
  var planner = about_to_gather(closet())
  [games_stop, photos_stop] = planner.step(battery(30, 700)) else panic("two are shed")
  expect planner.confirm(games_stop.id)
  expect planner.settle(battery(100, 630)) == []
  expect planner.confirm(photos_stop.id)
  expect planner.obey(battery(110, 620)) == [stop(app, tower), stop(dns, mini)]
}

test "a service that hangs in a move starts only once its old machine is known to be off" {
  var planner = about_to_gather(closet())
  _ = planner.obey(battery(30, 700))
  [app_stop, _] = planner.step(battery(31, 699)) else panic("two can leave")
  expect planner.confirm(app_stop.id)
  expect not planner.settle(battery(32, 698)).has(start(dns, nas))

  [power_off] = planner.step(battery(62, 668)) else panic("dns has timed out")
  expect power_off.action == :power_off(mini)
  expect planner.obey(battery(200, 530)) == []
  expect planner.confirm(power_off.id)
  expect planner.obey(battery(201, 529)) == [start(dns, nas)]
}

test "a move is finished only if there's time to start and then shut down" {
  var planner = about_to_gather(closet())
  _ = planner.obey(battery(30, 700))
  _ = planner.obey(battery(31, 699))
  left = each(199, 200)
  reading = each(battery(32, left), mains(32, left))
  expect planner.obey(reading).has(start(dns, nas)) == (left == 200)
}

test "gathering doesn't start what a flicker kept from restarting" {
  var planner = cold(closet())
  _ = planner.obey(mains(0, 700))
  _ = planner.obey(mains(120, 700))
  _ = planner.obey(mains(125, 700))
  _ = planner.obey(battery(130, 700))
  expect planner.settle(battery(160, 670)).filter(action => action is :start(_))
    == [start(dns, nas)]
}

test "a service that's found where it isn't allowed is never started there" {
  var setup = closet()
  setup.services[app].can_move_to = []
  var census = all_at_home(setup)
  census.services_running_on[app] = nas
  var planner = Planner(setup, census)
  _ = planner.obey(battery(0, 730))
  expect not planner.settle(battery(30, 700)).has(start(app, nas))

  _ = planner.obey(mains(100, 700))
  _ = planner.settle(mains(220, 700))
  expect planner.is_all_at_home()
}

test "gathering doesn't stop an essential service that couldn't start again" {
  var setup = closet()
  var census = all_at_home(setup)
  if each(true, false) {
    // It would have to stop for its database to move, and isn't allowed where it is.
    setup.services[app].can_move_to = []
    census.services_running_on[app] = nas
  } else {
    census.services_running_on[database] = none
  }

  var planner = Planner(setup, census)
  _ = planner.obey(battery(0, 730))
  _ = planner.settle(battery(30, 700))
  expect planner.services()[app] is :running(_)
  expect planner.machines()[mini] is :off
}

test "with no draw reported, a machine counts until its power-off is confirmed" {
  var setup = closet()
  setup.policy.other_watts = 20
  services_running_on: List<Int?> = [none, none, none, nas, none, none]
  var planner = Planner(setup, Census { machines_on: [true, true, false], services_running_on })
  expect planner.obey(Reading { ..battery(0, 730), draw: 0 }) == []

  [power_off] = planner.step(Reading { ..battery(30, 700), draw: 0 }) else panic("tower is spare")
  expect planner.obey(Reading { ..battery(40, 690), draw: 0 }) == []
  expect planner.plan()?.empty_at == 730

  expect planner.confirm(power_off.id)
  expect planner.obey(Reading { ..battery(50, 680), draw: 0 }) == []
  expect planner.plan()?.empty_at == 50 + 680 * 180 / (40 + 20)
}

test "a machine that hangs as it halts is powered on only once it's known to be off" {
  services_running_on: List<Int?> = List.filled(6, none)
  var planner = Planner(closet(), Census { machines_on: [false, true, true], services_running_on })
  _ = planner.obey(battery(0, 730))
  [power_off] = planner.step(battery(30, 700)) else panic("mini is spare")

  _ = planner.obey(mains(40, 3600))
  expect not planner.settle(mains(160, 3600)).has(:power_on(mini))
  expect planner.ledger.places() == [tower, tower, tower, nas, nas, nas]

  expect planner.confirm(power_off.id)
  expect planner.settle(mains(170, 3600)) == [:power_on(mini), stop(dns, nas), start(dns, mini)]
}

// The planner has taken its first reading, on mains at 0.
fn begun(setup: Setup, census: Census) -> Planner {
  var planner = Planner(setup, census)
  expect planner.obey(mains(0, 3600)) == []
  planner
}

test "a machine isn't kept on for services that were still waiting to restart" {
  var planner = cold(tied_closet())
  for now in [0, 120, 125] { _ = planner.obey(mains(now, 700)) }
  _ = planner.obey(battery(130, 700))
  expect planner.settle(battery(160, 670)) == [stop(games, tower), :power_off(tower)]
}

test "a service that's on its way home when gathering comes due is still started" {
  var setup = closet()
  setup.policy.ride_through = 0
  var census = all_at_home(setup)
  census.services_running_on[dns] = tower
  var planner = Planner(setup, census)
  _ = planner.obey(mains(0, 700))
  expect planner.obey(mains(120, 700)) == [stop(dns, tower)]
  _ = planner.settle(battery(121, 700))
  expect planner.ledger.places() == [nas, nas, none, nas, nas, none]
}

test "nothing is gathered on a machine that's still booting" {
  var setup = Setup { ..bare_closet(), machines: [machine(120, 1000), machine(20, 1000)] }
  _roamer = add(edit setup, service(:essential, tower, can_move_to: [nas]))
  var planner = begun(setup, found_at(setup, [tower], off: [nas]))
  expect planner.hang(mains(120, 700)) == [:power_on(nas)]
  _ = planner.obey(battery(130, 600))
  expect planner.settle(battery(160, 570)) == [:power_off(nas)]
}

test "room that the final shutdown frees doesn't start a second gathering" {
  var setup = Setup { ..bare_closet(), machines: [machine(120, 1000), machine(20, 1000)] }
  roamer = add(edit setup, service(:essential, tower, can_move_to: [nas], stop_time: 30))
  slow = add(edit setup, service(:essential, nas, stop_time: 300))
  var planner = begun(setup, all_at_home(setup))
  expect planner.drain(3600) == [
    (3210, stop(slow, nas)),
    (3215, :power_off(nas)),
    (3480, stop(roamer, tower)),
    (3485, :power_off(tower)),
  ]
}

test "a stuck gauge doesn't let a move finish too late" {
  var planner = about_to_gather(closet())
  _ = planner.obey(battery(30, 700))
  _ = planner.obey(battery(31, 699))
  now = each(530, 531)
  expect planner.obey(battery(now, 699)).has(start(dns, nas)) == (now == 530)
}

test "only essential services leave a dead machine, and only for room that those at home don't need" {
  var setup = bare_closet()
  _ordinary = add(edit setup, service(:normal, tower, can_move_to: [mini]))
  roamer = add(edit setup, service(:essential, tower, can_move_to: [nas, mini]))
  local = add(edit setup, service(:essential, nas, memory: 4000))

  var planner = begun(setup, found_at(setup, [none, none, none], off: [tower]))
  expect planner.hang(mains(120, 3600)) == [:power_on(tower)]
  expect planner.settle(mains(181, 3600)) == [start(roamer, mini), start(local, nas)]
}

test "no room is kept for a service whose storage is on a dead machine" {
  var setup = bare_closet()
  storage = add(edit setup, service(:essential, tower))
  _user =
    add(edit setup, service(:essential, tower, needs: [storage], can_move_to: [nas], memory: 4000))
  roamer = add(edit setup, service(:essential, tower, can_move_to: [nas]))
  local = add(edit setup, service(:normal, nas))

  var planner = begun(setup, found_at(setup, [none, none, none, none], off: [tower]))
  expect planner.hang(mains(120, 3600)) == [:power_on(tower)]
  expect planner.settle(mains(181, 3600)) == [start(roamer, nas), start(local, nas)]
}

test "room that a service can't use goes to an essential one before a normal one" {
  var setup = bare_closet()
  storage = add(edit setup, service(:essential, tower))
  roamer = add(edit setup, service(:essential, tower, can_move_to: [nas], memory: 4000))
  _user = add(edit setup, service(:essential, nas, needs: [storage]))
  _ordinary = add(edit setup, service(:normal, nas))

  var planner = begun(setup, found_at(setup, [none, none, none, none], off: [tower]))
  expect planner.hang(mains(120, 3600)) == [:power_on(tower)]
  expect planner.settle(mains(181, 3600)) == [start(roamer, nas)]
}

test "a service whose machine is dead doesn't wait for room that a hung one holds" {
  var setup = bare_closet()
  guest = add(edit setup, service(:optional, tower, memory: 4000))
  roamer = add(edit setup, service(:essential, tower, can_move_to: [nas, mini]))

  var planner = begun(setup, found_at(setup, [nas, none], off: [tower]))
  _ = planner.obey(battery(0, 1000))
  expect planner.hang(battery(30, 970)) == [stop(guest, nas)]
  _ = planner.obey(mains(40, 3600))
  expect planner.hang(mains(160, 3600)) == [:power_on(tower)]
  expect planner.settle(mains(221, 3600)) == [start(roamer, mini)]
}

test "a service gives up its new place if what it was waiting for there hangs" {
  var setup = bare_closet()
  guest = add(edit setup, service(:optional, tower, memory: 4000, stop_time: 300))
  roamer = add(edit setup, service(:essential, tower, can_move_to: [nas, mini]))

  var planner = begun(setup, found_at(setup, [nas, none], off: [tower]))
  _ = planner.obey(battery(0, 1300))
  expect planner.hang(battery(30, 1270)) == [stop(guest, nas)]
  _ = planner.obey(mains(40, 3600))
  expect planner.hang(mains(160, 3600)) == [:power_on(tower)]
  expect planner.obey(mains(330, 3600)) == []
  expect planner.obey(mains(331, 3600)) == [start(roamer, mini)]
}

test "storage doesn't go home if a user whose own home is dead couldn't start again" {
  var setup = bare_closet()
  storage = add(edit setup, service(:essential, nas, can_move_to: [mini]))
  _user = add(edit setup, service(:essential, tower, needs: [storage]))

  var planner = begun(setup, found_at(setup, [mini, mini], off: [tower]))
  expect planner.hang(mains(120, 3600)) == [:power_on(tower)]
  expect planner.settle(mains(181, 3600)) == []
}

const stray = 0
const from_tower = 1
const from_nas = 2

// The stray belongs on mini, but has hung on tower, and fills it. The other two are named for their
// homes, and are found at the given places.
fn with_hung_stray(from_tower_on: Int?, from_nas_on: Int?) -> Planner {
  machines = [machine(60, 1000), machine(60, 1000), machine(60, 2000)]
  services = [service(:optional, mini), service(:essential, tower), service(:essential, nas)]
  setup = Setup { ..bare_closet(), machines, services }
  var planner = begun(setup, found_at(setup, [tower, from_tower_on, from_nas_on]))
  _ = planner.obey(battery(0, 1000))
  expect planner.hang(battery(30, 970)) == [stop(stray, tower)]
  expect planner.obey(mains(40, 3600)) == []
  planner
}

test "a service doesn't set off for home while a hung one holds its room" {
  var planner = with_hung_stray(mini, nas)
  expect planner.settle(mains(160, 3600)) == []
  expect planner.confirm(1)
  expect planner.settle(mains(170, 3600))
    == [stop(from_tower, mini), start(stray, mini), start(from_tower, tower)]
}

test "a hung service doesn't hold up a move that has no use for its room" {
  var planner = with_hung_stray(none, mini)
  expect planner.settle(mains(160, 3600)) == [stop(from_nas, mini), start(from_nas, nas)]
}

test "the daemon's machine stays on if the estimate rises before it can be powered off" {
  var planner = running(tied_closet())
  for now in 0..3 { _ = planner.obey(battery(now, 0)) }
  expect planner.machines()[nas] is :on and planner.services().all(state => state is :stopped)
  left = each(0, 9000)
  expect planner.obey(battery(3, left)).has(:power_off(nas)) == (left == 0)
}

const lone_service = 0

// One machine of 100 W with one essential service, and the daemon outside the cluster.
fn lone_machine() -> Planner {
  running(Setup {
    machines: [machine(100, 1000)],
    services: [service(:essential, tower)],
    policy: Policy { ..closet().policy, gather_ahead: 900 },
    daemon_machine: none,
  })
}

// The charge is six minutes' worth at 100 W.
fn stuck(now: Int, draw: u32) -> Reading {
  Reading { now: u32(now), is_on_mains: false, charge: 10_000, draw }
}

fn Planner.empty_time_after(edit self, reading: Reading) -> Int? {
  _ = @step(reading)
  @plan()?.empty_at
}

test "a stuck gauge is counted down while the draw wavers" {
  var planner = lone_machine(), empty_times = List<Int?>(), log = List<(Int, Action)>()
  for now in 0..7200 by 5 {
    for action in planner.hang(stuck(now, u32(100 + now % 2))) { log.push((now, action)) }
    empty_times.push(planner.plan()?.empty_at)
  }

  expect log == [(260, stop(lone_service, tower)), (275, :power_off(tower))]
  expect empty_times[..4] == [360, 356, 359, 356]
}

test "a lighter load only stretches what hasn't been drawn, and a new charge starts a new count" {
  var planner = lone_machine()
  for now in [0, 5] { _ = planner.step(stuck(now, 100)) }
  expect planner.empty_time_after(stuck(10, 50)) == 710
  expect planner.empty_time_after(Reading { ..stuck(15, 50), charge: 9990 }) == 710
  expect planner.empty_time_after(Reading { ..stuck(20, 40), charge: 9990 }) == 912
}

test "what was drawn is kept through a flicker, and forgotten once mains has been steady" {
  (mains_until, empty_at) = each((60, 423), (125, 493))
  var planner = lone_machine()
  _ = planner.step(stuck(0, 100))
  for now in 5..=mains_until by 5 {
    _ = planner.step(Reading { ..stuck(now, 100), is_on_mains: true })
  }

  expect planner.empty_time_after(stuck(mains_until + 5, 99)) == empty_at
}

test "a draw of 0 is counted at the full load" {
  var planner = lone_machine()
  _ = planner.step(stuck(0, 0))
  expect planner.empty_time_after(stuck(5, 50)) == 715
}

test "the largest draw for the longest time is counted without overflow" {
  most = u32.max_value()
  var planner = lone_machine()
  _ = planner.step(Reading { ..stuck(0, most), charge: most })
  expect planner.empty_time_after(Reading { ..stuck(most, 1), charge: most }) == most
}

// Tower has every service, and `room` is the memory of nas and of mini.
fn crowded_tower(room: [u32; 2], sizes: [u32]) -> Planner {
  running(Setup {
    machines: [machine(120, 16_000), machine(40, room[0]), machine(20, room[1])],
    services: sizes.map(size => service(:essential, tower, [], [nas, mini], size)),
    policy: Policy { ..closet().policy, gather_ahead: 900 },
    daemon_machine: none,
  })
}

// Returns where the services are running after gathering, and which machines are off.
fn Planner.after_gathering(edit self) -> (List<Int?>, List<Int>) {
  expect @obey(battery(0, 700)) == []
  for now in 5..=100 by 5 { _ = @obey(battery(now, 700 - now)) }
  (
    @services().map(state => state.active_on()),
    [tower, nas, mini].filter(at => @machines()[at] is :off),
  )
}

test "gathering finds a fit that needs the largest service on the smaller machine" {
  var planner = crowded_tower([5000, 4000], [4000, 3000, 2000])
  expect planner.after_gathering() == ([mini, nas, nas], [tower])
}

test "gathering moves nothing if the services are a megabyte too large" {
  var planner = crowded_tower([5000, 4000], [4000, 3000, 2001])
  expect planner.after_gathering() == ([tower, tower, tower], [nas, mini])
}

test "gathering finds a fit that needs both large services on one machine" {
  var planner = crowded_tower([4000, 6000], [3000, 3000, 2000, 2000])
  expect planner.after_gathering() == ([mini, mini, nas, nas], [tower])
}

test "two machines are emptied together, though neither could be emptied alone" {
  // Each has a service that's out of place, and would have to stop for its storage on the other.
  var setup = bare_closet()
  tower_storage = add(edit setup, service(:essential, tower, can_move_to: [mini]))
  nas_storage = add(edit setup, service(:essential, nas, can_move_to: [mini]))
  _user_on_nas = add(edit setup, service(:essential, mini, needs: [tower_storage]))
  _user_on_tower = add(edit setup, service(:essential, mini, needs: [nas_storage]))

  setup.machines = [machine(120, 4000), machine(40, 4000), machine(20, 4000)]
  var planner = begun(setup, found_at(setup, [tower, nas, nas, tower]))
  expect planner.after_gathering() == ([mini, mini, mini, mini], [tower, nas])
}
