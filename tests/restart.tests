// The restart: what it waits for, what it starts first, and that everything comes home.

import ../outage { Planner }
import ../planning/ledger { Census }
import ../planning/power { Reading }
import ../planning/samples { add, app, bare_closet, closet, database, disks, dns, found_at, games }
import ../planning/samples { mini, nas, photos, service, start, stop, tower }
import ./support/by_hand { battery, begun, cold, hang, is_closet_at_home, mains, obey, places }
import ./support/by_hand { running, settle }
import ./support/facts { is_essential }
import ./support/shapes { Found, Position, Shape }
import ./support/spells { BadSpell, Spell, after_spells, end_failures, live_through_bad, recover }

test "a restart powers the machines on, and then starts storage before its users" {
  var planner = cold(closet())
  expect obey(edit planner, mains(0, 3600)) == []
  expect obey(edit planner, mains(119, 3600)) == []
  expect obey(edit planner, mains(120, 3600)) == [:power_on(tower), :power_on(mini)]
  expect obey(edit planner, mains(125, 3600))
    == [start(games, tower), start(disks, nas), start(dns, mini)]
  expect obey(edit planner, mains(130, 3600)) == [start(database, tower), start(photos, nas)]
  expect obey(edit planner, mains(135, 3600)) == [start(app, tower)]
  expect is_closet_at_home(planner)
}

test "a flicker starts the wait again, even in the middle of a restart" {
  var planner = cold(closet())
  _ = obey(edit planner, mains(0, 3600))
  expect obey(edit planner, mains(120, 3600)).size == 2
  expect obey(edit planner, mains(125, 3600)).size == 3
  expect obey(edit planner, battery(130, 3600)) == []
  expect obey(edit planner, mains(131, 3600)) == []
  expect obey(edit planner, mains(250, 3600)) == []
  expect obey(edit planner, mains(251, 3600)) == [start(database, tower), start(photos, nas)]
}

test "a restart needs the charge for a boot and a shutdown at full load, whatever the draw is now" {
  var planner = cold(closet())
  expect planner.restart_charge() == (60 + 190) * 50
  _ = obey(edit planner, mains(0, 0))
  expect obey(edit planner, Reading { ..mains(120, 0), charge: 12_499, draw: each(0, 10, 180) })
    == []
  expect obey(edit planner, Reading { ..mains(120, 0), charge: 12_500, draw: 181 }) == []
  expect obey(edit planner, Reading { ..mains(120, 0), charge: 12_500, draw: 10 }).size == 2
}

test "what was shed stays stopped if the estimate rises, and returns with steady power" {
  var planner = running(closet())
  _ = obey(edit planner, battery(0, 1000))
  expect obey(edit planner, battery(30, 970)) == [stop(games, tower)]
  expect obey(edit planner, battery(35, 9000)) == []
  expect obey(edit planner, mains(40, 9000)) == []
  expect obey(edit planner, mains(160, 9000)) == [start(games, tower)]
}

test "if a machine doesn't boot, its essential services run elsewhere until it does" {
  var planner = cold(closet())
  _ = obey(edit planner, mains(0, 3600))
  [tower_on, mini_on] = planner.step(mains(120, 3600)) else panic("two machines are off")
  expect planner.confirm(mini_on.id)
  expect obey(edit planner, mains(180, 3600)) == []
  for now in 181..190 { _ = obey(edit planner, mains(now, 3600)) }
  expect places(planner) == [nas, nas, none, nas, mini, nas]

  expect planner.confirm(tower_on.id)
  for now in 190..200 { _ = obey(edit planner, mains(now, 3600)) }
  expect is_closet_at_home(planner)
}

test "a machine that hangs as it halts is powered on only once it's known to be off" {
  services_running_on: List<Int?> = List.filled(6, none)
  var planner = Planner(closet(), Census { machines_on: [false, true, true], services_running_on })
  _ = obey(edit planner, battery(0, 730))
  [power_off] = planner.step(battery(30, 700)) else panic("mini is spare")

  _ = obey(edit planner, mains(40, 3600))
  expect not settle(edit planner, mains(160, 3600)).has(:power_on(mini))
  expect places(planner) == [tower, tower, tower, nas, nas, nas]

  expect planner.confirm(power_off.id)
  expect settle(edit planner, mains(170, 3600))
    == [:power_on(mini), stop(dns, nas), start(dns, mini)]
}

test "storage doesn't go home if a user whose own home is dead couldn't start again" {
  var setup = bare_closet()
  storage = add(edit setup, service(:essential, nas, can_move_to: [mini]))
  _user = add(edit setup, service(:essential, tower, needs: [storage]))

  var planner = begun(setup, found_at(setup, [mini, mini], off: [tower]))
  expect hang(edit planner, mains(120, 3600)) == [:power_on(tower)]
  expect settle(edit planner, mains(181, 3600)) == []
}

test "whatever has happened, steady power brings everything home" (
  shape: Shape,
  spells: [Spell; 8],
) {
  var world = after_spells(shape, spells)
  world.free_hung_commands()
  recover(edit world)
  expect world.has_power == [true, true, true]
  expect world.processes.sorted() == List.filled_by(6, at => (at, world.setup.services[at].home))
  expect world.planner.services().all(state => state is :running(_))
}

test "a recovery loses no essential service, even if a machine is dead" (
  shape: Shape,
  drawn: Found,
  dead: Position,
) {
  var found = drawn
  found.is_off[dead] = true
  var world = Shape { ..shape, found }.world()
  was_running = List.filled_by(6, at => world.is_running(at))
  world.dead_machines = [dead]
  recover(edit world)
  for at in 0..6 {
    if was_running[at] and is_essential(world.setup, at) { expect world.is_running(at) }
  }
}

test "once failures end and the power is back, everything runs at home again" (
  shape: Shape,
  spells: [BadSpell; 8],
) {
  var world = shape.world()
  live_through_bad(edit world, spells)
  end_failures(edit world)
  expect world.has_power == [true, true, true]
  expect world.processes.sorted() == List.filled_by(6, at => (at, world.setup.services[at].home))
  expect world.planner.services().all(state => state is :running(_))
}

// The proofs show that it's long enough. This shows that it doesn't keep a restart waiting for
// nothing.
test "the restart charge is for the slowest boot or start and the longest shutdown, and no more" (
  shape: Shape,
) {
  setup = shape.setup()
  policy = setup.policy
  var chains = List.filled(6, 0)
  for at, service in reverse setup.services {
    chains[at] =
      policy.poll_time + service.stop_time + (service.needs.map(need => chains[need]).max() else 0)
  }

  halts = setup.machines.map(machine => policy.poll_time + machine.halt_time)
  starts = setup.machines.map(machine => machine.boot_time)
    + setup.services.map(service => service.start_time)
  seconds = (starts.max() else 0) + (chains.max() else 0) + (halts.max() else 0) + policy.margin
  world = shape.world()
  expect world.planner.restart_charge() == (seconds * world.full_load() * 10).ceil_div(36)
}
