// The restart: what it waits for, what it starts first, and that everything comes home.

import ../outage { Planner }
import ../planning/cluster { Setup }
import ../planning/ledger { Census }
import ../planning/power { Reading }
import ../planning/samples { add, app, bare_closet, closet, database, disks, dns, found_at, games }
import ../planning/samples { machine, mini, nas, photos, service, start, stop, tower }
import ./support/by_hand { battery, begun, cold, hang, is_closet_at_home, mains, obey, places }
import ./support/by_hand { running, settle }

test "a restart powers the machines on, and then starts storage before its users" {
  var planner = cold(closet())
  expect obey(edit planner, mains(0, 3600)) == []
  expect obey(edit planner, mains(119, 3600)) == []
  expect obey(edit planner, mains(120, 3600)) == [:power_on(tower), :power_on(mini)]
  expect obey(edit planner, mains(125, 3600))
    == [start(games, tower), start(disks, nas), start(dns, mini)]
  expect obey(edit planner, mains(130, 3600)) == [start(database, tower), start(photos, nas)]
  expect obey(edit planner, mains(135, 3600)) == [start(app, tower)]
  expect is_closet_at_home(planner)
}

test "a flicker starts the wait again, even in the middle of a restart" {
  var planner = cold(closet())
  _ = obey(edit planner, mains(0, 3600))
  expect obey(edit planner, mains(120, 3600)).size == 2
  expect obey(edit planner, mains(125, 3600)).size == 3
  expect obey(edit planner, battery(130, 3600)) == []
  expect obey(edit planner, mains(131, 3600)) == []
  expect obey(edit planner, mains(250, 3600)) == []
  expect obey(edit planner, mains(251, 3600)) == [start(database, tower), start(photos, nas)]
}

test "a restart needs the charge for a boot and a shutdown at full load, whatever the draw is now" {
  var planner = cold(closet())
  expect planner.restart_charge() == (60 + 190) * 50
  _ = obey(edit planner, mains(0, 0))
  expect obey(edit planner, Reading { ..mains(120, 0), charge: 12_499, draw: each(0, 10, 180) })
    == []
  expect obey(edit planner, Reading { ..mains(120, 0), charge: 12_500, draw: 181 }) == []
  expect obey(edit planner, Reading { ..mains(120, 0), charge: 12_500, draw: 10 }).size == 2
}

test "what was shed stays stopped if the estimate rises, and returns with steady power" {
  var planner = running(closet())
  _ = obey(edit planner, battery(0, 1000))
  expect obey(edit planner, battery(30, 970)) == [stop(games, tower)]
  expect obey(edit planner, battery(35, 9000)) == []
  expect obey(edit planner, mains(40, 9000)) == []
  expect obey(edit planner, mains(160, 9000)) == [start(games, tower)]
}

test "if a machine doesn't boot, its essential services run elsewhere until it does" {
  var planner = cold(closet())
  _ = obey(edit planner, mains(0, 3600))
  [tower_on, mini_on] = planner.step(mains(120, 3600)) else panic("two machines are off")
  expect planner.confirm(mini_on.id)
  expect obey(edit planner, mains(180, 3600)) == []
  for now in 181..190 { _ = obey(edit planner, mains(now, 3600)) }
  expect places(planner) == [nas, nas, none, nas, mini, nas]

  expect planner.confirm(tower_on.id)
  for now in 190..200 { _ = obey(edit planner, mains(now, 3600)) }
  expect is_closet_at_home(planner)
}

test "a machine that hangs as it halts is powered on only once it's known to be off" {
  services_running_on: List<Int?> = List.filled(6, none)
  var planner = Planner(closet(), Census { machines_on: [false, true, true], services_running_on })
  _ = obey(edit planner, battery(0, 730))
  [power_off] = planner.step(battery(30, 700)) else panic("mini is spare")

  _ = obey(edit planner, mains(40, 3600))
  expect not settle(edit planner, mains(160, 3600)).has(:power_on(mini))
  expect places(planner) == [tower, tower, tower, nas, nas, nas]

  expect planner.confirm(power_off.id)
  expect settle(edit planner, mains(170, 3600))
    == [:power_on(mini), stop(dns, nas), start(dns, mini)]
}

test "storage doesn't go home if a user whose own home is dead couldn't start again" {
  var setup = bare_closet()
  storage = add(edit setup, service(:essential, nas, can_move_to: [mini]))
  _user = add(edit setup, service(:essential, tower, needs: [storage]))

  var planner = begun(setup, found_at(setup, [mini, mini], off: [tower]))
  expect hang(edit planner, mains(120, 3600)) == [:power_on(tower)]
  expect settle(edit planner, mains(181, 3600)) == []
}

test "only essential services leave a dead machine, and only for room that those at home don't need" {
  var setup = bare_closet()
  _ordinary = add(edit setup, service(:normal, tower, can_move_to: [mini]))
  roamer = add(edit setup, service(:essential, tower, can_move_to: [nas, mini]))
  local = add(edit setup, service(:essential, nas, memory: 4000))

  var planner = begun(setup, found_at(setup, [none, none, none], off: [tower]))
  expect hang(edit planner, mains(120, 3600)) == [:power_on(tower)]
  expect settle(edit planner, mains(181, 3600)) == [start(roamer, mini), start(local, nas)]
}

test "no room is kept for a service whose storage is on a dead machine" {
  var setup = bare_closet()
  storage = add(edit setup, service(:essential, tower))
  _user =
    add(edit setup, service(:essential, tower, needs: [storage], can_move_to: [nas], memory: 4000))
  roamer = add(edit setup, service(:essential, tower, can_move_to: [nas]))
  local = add(edit setup, service(:normal, nas))

  var planner = begun(setup, found_at(setup, [none, none, none, none], off: [tower]))
  expect hang(edit planner, mains(120, 3600)) == [:power_on(tower)]
  expect settle(edit planner, mains(181, 3600)) == [start(roamer, nas), start(local, nas)]
}

test "room that a service can't use goes to an essential one before a normal one" {
  var setup = bare_closet()
  storage = add(edit setup, service(:essential, tower))
  roamer = add(edit setup, service(:essential, tower, can_move_to: [nas], memory: 4000))
  _user = add(edit setup, service(:essential, nas, needs: [storage]))
  _ordinary = add(edit setup, service(:normal, nas))

  var planner = begun(setup, found_at(setup, [none, none, none, none], off: [tower]))
  expect hang(edit planner, mains(120, 3600)) == [:power_on(tower)]
  expect settle(edit planner, mains(181, 3600)) == [start(roamer, nas)]
}

test "a service whose machine is dead doesn't wait for room that a hung one holds" {
  var setup = bare_closet()
  guest = add(edit setup, service(:optional, tower, memory: 4000))
  roamer = add(edit setup, service(:essential, tower, can_move_to: [nas, mini]))

  var planner = begun(setup, found_at(setup, [nas, none], off: [tower]))
  _ = obey(edit planner, battery(0, 1000))
  expect hang(edit planner, battery(30, 970)) == [stop(guest, nas)]
  _ = obey(edit planner, mains(40, 3600))
  expect hang(edit planner, mains(160, 3600)) == [:power_on(tower)]
  expect settle(edit planner, mains(221, 3600)) == [start(roamer, mini)]
}

test "a service gives up its new place if what it was waiting for there hangs" {
  var setup = bare_closet()
  guest = add(edit setup, service(:optional, tower, memory: 4000, stop_time: 300))
  roamer = add(edit setup, service(:essential, tower, can_move_to: [nas, mini]))

  var planner = begun(setup, found_at(setup, [nas, none], off: [tower]))
  _ = obey(edit planner, battery(0, 1300))
  expect hang(edit planner, battery(30, 1270)) == [stop(guest, nas)]
  _ = obey(edit planner, mains(40, 3600))
  expect hang(edit planner, mains(160, 3600)) == [:power_on(tower)]
  expect obey(edit planner, mains(330, 3600)) == []
  expect obey(edit planner, mains(331, 3600)) == [start(roamer, mini)]
}

const stray = 0
const from_tower = 1
const from_nas = 2

// The stray belongs on mini, but has hung on tower, and fills it. The other two are named for their
// homes, and are found at the given places.
fn with_hung_stray(from_tower_on: Int?, from_nas_on: Int?) -> Planner {
  machines = [machine(60, 1000), machine(60, 1000), machine(60, 2000)]
  services = [service(:optional, mini), service(:essential, tower), service(:essential, nas)]
  setup = Setup { ..bare_closet(), machines, services }
  var planner = begun(setup, found_at(setup, [tower, from_tower_on, from_nas_on]))
  _ = obey(edit planner, battery(0, 1000))
  expect hang(edit planner, battery(30, 970)) == [stop(stray, tower)]
  expect obey(edit planner, mains(40, 3600)) == []
  planner
}

test "a service doesn't set off for home while a hung one holds its room" {
  var planner = with_hung_stray(mini, nas)
  expect settle(edit planner, mains(160, 3600)) == []
  expect planner.confirm(1)
  expect settle(edit planner, mains(170, 3600))
    == [stop(from_tower, mini), start(stray, mini), start(from_tower, tower)]
}

test "a hung service doesn't hold up a move that has no use for its room" {
  var planner = with_hung_stray(none, mini)
  expect settle(edit planner, mains(160, 3600)) == [stop(from_nas, mini), start(from_nas, nas)]
}
