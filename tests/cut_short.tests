// Examples of an outage that cuts a restart short, so that some services have to wait for the next.

import ../planning/cluster { Setup }
import ../planning/ledger { Census }
import ../planning/samples { machine, nas, pair, service, start, stop, tower }
import ./support/daemon { Daemon }

const disks = 0

test "no room is kept for a service that has to wait for a restart" {
  (backup, database) = (1, 2)
  services = [
    service(:essential, nas),
    service(:essential, nas, needs: [disks], memory: 3000),
    service(:essential, tower, can_move_to: [nas]),
  ]

  census = Census { machines_on: [true, true], services_running_on: [none, none, tower] }
  var daemon = Daemon(Setup { ..pair(), services }, :mains, census)
  expect daemon.run_to(115) == []
  daemon.kill(tower)
  expect daemon.run_to(120) == [(120, start(disks, nas))]
  daemon.supply = :battery
  expect daemon.run_to(2200) == [
    (125, start(database, nas)),
    (2050, stop(disks, nas)),
    (2050, stop(database, nas)),
    (2055, :power_off(nas)),
  ]

  expect daemon.planner.services()[backup] is :stopped
}

test "that holds too if nothing has failed, and a hung guest has taken a service's place" {
  // Machine 2 never boots. Dns sets off for tower, and the last service is to have its room on nas.
  (guest, dns) = (1, 2)
  services = [
    service(:essential, nas),
    service(:essential, 3),
    service(:essential, tower, can_move_to: [nas]),
    service(:essential, nas, needs: [disks], memory: 3000),
  ]

  machines = [machine(120, 1000), machine(40, 4000), machine(20, 0), machine(20, 1000)]
  places: List<Int?> = [none, tower, nas, none]
  census = Census { machines_on: [true, true, false, true], services_running_on: places }
  var daemon = Daemon(Setup { ..pair(), machines, services }, :mains, census)
  daemon.hanging = [:power_on(2), start(disks, nas), stop(guest, tower)]
  expect daemon.run_to(180) == [(120, :power_on(2))]
  expect daemon.run_to(300)
    == [(185, stop(guest, tower)), (185, start(disks, nas)), (190, stop(dns, nas))]

  daemon.supply = :battery
  expect daemon.run_to(1000) == [(305, start(dns, nas))]
}

// App is found running on nas without the database, which can't start until the disks have.
fn app_without_database() -> (Setup, Census) {
  services = [
    service(:essential, nas),
    service(:essential, nas, needs: [disks]),
    service(:essential, tower, needs: [1], can_move_to: [nas]),
  ]

  (
    Setup { ..pair(), services },
    Census { machines_on: [true, true], services_running_on: [none, none, nas] },
  )
}

test "gathering keeps no machine on for a service whose storage has to wait for a restart" {
  app = 2
  (setup, census) = app_without_database()
  var daemon = Daemon(setup, :mains, census)
  expect daemon.run_to(120) == [(120, stop(app, nas)), (120, start(disks, nas))]
  daemon.supply = :battery
  expect daemon.run_to(2200)
    == [(1120, :power_off(tower)), (2050, stop(disks, nas)), (2055, :power_off(nas))]
}

test "nor for its user, nor if it's still up and waiting for that user when gathering comes due" {
  (app, web) = (2, 3)
  var (setup, census) = app_without_database()
  setup.services.push(service(:essential, tower, needs: [app]))
  (setup.policy.gather_ahead, setup.policy.ride_through) = (10_000, each(u32(0), 30))
  census.services_running_on.push(nas)
  var daemon = Daemon(setup, :mains, census)
  daemon.hanging = [stop(web, nas)]
  expect daemon.run_to(120) == [(120, stop(web, nas)), (120, start(disks, nas))]
  daemon.supply = :battery
  expect daemon.run_to(1900)
    == if setup.policy.ride_through == 0 {
      [(125, :power_off(tower)), (135, stop(app, nas))]
    } else {
      [(135, stop(app, nas)), (155, :power_off(tower))]
    }
}

test "if a hung service has held up its move, it runs on where it is, and keeps no other machine on" {
  (app, hung) = (2, 3)
  var (setup, census) = app_without_database()
  setup.services.push(service(:optional, nas))
  setup.machines[tower].memory = 1000
  census.services_running_on.push(tower)
  var daemon = Daemon(setup, :mains, census)
  daemon.hanging = [stop(hung, tower)]
  daemon.hold(hung)
  expect daemon.run_to(120) == [(0, stop(hung, tower)), (120, start(disks, nas))]
  daemon.supply = :battery
  expect daemon.run_to(1900) == [(1120, :power_off(tower))]
  expect daemon.planner.services()[app] == :running(nas)
}

test "an emptied machine doesn't wait for services that one low reading has stopped for good" {
  var daemon = Daemon(pair(), :battery)
  expect daemon.run_to(1015).last() == (1015, stop(0, tower))

  // This leaves 90 s, so that every stop is due, but the power-offs aren't yet.
  daemon.charge = 4000
  expect daemon.run_to(1020) == [(1020, :power_off(nas))]
  daemon.charge = 90_000
  expect daemon.run_to(1900) == [(1025, :power_off(tower))]
}
