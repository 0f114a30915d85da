// Examples of an outage that cuts a restart short, so that some services have to wait for the next.

import ../planning/cluster { Setup }
import ../planning/ledger { Census }
import ../planning/samples { machine, start, stop }
import ./daemon { Daemon, nas, pair, service, tower }

const disks = 0

test "no room is kept for a service that has to wait for a restart" {
  (backup, database) = (1, 2)
  services = [
    service(:essential, nas),
    service(:essential, nas, needs: [disks], memory: 3000),
    service(:essential, tower, can_move_to: [nas]),
  ]

  census = Census { machines_on: [true, true], services_running_on: [none, none, tower] }
  var daemon = Daemon(Setup { ..pair(), services }, :mains, census)
  expect daemon.run_to(115) == []
  expect daemon.planner.report_machine_down(tower, 0)
  expect daemon.run_to(120) == [(120, start(disks, nas))]
  daemon.supply = :battery
  expect daemon.run_to(2200) == [
    (125, start(database, nas)),
    (2050, stop(disks, nas)),
    (2050, stop(database, nas)),
    (2055, :power_off(nas)),
  ]

  expect daemon.planner.services()[backup] is :stopped
}

test "that holds too if nothing has failed, and a hung guest has taken a service's place" {
  // Machine 2 never boots. Dns sets off for tower, and the last service is to have its room on nas.
  (guest, dns) = (1, 2)
  services = [
    service(:essential, nas),
    service(:essential, 3),
    service(:essential, tower, can_move_to: [nas]),
    service(:essential, nas, needs: [disks], memory: 3000),
  ]

  machines = [machine(120, 1000), machine(40, 4000), machine(20, 0), machine(20, 1000)]
  places: List<Int?> = [none, tower, nas, none]
  census = Census { machines_on: [true, true, false, true], services_running_on: places }
  var daemon = Daemon(Setup { ..pair(), machines, services }, :mains, census)
  daemon.hanging = [:power_on(2), start(disks, nas), stop(guest, tower)]
  expect daemon.run_to(180) == [(120, :power_on(2))]
  expect daemon.run_to(300)
    == [(185, stop(guest, tower)), (185, start(disks, nas)), (190, stop(dns, nas))]

  daemon.supply = :battery
  expect daemon.run_to(1000) == [(305, start(dns, nas))]
}
