// Input that a careless daemon could pass, which has to be refused or handled without a panic.

import ../outage { Planner }
import ../planning/cluster { BadSetup, Machine, Policy, Service, Setup }
import ../planning/ledger { Census }
import ../planning/power { Reading }
import ../planning/samples { closet, nas }
import ./support/by_hand { battery, cold, mains, obey, running }
import ./support/shapes { Position }

test "a reading from the past is refused" {
  var planner = running(closet())
  _ = obey(edit planner, mains(100, 3600))
  expect planner.step(battery(99, 0)) fails :clock_went_back
  expect obey(edit planner, mains(100, 3600)) == []
}

test "the largest numbers that C can pass don't overflow" {
  most = u32.max_value()
  var setup = closet()
  for edit host in setup.machines {
    host = Machine { watts: most, memory: most, boot_time: most, halt_time: most }
  }

  var planner = cold(setup)
  _ = obey(edit planner, mains(0, 0))
  expect obey(edit planner, Reading { now: most, is_on_mains: true, charge: most, draw: most })
    == []
  expect obey(edit planner, Reading { now: most, is_on_mains: false, charge: most, draw: most })
    == [:power_off(nas)]
}

// Positions are folded into range, since a setup with a bad one is refused before anything runs.
test "no amounts, readings, reports or holds make the planner panic" (
  machines: [Machine; 3],
  drawn: [Service; 4],
  policy: Policy,
  daemon: Position?,
  is_on: [Bool; 3],
  places: [Position?; 4],
  readings: List<(Reading, Bool)>,
  reports: List<(Int, Int)>,
  holds: List<(Int, Bool)>,
) {
  services = List.filled_by(4, at => Service {
    ..drawn[at],
    home: drawn[at].home.floor_mod(3),
    can_move_to: drawn[at].can_move_to.map(machine => machine.floor_mod(3)),
    needs: drawn[at].needs.map(need => need.floor_mod(4)).filter(need => need < at),
  })

  daemon_machine = daemon.map(machine => Int(machine))
  setup = Setup { machines: copy machines[..], services, policy, daemon_machine }
  census = Census {
    machines_on: List.filled_by(
      3,
      at => is_on[at] or daemon == at or places.any(place => place == at),
    ),
    services_running_on: places.map(place => place.map(machine => Int(machine))),
  }

  var planner = Planner(setup, census) catch BadSetup(problem) {
    expect problem is :no_poll_time | :machine_without_watts(_) | :machine_over_memory(_)
    return
  }

  for turn, (reading, is_obeyed) in readings.sorted_by(pair => pair.0.now) {
    for order in planner.step(reading) {
      if is_obeyed { expect planner.confirm(order.id) }
    }

    if holds.get(turn) is some((held, is_held)) {
      is_known = if is_held { planner.hold_service(held) } else { planner.release_service(held) }
      expect is_known == (0 <= held < 4) and planner.is_service_held(held) == (is_known and is_held)
    }

    (at, id) = reports.get(turn) else continue
    _ = planner.report_service_down(at, id) or planner.report_machine_down(at, id)
  }
}
