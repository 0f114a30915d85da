// A law about a run would be empty if no run kept to its terms.

import ./planning/ledger { Placement }
import ./planning/samples { all_at_home, closet, dns, mini, tower }

// At 180 W, each second takes 50 mWh. The closet's shutdown time is 190 s.
fn draining(now: Int) -> Reading {
  Reading { now: u32(now), is_on_mains: false, charge: u32((190 - now) * 50), draw: 180 }
}

test "with just the shutdown time left and nothing confirmed, every machine halts before the margin" {
  var planner = Planner(closet(), all_at_home(closet()))
  calls = List.filled_by(38, poll => Call.step(draining(5 * (poll + 1))))
  expect machines_are_off_in_time(edit planner, closet(), draining(0), calls, 190)
  expect planner.machines().all(state => state is :halting(halt) and halt.deadline < 190 - 60)
}

test "a late reading, a reading on mains, or one that promises too much is outside the terms" {
  var planner = Planner(closet(), all_at_home(closet()))
  reading = each(
    draining(6),
    Reading { ..draining(5), is_on_mains: true },
    Reading { ..draining(5), draw: 90 },
  )

  expect not machines_are_off_in_time(edit planner, closet(), draining(0), [:step(reading)], 190)
}

test "a gauge that's stuck through a flicker is within the terms, and the whole rest is counted on" {
  var planner = Planner(closet(), all_at_home(closet()))
  stuck = draining(0)
  calls: List<Call> = [
    :step(Reading { ..stuck, now: 5, is_on_mains: true }),
    :step(Reading { ..stuck, now: 60, draw: 0 }),
    :step(Reading { ..stuck, now: 65, draw: 90 }),
  ]

  expect drawn_energy_is_not_counted_on(edit planner, closet(), stuck, calls)
    == Budget { drawn: 10 * 180, counted_on: 180 * 180 }
}

test "another charge, or steady mains, ends a stuck gauge's run" {
  var planner = Planner(closet(), all_at_home(closet()))
  stuck = draining(0)
  mains = Reading { ..stuck, now: 5, is_on_mains: true }
  between = each([draining(5), draining(6)], [mains, Reading { ..mains, now: 125 }])
  calls = (between[..] + [Reading { ..stuck, now: 130 }]).map(reading => Call.step(reading))
  expect drawn_energy_is_not_counted_on(edit planner, closet(), stuck, calls) is none
}

test "a run's first report is accepted, though no second one ever is" {
  var planner = Planner(closet(), all_at_home(closet()))
  report = each(Report.service_down(dns, 0), Report.machine_down(mini, 0))
  expect a_past_run_is_not_reported(edit planner, report, [])
  expect not a_past_run_is_not_reported(edit planner, report, [])
}

test "what has failed is tried again as soon as the wait is over" {
  (report, subject) = each(
    (Report.service_down(dns, 0), Subject.service(Placement { service: dns, machine: mini })),
    (Report.machine_down(mini, 0), Subject.machine(mini)),
  )

  var planner = Planner(closet(), all_at_home(closet()))
  mains = Reading { now: 0, is_on_mains: true, charge: 90_000, draw: 180 }
  _ = planner.step(mains)
  expect send(edit planner, report)
  calls = List.filled_by(30, second => Call.step(Reading { ..mains, now: u32(200 + second) }))
  expect a_failure_is_waited_out(
    edit planner,
    closet(),
    subject,
    Reading { ..mains, now: 200 },
    calls,
  ) == 220
}

test "a held service would be started, but for the hold" {
  var planner = Planner(closet(), all_at_home(closet()))
  mains = Reading { now: 0, is_on_mains: true, charge: 90_000, draw: 180 }
  released = each(dns, dns + 1)
  calls: List<Call> = [
    :step(mains),
    :confirm(1),
    :release(released),
    :step(Reading { ..mains, now: 120 }),
  ]
  expect a_held_service_is_not_started(edit planner, dns, calls) == (released == dns)
}

test "failures in a shutdown with no time to spare are within the terms" {
  var planner = Planner(closet(), all_at_home(closet()))
  failures: List<Call> = [:report(:service_down(dns, 0)), :report(:machine_down(tower, 0))]
  calls = failures + List.filled_by(38, poll => Call.step(draining(5 * (poll + 1))))
  expect machines_are_off_in_time(edit planner, closet(), draining(0), calls, 190)
  expect planner.machines()[tower] is :off
}
