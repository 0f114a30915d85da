// The empty time, when the gauge is stuck or reports no draw. It's compared with a plain model,
// which works it out from all the readings so far, and examples follow.

import ../outage { Planner }
import ../planning/cluster { Policy, Setup }
import ../planning/ledger { Action, Census }
import ../planning/power { Reading }
import ../planning/samples { all_at_home, closet, machine, nas, service, stop, tied_closet, tower }
import ./support/by_hand { battery, hang, obey, running }

// A reading, with the watts that its draw stands for.
data Entry { reading: Reading, watts: Int }

// The watt-seconds drawn since the battery first gave the charge that the last reading has.
fn drawn_at_last_charge(entries: [Entry]) -> Int {
  charge = entries[entries.size - 1].reading.charge
  var drawn = 0
  for at in reverse 0..entries.size - 1 {
    Entry { reading, watts } = entries[at]
    if reading.is_on_mains { continue }
    if reading.charge != charge { break }
    drawn += watts * (entries[at + 1].reading.now - reading.now)
  }

  drawn
}

// The entries are those since mains was last steady, and the last is on battery.
fn empty_time(entries: [Entry]) -> Int {
  Entry { reading, watts } = entries[entries.size - 1]
  unspent_tenths = max(Int(reading.charge) * 36 - drawn_at_last_charge(entries) * 10, 0)
  by_count = reading.now + unspent_tenths / (watts * 10)

  earlier = entries[..entries.size - 1]
  at = earlier.find_last_where(entry => not entry.reading.is_on_mains) else return by_count
  (left, left_before) = (own_estimate(entries[entries.size - 1]), own_estimate(entries[at]))
  if left > left_before { return by_count }
  time_on_mains = if left == left_before { reading.now - entries[at + 1].reading.now } else { 0 }
  min(by_count, empty_time(entries[..at + 1]) + time_on_mains)
}

fn own_estimate(entry: Entry) -> Int { Int(entry.reading.charge) * 36 / (entry.watts * 10) }

// There are few charges and draws, so that they often repeat. Mains is steady after 120 s.
const charges: [u32] = [10_001, 10_001, 10_001, 10_001, 10_001, 10_000, 9000, 400]
const draws: [u32] = [100, 101, 0, 99, 100, 0, 7, 180]
const gaps: [u32] = [5, 5, 0, 1, 5, 60, 119, 120]

type Choice = Int where 0 <= it <= 7
data Poll { gap: Choice, is_on_mains: Bool, charge: Choice, draw: Choice, is_obeyed: Bool }

test "the empty time counts all that was drawn while the gauge was stuck, and no more" (
  polls: [Poll; 24],
) {
  var setup = closet()
  setup.policy.other_watts = 5
  var planner = Planner(setup, all_at_home(setup)), entries = List<Entry>()
  var now: u32 = 0, mains_since: u32? = none
  for poll in polls {
    now += gaps[poll.gap]
    (charge, draw) = (charges[poll.charge], draws[poll.draw])
    reading = Reading { now, is_on_mains: poll.is_on_mains, charge, draw }
    load =
      [0, 1, 2].sum(at => if planner.machines()[at] is :off { 0 } else { setup.machines[at].watts })
    entries.push(Entry { reading, watts: if draw > 0 { draw } else { 5 + load } })

    mains_since = if reading.is_on_mains { mains_since else now } else { none }
    if mains_since is some(since) and now - since >= setup.policy.steady_time { entries.clear() }

    for order in planner.step(reading) {
      if poll.is_obeyed { expect planner.confirm(order.id) }
    }

    if not reading.is_on_mains { expect planner.plan()?.empty_at == empty_time(entries) }
  }
}

test "a gauge that's stuck doesn't put off the shutdown" {
  var planner = running(tied_closet())
  for now in 0..=600 by 5 { _ = obey(edit planner, battery(now, 600)) }
  expect planner.machines().all(state => state is :off)
}

test "a draw of 0 stands for the full load of the machines that aren't off" {
  var planner = running(closet())
  _ = obey(edit planner, Reading { ..battery(0, 3600), draw: 0 })
  expect planner.plan()?.empty_at == 3600
}

test "with no draw reported, a machine counts until its power-off is confirmed" {
  var setup = closet()
  setup.policy.other_watts = 20
  services_running_on: List<Int?> = [none, none, none, nas, none, none]
  var planner = Planner(setup, Census { machines_on: [true, true, false], services_running_on })
  expect obey(edit planner, Reading { ..battery(0, 730), draw: 0 }) == []

  [power_off] = planner.step(Reading { ..battery(30, 700), draw: 0 }) else panic("tower is spare")
  expect obey(edit planner, Reading { ..battery(40, 690), draw: 0 }) == []
  expect planner.plan()?.empty_at == 730

  expect planner.confirm(power_off.id)
  expect obey(edit planner, Reading { ..battery(50, 680), draw: 0 }) == []
  expect planner.plan()?.empty_at == 50 + 680 * 180 / (40 + 20)
}

const lone_service = 0

// One machine of 100 W with one essential service, and the daemon outside the cluster.
fn lone_machine() -> Planner {
  running(Setup {
    machines: [machine(100, 1000)],
    services: [service(:essential, tower)],
    policy: Policy { ..closet().policy, gather_ahead: 900 },
    daemon_machine: none,
  })
}

// The charge is six minutes' worth at 100 W.
fn stuck(now: Int, draw: u32) -> Reading {
  Reading { now: u32(now), is_on_mains: false, charge: 10_000, draw }
}

fn Planner.empty_time_after(edit self, reading: Reading) -> Int? {
  _ = @step(reading)
  @plan()?.empty_at
}

test "a stuck gauge is counted down while the draw wavers" {
  var planner = lone_machine(), empty_times = List<Int?>(), log = List<(Int, Action)>()
  for now in 0..7200 by 5 {
    for action in hang(edit planner, stuck(now, u32(100 + now % 2))) { log.push((now, action)) }
    empty_times.push(planner.plan()?.empty_at)
  }

  expect log == [(260, stop(lone_service, tower)), (275, :power_off(tower))]
  expect empty_times[..4] == [360, 356, 359, 356]
}

test "a lighter load only stretches what hasn't been drawn, and a new charge starts a new count" {
  var planner = lone_machine()
  for now in [0, 5] { _ = planner.step(stuck(now, 100)) }
  expect planner.empty_time_after(stuck(10, 50)) == 710
  expect planner.empty_time_after(Reading { ..stuck(15, 50), charge: 9990 }) == 710
  expect planner.empty_time_after(Reading { ..stuck(20, 40), charge: 9990 }) == 912
}

test "what was drawn is kept through a flicker, and forgotten once mains has been steady" {
  (mains_until, empty_at) = each((60, 423), (125, 493))
  var planner = lone_machine()
  _ = planner.step(stuck(0, 100))
  for now in 5..=mains_until by 5 {
    _ = planner.step(Reading { ..stuck(now, 100), is_on_mains: true })
  }

  expect planner.empty_time_after(stuck(mains_until + 5, 99)) == empty_at
}

test "a draw of 0 is counted at the full load" {
  var planner = lone_machine()
  _ = planner.step(stuck(0, 0))
  expect planner.empty_time_after(stuck(5, 50)) == 715
}

test "the largest draw for the longest time is counted without overflow" {
  most = u32.max_value()
  var planner = lone_machine()
  _ = planner.step(Reading { ..stuck(0, most), charge: most })
  expect planner.empty_time_after(Reading { ..stuck(most, 1), charge: most }) == most
}
