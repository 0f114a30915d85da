// Compares the empty time with a plain model, which works it out from all the readings so far.

import ../outage { Planner }
import ../planning/power { Reading }
import ../planning/samples { all_at_home, closet }

// A reading, with the watts that its draw stands for.
data Entry { reading: Reading, watts: Int }

// The watt-seconds drawn since the battery first gave the charge that the last reading has.
fn drawn_at_last_charge(entries: [Entry]) -> Int {
  charge = entries[entries.size - 1].reading.charge
  var drawn = 0
  for at in reverse 0..entries.size - 1 {
    Entry { reading, watts } = entries[at]
    if reading.is_on_mains { continue }
    if reading.charge != charge { break }
    drawn += watts * (entries[at + 1].reading.now - reading.now)
  }

  drawn
}

// The entries are those since mains was last steady, and the last is on battery.
fn empty_time(entries: [Entry]) -> Int {
  Entry { reading, watts } = entries[entries.size - 1]
  unspent_tenths = max(Int(reading.charge) * 36 - drawn_at_last_charge(entries) * 10, 0)
  by_count = reading.now + unspent_tenths / (watts * 10)

  earlier = entries[..entries.size - 1]
  at = earlier.find_last_where(entry => not entry.reading.is_on_mains) else return by_count
  (left, left_before) = (own_estimate(entries[entries.size - 1]), own_estimate(entries[at]))
  if left > left_before { return by_count }
  time_on_mains = if left == left_before { reading.now - entries[at + 1].reading.now } else { 0 }
  min(by_count, empty_time(entries[..at + 1]) + time_on_mains)
}

fn own_estimate(entry: Entry) -> Int { Int(entry.reading.charge) * 36 / (entry.watts * 10) }

// There are few charges and draws, so that they often repeat. Mains is steady after 120 s.
const charges: [u32] = [10_001, 10_001, 10_001, 10_001, 10_001, 10_000, 9000, 400]
const draws: [u32] = [100, 101, 0, 99, 100, 0, 7, 180]
const gaps: [u32] = [5, 5, 0, 1, 5, 60, 119, 120]

type Choice = Int where 0 <= it <= 7
data Poll { gap: Choice, is_on_mains: Bool, charge: Choice, draw: Choice, is_obeyed: Bool }

test "the empty time counts all that was drawn while the gauge was stuck, and no more" (
  polls: [Poll; 24],
) {
  var setup = closet()
  setup.policy.other_watts = 5
  var planner = Planner(setup, all_at_home(setup)), entries = List<Entry>()
  var now: u32 = 0, mains_since: u32? = none
  for poll in polls {
    now += gaps[poll.gap]
    (charge, draw) = (charges[poll.charge], draws[poll.draw])
    reading = Reading { now, is_on_mains: poll.is_on_mains, charge, draw }
    load =
      [0, 1, 2].sum(at => if planner.machines()[at] is :off { 0 } else { setup.machines[at].watts })
    entries.push(Entry { reading, watts: if draw > 0 { draw } else { 5 + load } })

    mains_since = if reading.is_on_mains { mains_since else now } else { none }
    if mains_since is some(since) and now - since >= setup.policy.steady_time { entries.clear() }

    for order in planner.step(reading) {
      if poll.is_obeyed { expect planner.confirm(order.id) }
    }

    if not reading.is_on_mains { expect planner.plan()?.empty_at == empty_time(entries) }
  }
}
