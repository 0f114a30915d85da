// Follows the battery's readings, to tell when it will be empty and whether mains is steady.

import ./cluster { Seconds, Watts }

pub data Reading {
  // The time on a clock that never goes back, such as CLOCK_MONOTONIC.
  now: Seconds,
  is_on_mains: Bool,
  // The energy that's left in the battery, in milliwatt-hours.
  charge: u32,
  // The load on the battery, or 0 if it isn't known.
  draw: Watts,
}

pub data Estimate {
  // When the power first failed. Flickers count as one outage until mains has been steady.
  outage_began: Int,
  // How long the battery would last, going by the latest reading alone.
  seconds_left: Int,
  // The empty time that the plan works back from.
  empty_at: Int,
}

pub data Mains {
  since: Int,
  // When the outage began, unless mains has been steady since.
  outage_began: Int?,
}

pub type Power = unknown | mains(Mains) | battery(Estimate)

// Returns how many whole seconds a charge lasts. A milliwatt-hour is 3.6 watt-seconds.
pub fn seconds_left(charge: u32, watts: Int) -> Int {
  require watts > 0
  claim result * watts * 10 <= charge * 36 < (result + 1) * watts * 10

  Int(charge) * 36 / 10 / watts
}

// Returns the state after a reading, by which the battery would last for `left` seconds.
pub fn Power.after(self, reading: Reading, left: Int, steady_time: Seconds) -> Power {
  claim (result is :mains(_)) == reading.is_on_mains

  // The wait for steady power starts again after every flicker.
  claim if result is :mains(mains) {
    mains.since == if self is :mains(before) { before.since } else { reading.now }
  }

  // The plan never counts on more time than the reading gives.
  claim if not reading.is_on_mains {
    result is :battery(estimate)
      and estimate.seconds_left == left
      and estimate.empty_at <= reading.now + left
  }

  claim if self is :battery(before) and result is :battery(estimate) {
    estimate.outage_began == before.outage_began
      and if left <= before.seconds_left or reading.now + left <= before.empty_at {
        estimate.empty_at <= before.empty_at
      } else {
        estimate.empty_at == reading.now + left
      }
  }

  now = Int(reading.now)
  if reading.is_on_mains {
    since = if self is :mains(before) { before.since } else { now }
    outage_began = if now - since >= steady_time { none } else { @outage_began() }
    return :mains(Mains { since, outage_began })
  }

  // A gauge that's coarse or stuck falls more slowly than the clock runs. Adding its answer to the
  // time would push the shutdown back at every reading.
  var empty_at = now + left
  if self is :battery(before) and left <= before.seconds_left {
    empty_at = min(empty_at, before.empty_at)
  }

  :battery(Estimate { outage_began: @outage_began() else now, seconds_left: left, empty_at })
}

fn Power.outage_began(self) -> Int? {
  match self {
    :unknown => none
    :mains(mains) => mains.outage_began
    :battery(estimate) => estimate.outage_began
  }
}

pub fn Power.is_steady(self, now: Seconds, steady_time: Seconds) -> Bool {
  self is :mains(mains) and now - mains.since >= steady_time
}
