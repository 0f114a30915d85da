// Follows the battery's readings, to tell when it will be empty and whether mains is steady.

import ./cluster { Seconds, Watts }

pub data Reading {
  // The time on a clock that never goes back, such as CLOCK_MONOTONIC.
  now: Seconds,
  // Mains is on, and hasn't failed since the last reading.
  is_on_mains: Bool,
  // The energy that's left in the battery, in milliwatt-hours.
  charge: u32,
  // The load on the battery, or what that would be if mains failed. It's 0 if it isn't known.
  draw: Watts,
}

pub data Estimate {
  // When the power first failed. Flickers count as one outage until mains has been steady.
  outage_began: Int,
  // How long the battery would last, going by the latest reading alone.
  seconds_left: Int,
  // The empty time that the plan works back from.
  empty_at: Int,
}

pub data Power {
  // When mains came back, if it's on.
  mains_since: Int? = none,
  // The latest estimate on battery. It's kept through flickers, until mains has been steady.
  outage: Estimate? = none,
}

// Returns how many whole seconds a charge lasts. A milliwatt-hour is 3.6 watt-seconds.
pub fn seconds_left(charge: u32, watts: Int) -> Int {
  require watts > 0
  claim result * watts * 10 <= charge * 36 < (result + 1) * watts * 10

  Int(charge) * 36 / 10 / watts
}

// Returns the state after a reading, by which the battery would last for `left` seconds.
pub fn Power.after(self, reading: Reading, left: Int, steady_time: Seconds) -> Power {
  // The wait for steady power starts again after every flicker.
  claim (result.mains_since is not none) == reading.is_on_mains
  claim if result.mains_since is some(since) {
    since == (@mains_since else reading.now)
      and result.outage == if reading.now - since >= steady_time { none } else { @outage }
  }

  // The plan never counts on more time than the reading gives.
  claim if not reading.is_on_mains {
    result.outage is some(estimate)
      and estimate.seconds_left == left
      and estimate.empty_at <= reading.now + left
  }

  claim if not reading.is_on_mains and @outage is some(before) and result.outage is some(estimate) {
    estimate.outage_began == before.outage_began
      and if left < before.seconds_left {
        estimate.empty_at <= before.empty_at
      } else if left == before.seconds_left {
        estimate.empty_at <= before.empty_at + reading.now - (@mains_since else reading.now)
      } else {
        estimate.empty_at == reading.now + left
      }
  }

  now = Int(reading.now)
  if reading.is_on_mains {
    since = @mains_since else now
    return Power {
      mains_since: since,
      outage: if now - since >= steady_time { none } else { @outage },
    }
  }

  var estimate = Estimate { outage_began: now, seconds_left: left, empty_at: now + left }
  if @outage is some(before) {
    estimate.outage_began = before.outage_began

    // A gauge that's coarse or stuck falls more slowly than the clock runs. Adding its answer to
    // the time would push the shutdown back at every reading.
    if left < before.seconds_left { estimate.empty_at = min(estimate.empty_at, before.empty_at) }

    // A full battery reads the same at every flicker too, so only time on battery is counted down.
    if left == before.seconds_left {
      time_on_mains = now - (@mains_since else now)
      estimate.empty_at = min(estimate.empty_at, before.empty_at + time_on_mains)
    }
  }

  Power { outage: estimate }
}

pub fn Power.is_steady(self, now: Seconds, steady_time: Seconds) -> Bool {
  @mains_since is some(since) and now - since >= steady_time
}
