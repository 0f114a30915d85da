// Follows the battery's readings, to tell when it will be empty and whether mains is steady.

import ./cluster { Seconds, Watts }
import ./rules { gives_up_no_time, is_from_past_readings, runs_out_at }

// If a read of the battery fails, repeat the last charge and draw. Don't pass 0, since one low
// reading is believed.
pub data Reading {
  // The time on a clock that never goes back, such as CLOCK_MONOTONIC.
  now: Seconds,
  // Mains is on, and hasn't failed since the last reading.
  is_on_mains: Bool,
  // The energy that's left in the battery, in milliwatt-hours.
  charge: u32,
  // The load on the battery, or what that would be if mains failed. It's 0 if the battery
  // doesn't report it.
  draw: Watts,
}

pub data Estimate {
  // When the power first failed. Flickers count as one outage until mains has been steady.
  outage_began: Int,
  // How long the battery would last, going by the latest reading alone.
  seconds_left: Int,
  // The empty time that the plan works back from.
  empty_at: Int,
}

// The latest reading on battery, and what has been drawn while its charge stayed the same.
pub data Gauge {
  read_at: Int,
  charge: u32,
  // The draw, or what a draw of 0 stood for.
  watts: Int,
  // The watt-seconds since the first reading with this charge. Watts times seconds may not fit an
  // Int.
  drawn: i128,
}

pub data Power {
  // When mains came back, if it's on.
  mains_since: Int? = none,
  // The latest estimate on battery. It's kept through flickers, until mains has been steady.
  outage: Estimate? = none,
  // This is kept for as long as `outage` is.
  gauge: Gauge? = none,
}

// A milliwatt-hour is 3.6 watt-seconds.
fn watt_seconds(charge: u32) -> Int { Int(charge) * 36 / 10 }

// Returns how many whole seconds a charge lasts.
pub fn seconds_left(charge: u32, watts: Int) -> Int {
  require watts > 0
  claim result * watts * 10 <= charge * 36 < (result + 1) * watts * 10

  watt_seconds(charge) / watts
}

// Returns the state after a reading, whose draw is taken to be `watts`.
pub fn Power.after(self, reading: Reading, watts: Int, steady_time: Seconds) -> Power {
  require watts > 0
  proved require is_from_past_readings(self, reading.now)
  spec own_left = seconds_left(reading.charge, watts)

  // The wait for steady power starts again after every flicker.
  claim (result.mains_since is not none) == reading.is_on_mains
  claim if result.mains_since is some(since) {
    since == (@mains_since else reading.now)
      and result.outage == if reading.now - since >= steady_time { none } else { @outage }
  }

  // The plan never counts on more time than the reading gives.
  claim if not reading.is_on_mains {
    result.outage is some(estimate)
      and estimate.seconds_left == own_left
      and estimate.empty_at <= reading.now + own_left
  }

  claim if not reading.is_on_mains and @outage is some(before) and result.outage is some(estimate) {
    estimate.outage_began == before.outage_began
      and if own_left < before.seconds_left {
        estimate.empty_at <= before.empty_at
      } else if own_left == before.seconds_left {
        estimate.empty_at <= before.empty_at + reading.now - (@mains_since else reading.now)
      } else {
        result.gauge is some(gauge) and estimate.empty_at == runs_out_at(gauge)
      }
  }

  claim if not reading.is_on_mains {
    result.outage is some(estimate)
      and result.gauge is some(gauge)
      and estimate.empty_at <= runs_out_at(gauge)
      and gives_up_no_time(estimate, gauge, self, reading.now)
  }

  now = Int(reading.now)
  if reading.is_on_mains {
    since = @mains_since else now
    if now - since >= steady_time { return Power { mains_since: since } }
    return Power { ..self, mains_since: since }
  }

  gauge = Gauge { read_at: now, charge: reading.charge, watts, drawn: @drawn_before(reading) }
  left = seconds_left(reading.charge, watts)
  var estimate = Estimate { outage_began: now, seconds_left: left, empty_at: gauge.empty_at() }
  if @outage is some(before) {
    estimate.outage_began = before.outage_began

    // A gauge that's coarse or stuck falls more slowly than the clock runs. Adding its answer to
    // the time would push the shutdown back at every reading.
    if left < before.seconds_left { estimate.empty_at = min(estimate.empty_at, before.empty_at) }

    // A full battery reads the same at every flicker too, so only time on battery is counted down.
    if left == before.seconds_left {
      time_on_mains = now - (@mains_since else now)
      estimate.empty_at = min(estimate.empty_at, before.empty_at + time_on_mains)
    }
  }

  Power { outage: estimate, gauge }
}

// Returns the watt-seconds drawn since the battery first gave this reading's charge.
fn Power.drawn_before(self, reading: Reading) -> i128 {
  last = @gauge else return 0
  if last.charge != reading.charge { return 0 }
  time_on_battery = (@mains_since else Int(reading.now)) - last.read_at
  last.drawn + i128(last.watts) * time_on_battery
}

// Returns when the part of the charge that hasn't been drawn runs out.
fn Gauge.empty_at(self) -> Int {
  unspent = max(watt_seconds(@charge) - @drawn, 0)
  @read_at + Int(unspent / @watts)
}

pub fn Power.is_steady(self, now: Seconds, steady_time: Seconds) -> Bool {
  @mains_since is some(since) and now - since >= steady_time
}
