// What the power supply calls for at a reading, and allows.

import ./cluster { Seconds }
import ./timetable { Plan }

pub data Conditions {
  now: Seconds,
  // There's a plan just when the reading is on battery, so never when a restart is allowed.
  plan: Plan?,
  may_restart: Bool,
  // How long the battery would last from now.
  seconds_left: Int,
  shutdown_time: Int,
}

// The final shutdown has begun.
pub fn Conditions.is_shutting_down(self) -> Bool {
  @plan is not none and @seconds_left <= @shutdown_time
}

// Every machine is due to be powered off.
pub fn Conditions.is_last_call(self) -> Bool { @plan is some(plan) and @now >= plan.power_off_at }
