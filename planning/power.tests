const steady_time = 120

// At 36 W, each second takes 10 mWh.
fn Power.on_battery(self, now: u32, left: u16) -> Power {
  @after(Reading { now, is_on_mains: false, charge: u32(left) * 10, draw: 36 }, 36, steady_time)
}

fn Power.on_mains(self, now: u32) -> Power {
  @after(Reading { now, is_on_mains: true, charge: 0, draw: 36 }, 36, steady_time)
}

expect seconds_left(100_000, 100) == 3600
expect seconds_left(27, 100) == 0
expect seconds_left(u32.max_value(), 1) == 15_461_882_262

test "a gauge that's stuck, or falls slowly, doesn't move the empty time" {
  power = Power {}.on_battery(0, 600).on_battery(100, each(600, 590, 500))
  expect power.outage?.empty_at == 600
}

test "a heavier load brings the empty time forward, and a lighter one puts it back" {
  heavier = Power {}.on_battery(0, 600).on_battery(100, 200)
  expect heavier.outage?.empty_at == 300
  expect heavier.on_battery(110, 900).outage?.empty_at == 1010
}

test "mains is steady once it has stayed on, counting from the last flicker" {
  power = Power {}.on_mains(0).on_battery(100, 600).on_mains(101)
  expect not power.on_mains(220).is_steady(220, steady_time)
  expect power.on_mains(221).is_steady(221, steady_time)
  expect not power.on_mains(221).on_battery(222, 600).is_steady(222, steady_time)
}

test "flickers are one outage until mains has been steady" {
  power = Power {}.on_battery(10, 600).on_mains(20)
  expect power.on_mains(139).on_battery(150, 600).outage?.outage_began == 10
  expect power.on_mains(140).on_battery(150, 600).outage?.outage_began == 150
}

test "a flicker doesn't let a falling estimate move the empty time" {
  power = Power {}.on_battery(0, 600).on_mains(100)
  expect power.on_battery(101, 590).outage?.empty_at == 600
  expect power.on_battery(101, 610).outage?.empty_at == 711
  expect power.on_mains(220).on_battery(221, 590).outage?.empty_at == 811
}

test "a gauge that's stuck is counted down on battery, and not on mains" {
  power = Power {}.on_battery(0, 600).on_mains(100).on_battery(150, 600)
  expect power.outage?.empty_at == 650
  expect power.on_battery(300, 600).outage?.empty_at == 650
}
