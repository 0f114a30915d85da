import ./cluster { Setup }
import ./samples { closet, games, photos }

fn plan_for(setup: Setup, empty_at: Int) -> Plan {
  Timetable(Cluster(setup)).plan(Estimate { outage_began: 0, seconds_left: empty_at, empty_at })
}

test "a shutdown takes the longest chain of stops, a halt, their polls and the margin" {
  expect Timetable(Cluster(closet())).shutdown_time == 3 * (30 + 5) + (20 + 5) + 60
}

test "optional services go first, then normal ones, and essential ones at their last chance" {
  expect plan_for(closet(), 3600) == Plan {
    empty_at: 3600,
    gather_at: 2810,
    stop_at: [3445, 3410, 2210, 3480, 3480, 2810],
    power_off_at: 3515,
  }
}

test "nothing is shed during the ride-through" {
  plan = plan_for(closet(), 500)
  expect plan.gather_at == 30 and plan.stop_at[photos] == 30 and plan.stop_at[games] == 30
}

test "a last chance doesn't wait for the ride-through" {
  expect plan_for(closet(), 160).stop_at == [5, -30, 30, 40, 40, 5]
}

test "optional services never outlast normal ones" {
  var setup = closet()
  setup.policy.shed_ahead = 0
  expect plan_for(setup, 3600).stop_at[games] == 2810
}

test "a cluster with no services only has machines to power off" {
  plan = plan_for(Setup { ..closet(), services: [] }, 3600)
  expect plan.stop_at.is_empty() and plan.power_off_at == 3515
}
