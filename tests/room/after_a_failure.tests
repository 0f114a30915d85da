// Where services go when a failure has taken their places.

import ../../planning/samples { add, app, database, found_at, mini, nas, pair, service, start }
import ../../planning/samples { stop, three_machines, tower }
import ../support/daemon { Daemon, Supply, quiet_until }
import ../support/facts { has_place, is_essential }
import ../support/shapes { Position, Shape, Situation }
import ../support/spells { Mishap, Whim, indulge, stay_on, suffer }
import ../support/world { World }

test "a service that's barred from its home goes elsewhere at once, and returns when the bar ends" {
  var daemon = quiet_until(200, pair(), :mains)
  daemon.crash(database)
  daemon.failing = [start(database, tower)]
  expect daemon.run_to(225) == [(205, stop(app, tower)), (225, start(database, tower))]
  expect not daemon.planner.confirm(daemon.id_of(start(database, tower)))

  daemon.failing = []
  expect daemon.run_to(230) == [(230, start(database, nas))]
  expect daemon.planner.is_service_barred(database, tower)
  expect daemon.run_to(2000) == [
    (235, start(app, tower)),
    (830, stop(app, tower)),
    (835, stop(database, nas)),
    (840, start(database, tower)),
    (845, start(app, tower)),
  ]
}

test "a barred service takes the first of its other machines that has room and isn't barred" {
  var setup = three_machines(retries: 0)
  roamer =
    add(edit setup, service(:essential, tower, can_move_to: [mini, nas], memory: each(2000, 2001)))
  var daemon = quiet_until(200, setup, each(Supply.all))
  daemon.crash(roamer)
  daemon.failing = [start(roamer, mini)]
  expect daemon.run_to(700)
    == if setup.services[roamer].memory == 2000 {
      [(205, start(roamer, mini)), (210, start(roamer, nas))]
    } else {
      [(205, start(roamer, nas))]
    }
}

test "nothing is stopped to make room, and a service that isn't essential waits for its home" {
  var setup = three_machines(retries: 0)
  roamer = add(edit setup, service(:essential, tower, can_move_to: [nas]))
  _hog = add(edit setup, service(:optional, nas, memory: 4000))
  ordinary = add(edit setup, service(:normal, tower, can_move_to: [mini]))

  setup.policy.shed_ahead = 0
  var daemon = quiet_until(200, setup, each(Supply.all))
  for at in [roamer, ordinary] { daemon.crash(at) }
  expect daemon.run_to(1000) == [(805, start(roamer, tower)), (805, start(ordinary, tower))]
}

test "a service whose room was taken while it was barred waits until the guest has gone home" {
  var setup = three_machines(retries: 0)
  guest = add(edit setup, service(:essential, tower, can_move_to: [nas]))
  local = add(edit setup, service(:optional, nas, memory: 4000))
  var daemon = quiet_until(200, setup, :mains)
  daemon.crash(local)
  expect daemon.run_to(300) == []
  daemon.crash(guest)
  expect daemon.run_to(2000) == [
    (305, start(guest, nas)),
    (905, stop(guest, nas)),
    (910, start(guest, tower)),
    (910, start(local, nas)),
  ]
}

test "a service doesn't set off for home until it may be tried there" {
  var setup = three_machines(retries: 0)
  roamer = add(edit setup, service(:essential, tower, can_move_to: [nas]))
  (setup.policy.retry_wait, setup.policy.forget_time) = (300, 100)
  var daemon = quiet_until(200, setup, :mains)
  daemon.crash(roamer)
  expect daemon.run_to(2000)
    == [(205, start(roamer, nas)), (505, stop(roamer, nas)), (510, start(roamer, tower))]
}

test "on battery, a service that went elsewhere stays there when its bar ends" {
  var setup = three_machines(retries: 0)
  roamer = add(edit setup, service(:essential, tower, can_move_to: [nas]))
  var daemon = quiet_until(200, setup, :battery)
  daemon.crash(roamer)
  expect daemon.run_to(1000) == [(205, start(roamer, nas))]
}

test "a service with no place starts, with its user, once shedding has made room" {
  var setup = pair()
  hog = add(edit setup, service(:optional, nas, memory: 4000))
  var daemon = quiet_until(200, setup, :battery)
  daemon.kill(tower)
  expect daemon.run_to(1900)
    == [(710, stop(hog, nas)), (715, start(database, nas)), (720, start(app, nas))]
}

test "no room is kept for a user whose storage has no place" {
  var setup = three_machines(retries: 0)
  storage = add(edit setup, service(:essential, tower))
  roamer = add(edit setup, service(:essential, tower, can_move_to: [nas], memory: 4000))
  user = add(edit setup, service(:essential, nas, needs: [storage]))

  var daemon = quiet_until(200, setup, :battery)
  daemon.kill(tower)
  expect daemon.run_to(1000) == [(205, stop(user, nas)), (210, start(roamer, nas))]
}

test "room is kept for a service that waits to be tried again" {
  var setup = three_machines()
  roamer = add(edit setup, service(:essential, tower, can_move_to: [mini, nas]))
  retried = add(edit setup, service(:normal, mini, memory: 2000))
  var daemon = quiet_until(200, setup, :battery)
  daemon.crash(retried)
  daemon.kill(tower)
  expect daemon.run_to(1000) == [(205, start(roamer, nas)), (225, start(retried, mini))]
}

test "a service that crashes where it isn't allowed starts at home" {
  var setup = three_machines(retries: 0)
  stray = add(edit setup, service(:normal, tower))
  var daemon = Daemon(setup, :battery, found_at(setup, [nas]))
  daemon.crash(stray)
  expect daemon.run_to(1000) == [(0, start(stray, tower))]
}

test "a displaced service doesn't wait for a machine that's booting" {
  var setup = three_machines(retries: 0)
  roamer = add(edit setup, service(:essential, tower, can_move_to: [mini, nas]))
  var daemon = Daemon(setup, :mains, found_at(setup, [tower], off: [mini]))
  daemon.hanging = [:power_on(mini)]
  expect daemon.run_to(130) == [(120, :power_on(mini))]
  daemon.crash(roamer)
  expect daemon.run_to(1000)[..1] == [(135, start(roamer, nas))]
}

fn World.expect_to_settle(edit self, situation: Situation) {
  stay_on(
    edit self,
    situation,
    100 + if situation == :gathering { Int(@setup.policy.fallback_time) } else { 0 },
  )
  last_order = @last_order
  stay_on(edit self, situation, 20)
  expect @last_order == last_order

  for at, service in @setup.services {
    may_roam = is_essential(@setup, at)
    is_open = List.filled_by(
      3,
      host => has_place(self, @setup, at, host, other => @takes_room(other, host)),
    )
    can_run = service.needs.all(need => @is_running(need)) and not @is_held_off(at)
    if @place_of(at) is some(machine) {
      expect can_run and (may_roam or machine == service.home)
      if situation == :mains and machine != service.home { expect not is_open[service.home] }
    } else if can_run and (may_roam or situation != :gathering) {
      expect not is_open[service.home]
      if may_roam { expect not service.can_move_to.any(other => is_open[other]) }
    }
  }
}

test "while bars last, the cluster settles, and nothing that has a place stays stopped" (
  shape: Shape,
  situation: Situation,
  mishaps: [(Position, Mishap); 6],
) {
  var world = shape.crowded_world(situation)
  for (polls, mishap) in mishaps {
    stay_on(edit world, situation, polls)
    suffer(edit world, mishap)
  }

  world.expect_to_settle(situation)
}

test "while bars and holds last, nothing else that has a place stays stopped" (
  shape: Shape,
  situation: Situation,
  events: [(Position, Whim?, Mishap?); 8],
) {
  var world = shape.crowded_world(situation)
  for (polls, whim, mishap) in events {
    stay_on(edit world, situation, polls)
    if mishap is some(trouble) { suffer(edit world, trouble) }

    // On battery, what's released stays stopped though it has a place.
    if whim is some(wish) and (wish is :hold(_) or situation == :mains) {
      indulge(edit world, wish)
    }
  }

  world.expect_to_settle(situation)
}
