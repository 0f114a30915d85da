import ./samples { closet, database, disks, games, app, mini, photos, service }

test "storage is as important as its most important user, however indirect" {
  expect Cluster(closet()).services.map(each_one => each_one.importance)
    == [:essential, :essential, :optional, :essential, :essential, :normal]
}

test "services may be listed before the ones that they need" {
  services: List<Service> = [
    service(:essential, 0, needs: [2]),
    service(:optional, 0),
    service(:optional, 0, needs: [1, 1]),
  ]

  cluster = Cluster(Setup { ..closet(), services })
  expect cluster.start_order == [1, 2, 0]
  expect cluster.services.all(each_one => each_one.importance == :essential)
}

test "needs that go in a circle are refused" {
  var setup = closet()
  setup.services[disks].needs = [each(disks, database, app)]
  expect Cluster(setup) fails :service_with_circular_needs(database)
}

test "a need that isn't listed is refused" {
  var setup = closet()
  setup.services[photos].needs.push(each(-1, 6))
  expect Cluster(setup) fails :service_with_unknown_need(photos)
}

test "a machine that isn't listed is refused" {
  unknown = each(-1, 3)
  expect Cluster(Setup { ..closet(), daemon_machine: unknown }) fails :unknown_daemon_machine

  var setup = closet()
  setup.services[games].home = unknown
  expect Cluster(setup) fails :service_with_unknown_machine(games)
  setup.services[app].can_move_to = [unknown]
  expect Cluster(setup) fails :service_with_unknown_machine(app)
}

test "a machine has to have room for the services that call it home" {
  var setup = closet()
  setup.machines[mini].memory = 1000
  expect Cluster(setup).machines.size == 3
  setup.machines[mini].memory = 999
  expect Cluster(setup) fails :machine_over_memory(mini)
}

test "fields that were left zero are refused" {
  expect Cluster(Setup { ..closet(), machines: [] }) fails :no_machines

  var setup = closet()
  setup.machines[mini].watts = 0
  expect Cluster(setup) fails :machine_without_watts(mini)
  setup.policy.poll_time = 0
  expect Cluster(setup) fails :no_poll_time
}
