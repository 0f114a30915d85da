import ./samples { closet, database, disks, games, home_control, mini, photos, service }

test "storage is as important as its most important user, however indirect" {
  expect Cluster(closet()).services.map(each_one => each_one.importance)
    == [:essential, :essential, :essential, :essential, :normal, :optional]
}

test "services may be listed before the ones that they need" {
  services: List<Service> = [
    service(:essential, 0, needs: [2]),
    service(:optional, 0),
    service(:optional, 0, needs: [1, 1]),
  ]

  cluster = Cluster(Setup { ..closet(), services })
  expect cluster.start_order == [1, 2, 0]
  expect cluster.services.all(each_one => each_one.importance == :essential)
}

test "needs that go in a circle are refused" {
  var setup = closet()
  setup.services[disks].needs = [each(disks, database, home_control)]
  expect Cluster(setup) fails :service_with_circular_needs(0)
}

test "a need that isn't listed is refused" {
  var setup = closet()
  setup.services[photos].needs.push(each(-1, 6))
  expect Cluster(setup) fails :service_with_unknown_need(4)
}

test "a machine that isn't listed is refused" {
  unknown = each(-1, 3)
  expect Cluster(Setup { ..closet(), daemon_machine: unknown }) fails :unknown_daemon_machine

  var setup = closet()
  setup.services[games].home = unknown
  expect Cluster(setup) fails :service_with_unknown_machine(5)
  setup.services[photos].can_move_to = [unknown]
  expect Cluster(setup) fails :service_with_unknown_machine(4)
}

test "a machine has to have room for the services that call it home" {
  var setup = closet()
  setup.machines[mini].memory = 1000
  expect Cluster(setup).machines.size == 3
  setup.machines[mini].memory = 999
  expect Cluster(setup) fails :machine_over_memory(2)
}

test "fields that were left zero are refused" {
  expect Cluster(Setup { ..closet(), machines: [] }) fails :no_machines

  var setup = closet()
  setup.machines[mini].watts = 0
  expect Cluster(setup) fails :machine_without_watts(2)
  setup.policy.poll_time = 0
  expect Cluster(setup) fails :no_poll_time
}
