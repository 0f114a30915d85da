// Laws about whole runs of the exported calls. Nothing calls these: they're here to be proved.

import ./outage { Planner }
import ./planning/ledger { Order }
import ./planning/power { Reading }

// What a daemon can do to a planner.
pub type Call = step(Reading) | confirm(Int)

// Returns the ids of all the orders that the calls give.
pub fn ids_are_never_reused(edit planner: Planner, calls: [Call]) -> List<Int> {
  claim every later in 0..result.size {
    every earlier in 0..later { result[earlier] < result[later] }
  }

  var ids = List<Int>()
  for call in calls {
    invariant planner.next_id() == (old planner).next_id() + ids.size
    invariant every at, id in ids { id == (old planner).next_id() + at }

    ids += make(edit planner, call).map(order => order.id)
  }

  ids
}

// Once an order has been confirmed or replaced, a report of it is refused, whatever comes between.
// `confirm` claims that it then changes nothing.
pub fn a_late_report_is_ignored(edit planner: Planner, id: Int, calls: [Call]) -> Bool {
  claim if (old planner).is_done_with(id) { not result }

  for call in calls {
    invariant if (old planner).is_done_with(id) { planner.is_done_with(id) }

    _ = make(edit planner, call)
  }

  planner.confirm(id)
}

pub fn a_second_report_is_ignored(edit planner: Planner, id: Int, calls: [Call]) -> Bool {
  claim not result

  planner.confirm(id) and a_late_report_is_ignored(edit planner, id, calls)
}

fn make(edit planner: Planner, call: Call) -> List<Order> {
  match call {
    :step(reading) => planner.step(reading) catch _ { [] }
    :confirm(id) => {
      _ = planner.confirm(id)
      []
    }
  }
}
