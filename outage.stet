// Decides what a small cluster moves, stops and powers off as its backup battery drains, and how it
// recovers. The caller keeps the clock, reads the battery and runs the commands.

import ./planning/cluster { BadSetup, Cluster, Seconds, Setup }
import ./planning/conditions { Conditions }
import ./planning/failures { Failures }
import ./planning/goals { Goals }
import ./planning/ledger { BadCensus, Census, Ledger, MachineState, Order, Placement, ServiceState }
import ./planning/power { Power, Reading, seconds_left }
import ./planning/proposals { propose }
import ./planning/restart
import ./planning/rules { adds_users, assumed_draw, awaits, counts_draw, covers_restart }
import ./planning/rules { dates_failures, ends_machine_run, ends_service_run, full_load }
import ./planning/rules { gives_up_no_time, has_been_steady, has_fair_deadlines, has_fallen }
import ./planning/rules { heeds_failures, is_as_found, is_as_given, is_barred, is_ended_by }
import ./planning/rules { is_fit_to_restart, is_from_past_readings, is_machine_run }
import ./planning/rules { is_no_held_start, is_no_restart, is_on_schedule, is_service_run, is_up }
import ./planning/rules { just_confirms, keeps_only_what_was_up, leaves_daemon_for_last }
import ./planning/rules { leaves_time, nothing_is_presumed_gone, nothing_uses_what_is_stopping }
import ./planning/rules { place_of, powers_off_on_time, records, records_runs, runs_out_at }
import ./planning/rules { sets_deadlines, sets_hold, starts_fit, stops_for_holds, stops_on_time }
import ./planning/rules { time_left, was_safe, will_be_off_by }
import ./planning/timetable { Plan, Timetable, is_no_later }

pub type BadReading = clock_went_back

pub type Planner {
  // What the daemon gave to `new`.
  setup: ProofOnly<Setup>,
  cluster: Cluster,
  timetable: Timetable,
  ledger: Ledger,
  goals: Goals,
  // Whether the daemon holds each service. Only a step acts on it.
  is_held: List<Bool>,
  power: Power = Power {},
  now: Seconds = 0,
}
  claim @ledger.services.size == @cluster.services.size == @goals.is_kept_up.size == @is_held.size
  claim is_as_given(@cluster, @setup)
  claim @timetable.is_long_enough_for(@cluster)
  claim nothing_uses_what_is_stopping(@cluster, @ledger.services, @now)
  claim has_fair_deadlines(@ledger, @cluster, @now)
  claim is_from_past_readings(@power, @now)

// Begins from what's running now, which may be anything from the whole cluster to nothing.
export fn Planner.new(setup: Setup, census: Census) -> Planner fails BadSetup | BadCensus {
  claim if succeeds {
    result.power == Power {} and not result.goals.is_kept_up.has(true)
  }

  claim if succeeds { not result.is_held.has(true) }

  // What the other claims know of the cluster is what the daemon said.
  claim if succeeds { result.setup == setup and is_as_found(result.ledger, census) }

  cluster = Cluster(setup)
  ledger = Ledger(cluster, census)
  Planner {
    setup: proof_only(setup),
    cluster,
    timetable: Timetable(cluster),
    ledger,
    goals: Goals(ledger),
    is_held: List.filled(cluster.services.size, false),
  }
}

// Takes a reading, and returns the orders to carry out now. Call it at least once in every
// `poll_time`. Each order is given once, so keep trying until it's done, and then confirm it. A
// start or a power-on that has failed can be reported down instead. An order replaces any
// unfinished one for the same service or machine, and a power-off replaces those for the machine's
// services too.
export fn Planner.step(edit self, reading: Reading) -> List<Order> fails BadReading {
  claim fails == (reading.now < old @now)
  claim if fails { identical(self, old self) }
  claim if succeeds { @now == reading.now }
  claim identical(@setup, old @setup)
  claim identical(@cluster, old @cluster) and identical(@timetable, old @timetable)

  // **Storage** and **one place.**
  claim nothing_is_presumed_gone(old @ledger.services, @ledger.services, reading.now)
  claim if succeeds {
    every order in result {
      was_safe(order.action, @cluster, old @ledger.services, @ledger.services, reading.now)
    }
  }

  claim if succeeds { starts_fit(result, @cluster, @ledger.services) }

  // **Reports.** No id is given twice, and the planner only waits for what it has ordered.
  claim if succeeds { records(@ledger, old @ledger, result) }
  claim sets_deadlines(@ledger, old @ledger, @cluster, reading.now)
  claim if succeeds { records_runs(@ledger, old @ledger, result) }

  // **Trying again.** Nothing is tried while it's barred, or too soon after it failed.
  claim if succeeds {
    dates_failures(@ledger.failures, old @ledger.failures, @cluster.policy, reading.now)
      and heeds_failures(result, @ledger.failures, @cluster.policy, reading.now)
  }

  // **Holds.** What's held, or uses what is, isn't started, and is told to stop as soon as that's
  // safe. From then on it isn't kept up, so it has to wait for a restart.
  claim identical(@is_held, old @is_held)
  claim if succeeds { adds_users(@goals.is_held_off, @is_held, @cluster) }
  claim if succeeds {
    every order in result {
      is_no_held_start(order.action, @is_held)
        and is_no_held_start(order.action, @goals.is_held_off)
    }
  }

  claim if succeeds {
    stops_for_holds(@ledger.services, @goals.is_held_off, @cluster, reading.now)
  }

  claim if succeeds {
    every at, state in @ledger.services {
      if @goals.is_held_off[at] and not is_up(state) { @goals.is_given_up(at) }
    }
  }

  // What the planner knows of the power comes from the readings.
  claim if succeeds {
    @power.mains_since
      == if reading.is_on_mains { (old @power.mains_since) else reading.now } else { none }
  }

  claim if succeeds and not reading.is_on_mains {
    @power.outage is some(estimate)
      and estimate.seconds_left == time_left(reading, @cluster, old @ledger.machines)
      and estimate.empty_at <= reading.now + estimate.seconds_left
  }

  // **Stuck gauge.** What's drawn at one charge is counted until mains has been steady.
  claim if succeeds {
    if not reading.is_on_mains {
      watts = assumed_draw(reading, @cluster, old @ledger.machines)
      @power.gauge is some(gauge)
        and counts_draw(gauge, old @power, reading, watts)
        and @power.outage is some(estimate)
        and estimate.empty_at <= runs_out_at(gauge)
    } else if has_been_steady(@power, @cluster, reading.now) {
      @power.gauge is none
    } else {
      @power.gauge == old @power.gauge
    }
  }

  // **No false alarm.** The battery isn't taken to be emptier than the readings have shown.
  claim if succeeds and not reading.is_on_mains {
    @power.outage is some(estimate)
      and @power.gauge is some(gauge)
      and gives_up_no_time(estimate, gauge, old @power, reading.now)
  }

  // **No postponing.** An outage is only forgotten once mains is steady, and until then, a falling
  // estimate makes nothing later.
  claim if succeeds and old @power.outage is some(before) {
    if reading.is_on_mains {
      @power.outage == before or has_been_steady(@power, @cluster, reading.now)
    } else {
      @power.outage is some(estimate)
        and if has_fallen(estimate, old @power, reading.now) {
          is_no_later(@timetable.plan(estimate), @timetable.plan(before))
        }
    }
  }

  // **Restart.** Without steady power and a charge for a full shutdown, only a move is finished,
  // and only if that leaves time for a shutdown.
  claim if succeeds and not is_fit_to_restart(reading, @power, @cluster, @timetable.shutdown_time) {
    seconds = time_left(reading, @cluster, old @ledger.machines)
    every order in result {
      is_no_restart(order.action, old @goals.is_kept_up)
        and leaves_time(order.action, @cluster, seconds, @timetable.shutdown_time)
    }
  }

  claim keeps_only_what_was_up(@goals.is_kept_up, old @goals.is_kept_up, old @ledger.services)
  claim if succeeds and @plan() is some(plan) {
    every at, stop_at in plan.stop_at {
      if reading.now >= stop_at { @goals.is_given_up(at) }
    }
  }

  // **On time.** On battery, whatever is due is ordered as soon as that's safe.
  claim if succeeds and @plan() is some(plan) {
    stops_on_time(@ledger, old @ledger, @cluster, plan, reading.now)
      and powers_off_on_time(@ledger, old @ledger, plan, reading.now)
  }

  // None of that would help if the daemon weren't there to carry it out.
  claim if succeeds { leaves_daemon_for_last(result, @cluster, @ledger) }

  // So the shutdown stays on schedule for the planned empty time, and for any later one.
  claim if succeeds and @plan() is some(plan) {
    every empty_at: Int {
      if plan.empty_at <= empty_at
          and (old self).is_on_schedule(empty_at, reading.now - @cluster.policy.poll_time) {
        @is_on_schedule(empty_at, reading.now)
      }
    }
  }

  if reading.now < @now { fail :clock_went_back }
  @now = reading.now
  draw = @draw(reading)
  left = seconds_left(reading.charge, draw)
  @power = @power.after(reading, draw, @cluster.policy.steady_time)
  @ledger.date_failures(@cluster, @now)

  plan = @plan()
  conditions = Conditions {
    now: @now,
    may_restart: @may_restart(reading),
    seconds_left: if plan is some(due) { due.empty_at - @now } else { left },
    shutdown_time: @timetable.shutdown_time,
    plan,
  }

  @goals.update(@cluster, @ledger, @is_held, conditions)
  orders = @ledger.issue(@cluster, propose(@cluster, @ledger, @goals, conditions), @now)

  // What a hold has just stopped waits for a restart, even if it's released before the next step.
  @goals.give_up_held(@cluster, @ledger)
  orders
}

// Reports that an order's action is complete, however late. Returns false, and changes nothing, if
// the order is unknown, was confirmed already, or has been overtaken by a later one.
export fn Planner.confirm(edit self, order_id: Int) -> Bool {
  claim if not result { identical(self, old self) }
  claim identical(self, Planner { ..old self, ledger: @ledger })

  // **Reports.** One counts just when its order is awaited, and then for that order alone.
  claim result == awaits(old @ledger, order_id)
  claim just_confirms(@ledger, old @ledger, order_id)

  // **Storage.** A report can't make a service time out.
  claim every at, state in @ledger.services {
    if state is :stopping(_) { state == (old @ledger.services)[at] }
  }

  // **One place.**
  claim every at in 0..@ledger.services.size {
    place_of(@ledger.services[at]) == place_of((old @ledger.services)[at])
      or (@ledger.services[at] is :stopped and is_ended_by(old @ledger, at, order_id))
  }

  @ledger.confirm(order_id)
}

// Reports that a service has crashed or failed to start, and that no process of it is left. The id
// is that of the order that started it, or 0 if the census found it running. If its stop is
// pending, this just confirms that. Returns false, and changes nothing, if the service is unknown
// or stopped, or the id isn't its latest start's.
export fn Planner.report_service_down(edit self, service: Int, order_id: Int) -> Bool {
  claim result == is_service_run(old @ledger, service, order_id)
  claim if not result { identical(self, old self) }
  claim identical(self, Planner { ..old self, ledger: @ledger, goals: @goals })
  claim keeps_only_what_was_up(@goals.is_kept_up, old @goals.is_kept_up, old @ledger.services)
  claim if result {
    if (old @ledger.services)[service] is :stopping(stop) {
      just_confirms(@ledger, old @ledger, stop.order)
    } else {
      ends_service_run(@ledger, old @ledger, service)
    }
  }

  if not @ledger.has_service_run(service, order_id) { return false }
  if @ledger.services[service] is :stopping(stop) { return @confirm(stop.order) }

  @goals.note_failure(@ledger)
  @ledger.fail_service(@cluster, service)
  true
}

// Reports that a machine has died or failed to boot, and is really off. The id is that of the order
// that powered it on, or 0 if the census found it on. If its power-off is pending, this just
// confirms that. Returns false, and changes nothing, if the machine is unknown, off or the
// daemon's, or the id isn't its latest power-on's.
export fn Planner.report_machine_down(edit self, machine: Int, order_id: Int) -> Bool {
  claim result
    == (is_machine_run(old @ledger, machine, order_id) and @cluster.daemon_machine != machine)
  claim if not result { identical(self, old self) }
  claim identical(self, Planner { ..old self, ledger: @ledger, goals: @goals })
  claim keeps_only_what_was_up(@goals.is_kept_up, old @goals.is_kept_up, old @ledger.services)
  claim if result {
    if (old @ledger.machines)[machine] is :halting(halt) {
      just_confirms(@ledger, old @ledger, halt.order)
    } else {
      ends_machine_run(@ledger, old @ledger, machine)
    }
  }

  if @cluster.daemon_machine == machine or not @ledger.has_machine_run(machine, order_id) {
    return false
  }

  if @ledger.machines[machine] is :halting(halt) { return @confirm(halt.order) }

  @goals.note_failure(@ledger)
  @ledger.fail_machine(@cluster, machine)
  true
}

// Says whether a service was barred from starting on a machine at the last reading.
export fn Planner.is_service_barred(self, service: Int, machine: Int) -> Bool {
  claim result
    == is_barred(@ledger.failures, :service(Placement { service, machine }), @cluster.policy, @now)

  @ledger.bars(@cluster, service, machine, @now)
}

// Says whether a machine was barred from being powered on at the last reading.
export fn Planner.is_machine_barred(self, machine: Int) -> Bool {
  claim result == is_barred(@ledger.failures, :machine(machine), @cluster.policy, @now)

  @ledger.failures.bars(:machine(machine), @cluster.policy, @now)
}

// Holds a service off from the next reading, until it's released. All that use it are stopped
// first, and stay stopped with it. Returns false, and changes nothing, if the service is unknown.
export fn Planner.hold_service(edit self, service: Int) -> Bool {
  claim result == (0 <= service < @cluster.services.size)
  claim sets_hold(@is_held, old @is_held, service, true)
  claim identical(self, Planner { ..old self, is_held: @is_held })

  @set_held(service, true)
}

// Ends any hold on a service, which then starts when a restart is allowed. Returns false, and
// changes nothing, if the service is unknown.
export fn Planner.release_service(edit self, service: Int) -> Bool {
  claim result == (0 <= service < @cluster.services.size)
  claim sets_hold(@is_held, old @is_held, service, false)
  claim identical(self, Planner { ..old self, is_held: @is_held })

  @set_held(service, false)
}

fn Planner.set_held(edit self, service: Int, is_held: Bool) -> Bool {
  if not 0 <= service < @is_held.size { return false }
  @is_held[service] = is_held
  true
}

// Says whether a service has been held and not released since, whether or not it has stopped yet.
// One that's only stopped because it uses a held one isn't held.
export fn Planner.is_service_held(self, service: Int) -> Bool {
  claim result == (0 <= service < @cluster.services.size and @is_held[service])

  @is_held.get(service) == true
}

// Returns when things are due, going by the last reading, or none unless that was on battery.
export fn Planner.plan(self) -> Plan? {
  claim result
    == if @power.mains_since is none and @power.outage is some(estimate) {
      @timetable.plan(estimate)
    } else {
      none
    }

  if @power.mains_since is none { @timetable.plan(try @power.outage) } else { none }
}

export fn Planner.services(self) -> [ServiceState] { @ledger.services }
export fn Planner.machines(self) -> [MachineState] { @ledger.machines }

// Returns the least charge, in milliwatt-hours, at which anything restarts. Check at startup that
// the battery holds this much, since otherwise nothing ever will.
export fn Planner.restart_charge(self) -> Int {
  claim every charge: u32 {
    (charge >= result)
      == covers_restart(charge, full_load(@cluster), @cluster, @timetable.shutdown_time)
  }

  restart.charge_needed(@cluster, @timetable.shutdown_time, 0)
}

// These are for the laws in proved.stet, which can't read the fields.
pub spec fn Planner.next_id(self) -> Int { @ledger.next_id }
pub spec fn Planner.is_for(self, setup: Setup) -> Bool { @setup == setup }
pub spec fn Planner.shutdown_time(self) -> Int { @timetable.shutdown_time }
pub spec fn Planner.last_step(self) -> Int { @now }
pub spec fn Planner.power_state(self) -> Power { @power }
pub spec fn Planner.failures(self) -> Failures { @ledger.failures }

pub spec fn Planner.is_on_schedule(self, empty_at: Int, now: Int) -> Bool {
  is_on_schedule(@ledger, @cluster, @timetable, empty_at, now)
}

pub spec fn Planner.will_be_off_by(self, time: Int) -> Bool {
  will_be_off_by(@ledger, @setup, time, @now)
}

// The order was given, and has since been confirmed or replaced.
pub spec fn Planner.is_done_with(self, id: Int) -> Bool {
  id < @ledger.next_id and not awaits(@ledger, id)
}

// The id has been given, or is the census's, and isn't that of a run that may be going on.
pub spec fn Planner.is_past_service_run(self, service: Int, id: Int) -> Bool {
  id < @ledger.next_id and not is_service_run(@ledger, service, id)
}

pub spec fn Planner.is_past_machine_run(self, machine: Int, id: Int) -> Bool {
  id < @ledger.next_id and not is_machine_run(@ledger, machine, id)
}

fn Planner.may_restart(self, reading: Reading) -> Bool {
  claim result == is_fit_to_restart(reading, @power, @cluster, @timetable.shutdown_time)

  @power.is_steady(reading.now, @cluster.policy.steady_time)
    and reading.charge >= restart.charge_needed(@cluster, @timetable.shutdown_time, reading.draw)
}

// Many batteries report 0 for a light load, which mustn't be taken to mean that they last forever.
pub fn Planner.draw(self, reading: Reading) -> Int {
  claim result == assumed_draw(reading, @cluster, @ledger.machines)

  if reading.draw > 0 { return reading.draw }

  var watts = Int(@cluster.policy.other_watts)
  for at, machine in @cluster.machines {
    if @ledger.machines[at] is not :off { watts += machine.watts }
  }

  max(watts, 1)  // With everything off, there's nothing left to plan for.
}
