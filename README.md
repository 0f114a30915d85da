# Home Cluster Outage Planner
This library decides what a few computers on one backup battery should do when the power fails. It's for a daemon,
written in C, that reads the battery and runs commands. The daemon passes in readings, and gets back orders to stop or
start a service, or to power a machine off or on. The library itself runs nothing and has no clock.

The planner works back from the time when the battery will be empty:
1. First it stops the optional services.
2. Then it stops the normal ones, moves the essential ones to the machines that draw least, and powers off the others.
3. At the last safe moment it stops what's left, and powers off the remaining machines.

Once the power has been back for long enough, and the battery could do all that again, it starts everything where it
belongs. It also deals with services that crash and machines that die, and can keep a service off while you work on it.

## Try it
You need `stet` and a C compiler. From the top of the project, these commands build the library and a small daemon,
and run that through a simulated outage:

    stet release --lib c outage.stet -o dist/c
    cc -O2 -iquote dist/c hosts/c/closet.c dist/c/outage_rt.c dist/c/liboutage.a -pthread -o dist/closet
    dist/closet | head -n 14

The last command prints:

    0:01:00  -- mains off, battery at 100%
    0:01:10  -- mains on, battery at 99%
    0:05:00  -- mains off, battery at 100%
    0:10:40  stop games on tower
    0:15:40  stop photos on nas
    0:15:45  stop home-control on tower
    0:15:45  stop dns on mini (it hangs)
    0:15:50  stop database on tower
    0:15:55  power off mini
    0:15:55  start database on nas (it fails)
    0:16:00  start dns on nas
    0:16:20  start database on nas
    0:16:25  start home-control on nas
    0:16:30  power off tower

[closet.txt](hosts/c/closet.txt) has the rest, with the final shutdown and the restart. The daemon is
[closet.c](hosts/c/closet.c), which is the place to start your own from.

To check the library, run `stet prove --thorough` and then `stet test --thorough --scripts`.

## The words used here
- The **setup** lists your machines and services, and has a **policy** with the times that the planner keeps to.
- The **census** is what the daemon finds when it starts: which machines are on, and where each service is running.
- A **reading** gives the time, the battery's charge, the draw, and whether **mains** power is on. A **step** is the
  call that takes one. Mains is **steady** once it has stayed on for `steady_time`, and a **flicker** is a brief outage.
- A service is optional, normal or **essential**. It counts as being as important as the most important one that needs
  it.
- **Storage** is any service that another needs, and those that need it are its **users**.
- A service's **home** is the machine that it runs on in normal times. On any other machine, it's a **guest**.
- **Gathering** moves the essential services onto fewer machines, once in an outage. A machine that it empties stays on
  for a while as a **way back**, in case a move fails.
- A **restart** powers the machines on and starts the services at home. It's **allowed** while mains is steady and the
  battery holds enough for another full shutdown.
- A command has **timed out**, or **hung**, once more than its time in the setup has passed without a confirmation.
- A **failure** is a crash, a dead machine, or a start or a boot that the daemon reports as failed. The planner stops
  the users of what went down, and tries it again after `retry_wait`.
- A machine, or a service on one machine, is **barred** while it has more than `retries` failures. It isn't tried again
  until `forget_time` after the last one. An essential service that's barred, or whose machine has died, is
  **displaced** to another machine, if it's allowed on one that has **room**, which means enough free memory.
- A **hold** keeps a service off on purpose, until the daemon **releases** it.

[NOTES.md](NOTES.md) has the rules that must always hold, and the finer ones that aren't given here.

## Calling it
dist/c/outage.h documents every field. Times are in seconds, charge in mWh, draw in watts and memory in
MB. Machines and services are known by their positions in your lists.

- `outage_Planner_new` makes a planner from a setup and a census. It refuses a bad one with a reason.
- `outage_Planner_step` takes a reading, and returns orders. Free them with `outage_drop_OrderList`. It refuses a
  reading whose clock has gone back.
- `outage_Planner_confirm` reports that an order is complete.
- `outage_Planner_report_service_down` and `outage_Planner_report_machine_down` report a failure.
- `outage_Planner_is_service_barred` and `outage_Planner_is_machine_barred` say what was barred at the last reading.
- `outage_Planner_hold_service` and `outage_Planner_release_service` begin and end a hold. They return false if the
  service is unknown.
- `outage_Planner_is_service_held` says whether a service is held now, which doesn't mean that it has stopped yet.
- `outage_Planner_plan` says when each thing is due, while on battery. Free it with `outage_drop_PlanOrNone`.
- `outage_Planner_services` and `outage_Planner_machines` lend their states, until the next step, confirmation or
  report.
- `outage_Planner_restart_charge` gives the least charge for a restart. Check that your battery holds it.

### What the daemon has to do
The rules depend on the daemon doing its part:
- Step at least once in every `poll_time`, with a monotonic clock, from one thread at a time.
- Say that mains is on only if it has been since the last step. Nothing comes due on mains, so an outage that
  falls between two readings drains the battery unseen, and doesn't restart the wait for steady power.
- Give the draw of all that the battery would have to feed, on mains too. A move may be finished by it.
- If a read of the battery fails, repeat the last charge and draw, and don't pass 0 for either. When readings on
  battery give exactly the same charge, the planner takes the gauge to be stuck, and counts the charge down itself.
- Begin orders in the sequence given, without waiting for them to finish. Each is given once, so retry a stop
  or a power-off until it works. Do the same with a start or a power-on, or else report that it failed.
- An order replaces any unfinished one for the same service or machine, and a power-off replaces those for
  the machine's services too. Cancel the old command, or let it end first.
- Confirm only what's true. A stop is complete when no process of the service is left or about to start,
  and a power-off when the machine is really off. A confirmation is welcome however late it is.
- Watch what's running, and report what goes down. Name the id of the order that started it or powered it on, or 0
  if the census found it up. So keep that id after you've confirmed it, and take it from the run that you saw end,
  since there may be a newer one by the time that you report.
- Report only what's true. A service is down when no process of it is left or about to start, and a machine when it's
  really off and will stay off. A timeout or silence is neither, so kill the service or cut the power first.
- Once you've reported something, stop trying it, and cancel any unfinished command for it or for a machine's
  services. The planner orders the next try.
- When a machine dies, report the machine and not its services, or each of those counts as having failed there.
- Let nothing else start these services, such as a machine's own boot scripts or a supervisor that restarts them.
- After the daemon restarts, cancel the old commands or let them end, and only then take a new census. The
  planner would never hear of a stop or a power-off that ended later. Forget the old ids, which begin again at 1,
  and any report that you hadn't made. A new planner knows of no failures, so bars and waits end with the old one.
- If the daemon runs on one of the machines, arrange for that one to boot when mains returns.

Make `gather_ahead` comfortably longer than your moves take, and `margin` large enough for your gauge's error.
For a failed move to go back, `fallback_time` has to cover `retries` + 1 failed starts and the waits between them, after
the starts of what the service needs. Set `retry_wait` and `forget_time` too: at 0, what fails is tried at every step.

### Holding a service off
To switch a service off for an evening or an upgrade, hold it. It's told to stop at the next reading, on mains or on
battery, and nothing starts it until you release it. Then it starts when a restart is allowed, so on battery it stays
off until the power is steady. Meanwhile others may use its room, and after gathering no machine stays on for it.
- Holding storage stops all that use it too, directly or not. They stop first, so its own stop comes some readings
  later, and they stay stopped until it's running again.
- Wait for the stop order, and carry it out and confirm it as usual. Don't stop the service yourself: one that's
  reported down before it was told to stop has failed, held or not.
- Begin an upgrade only once there has been a step since the hold, and `outage_Planner_services` says that it's stopped.
- Only what's held at a reading counts. Holds don't add up, so one release ends any number of them.
- A new planner holds nothing. Save your holds, and after the daemon restarts, make them again before the first step.
- A hold doesn't keep the service's machine on through an outage, and doesn't clear a bar or a wait. It isn't a failure,
  and changes no service's importance, no time in the plan, and not the charge for a restart.

## What's proved
These hold for every setup and census that's accepted, and every sequence of readings, confirmations, reports, holds
and releases. They use the times, watts and policy that you gave, and no call changes those.
- **Storage goes last.** A service is told to stop only when each service that needs it has stopped, or
  has been told to and had its whole stop time. A machine is told to power off only when the same is true of
  all that's on it, and of their users on any machine. A service is started only on a machine where it's
  allowed, and while all that it needs is running. Only direct needs count here.
- **A falling estimate postpones nothing.** If a reading gives less time left than the last one on
  battery, or no later an empty time, nothing in the plan gets later. That holds across flickers, until
  mains has been steady. The same time left postpones nothing either, unless mains was on in between.
- **A stuck gauge is counted down.** While readings on battery give exactly the same charge, the plan never counts on
  energy that has been drawn since the first of them. That holds across flickers, until mains has been steady.
- **The empty time comes from the readings.** It's never later than the charge would run out at the present draw,
  allowing for a stuck gauge. If it's earlier than that, it's no earlier than it was in the last plan. Time on mains
  isn't counted against the battery, unless the next reading on battery gives less time left than the last one did.
- **The planner allows long enough for a shutdown.** Its *shutdown time* covers any chain of services timing out one
  after another, and then any machine's halt, with a poll before each and the margin at the end.
- **Restarts wait.** No machine is powered on and no service is started until mains has been steady, and
  the charge would cover the slowest boot or start and then the shutdown time, at full load. There's one exception,
  so that a move or a try after a failure can go ahead on battery. A service may skip the wait only if:
  - it has been up or starting since it was last due to stop,
  - no hold has stopped it, or kept it stopped, since it was last up or starting, and
  - the charge covers its start and then the shutdown time, at the present draw.
- **The shutdown is on time.** Suppose that a reading on battery comes with at least the shutdown time really left,
  and that from then on each is on battery, comes within `poll_time`, and doesn't overstate the time left.
  Then every machine is told to power off early enough for its `halt_time` to end before the margin, even if
  nothing is ever confirmed, and whatever fails.
- **The daemon's machine goes last.** Its power-off is the last order of its step, and by then every other
  machine is off or has been told to power off.
- **No service is in two places.** It's started only if it's known to be stopped: by the census, by a
  confirmation of its pending stop or of its machine's power-off, or by a report that its run or its machine's has
  ended. Timing out isn't enough.
- **A service is started only where it fits,** beside all that may be running there, including what has hung.
- **Late and repeated reports do no harm.** A planner never gives an id twice. A confirmation of a pending
  order completes just that order (a power-off also ends what hung on the machine), and any other changes nothing.
  A report that something is down is accepted just when it names the current run, and not the daemon's machine.
  Once a run has ended, no report of it changes anything.
- **Failures are counted, and heeded.** An accepted report confirms a pending stop or power-off, or else adds one
  failure for that machine, or for that service where it was, at the next reading. Nothing is started or powered on
  while its count is above `retries` and not yet forgotten, or less than `retry_wait` after it failed there.
- **A held service is never started,** and nor is one that uses it, directly or not. At each reading, any of those
  that's up is told to stop, unless a service that needs it has yet to stop or time out. A new planner holds nothing.
  A hold or a release is accepted just when the service is known, and changes only whether that one is held. No other
  call changes what's held.

None of this proves that anything is ever started, moved or powered on, or that nothing stops sooner than it has to.
That's only tested, and so is the shutdown time being no longer than it needs to be.

The proofs stop at the library's calls. They're about what the planner has been told, so they rely on the
daemon's duties above, and each covers one planner, and not a daemon's restart. They cover the calls that
return: freedom from panics isn't proved. The claims are in outage.stet, proved.stet and planning/timetable.stet.

## What's only tested
Examples test these, and so does a simulated closet that runs generated clusters through generated outages
(tests/). There, services and machines are slow or hang, the draw falls or reads as 0, the census is partial
and the daemon restarts. In some runs, services and machines also crash or keep failing, and services are held
and released. The known limits below are exceptions to some of these lines.
- If machines halt in their time, a battery that drains and charges never runs out under one, even when
  mains flickers in mid-shutdown. There, mains only changes at a reading, and the draw only depends on which
  machines are on.
- Nothing stops too soon: essential services gather, and run until the final shutdown, whatever the census
  found. That's with quick commands, and time to spare for the moves.
- With up to three machines on and up to twelve services still to run, gathering finds the machines with the
  least rated watts that will do, and moves nothing to where it's barred. That's checked against a search of every
  placement (planning/gather.tests).
- Steady power brings everything home that no hold keeps stopped, and a restart waits for no more charge than it needs.
- Essential services run elsewhere while their machine is dead, and nothing stays stopped that has room and
  all that it needs, unless the room is kept for one that waits for a hung command.
- When a service goes down, all that use it stop, users first, before it starts again.
- What has failed is tried again, an essential service goes elsewhere, and nothing that has a place stays stopped.
  Once failures end and the power is back, everything runs at home. Which place it takes is only tested by examples,
  apart from the watts below.
- With enough `fallback_time`, a move that fails finds a place, unless another failed move has taken its old room.
  How long the emptied machine waits is only tested by examples.
- A hold stops nothing but the held service and its users. Their room goes to others, and after gathering no machine
  stays on for them. Once every hold is released, failures have ended and the power is back, everything runs at home.
  The other lines here leave out what a hold has stopped.
- The empty time is, to the second, the one that a plain model works out from the readings.
- A good setup and census are accepted, and bad ones are refused.
- The C interface works, up to 30 machines and 600 services (hosts/c/checks.c).

Examples test these too, and so do generated clusters of four services with little memory to spare (tests/room/):
- On steady mains, a move ends where it was going, and the orders come to an end, even if stops hang and a
  service crashes.
- At a restart or a release, what isn't essential doesn't take the only room of an essential service that's barred from
  its home, or that shares its home with a hung guest. The known limits have an exception.
- After gathering, a displaced service takes the machine that adds the least watts, going by what's left running.
- If an outage cuts a restart short, what has to wait for the next one keeps no room from an essential service that
  could start, and no machine on after gathering.

## Known limits
The planner believes its readings.
- One low reading can stop everything until the power is steady.
- A gauge that's wrong but keeps changing is believed, even if only its last digit changes. So is the charge on mains,
  both for a restart and for finishing a move.
- Flickers that each read a little lower than the last can shut down a cluster whose battery is nearly full.

A new planner knows only its census.
- Restarting the daemon in mid-move on battery leaves the moving services stopped until the power is steady.
- Restarting it late in a shutdown can make that shutdown miss its time. A census can't say "stopping", so a service
  that had hung gets its whole stop time again.

A hung command keeps its memory, and others may wait for it.
- A hang on the way home can keep a second service down. If two services stop in order to change places and one hangs,
  the other stays stopped until that ends, even though the machine that it left has room.
- Beside a hung guest, a crashed service can stay down because room is kept for its own users.
- If an essential service or its storage has yet to stop for a move, a restart counts on the guests at its home having
  left by then. If one of those hangs later, a service that isn't essential may already have the rest of the room.
- If a hung service holds room that gathering needs, the moves wait, and it looks for no other way unless something
  fails. More machines stay on meanwhile.
- A start that hangs is never given up on. Only the daemon can turn it into a failure.

Some services stay down that could run, or stop out of turn.
- Going home has no way back. Another service may take the room that one has left, so if its starts at home fail, it
  and its users stay down until the bar ends or room comes free.
- Storage that the census found without one of its needs is stopped by a hold, even if it's released before it was told
  to stop.
- If the census finds a service that isn't essential away from home, and an essential one running without its storage, a
  dead machine can keep the first from going home, and so keep that storage down. This is a known exception to rule 12
  in NOTES.md, that what isn't essential never takes the only room of what is.
- If a service in the middle of a chain is already down, the storage below it may stop before the users above it have.

Gathering doesn't always find the best placement.
- With more than three machines on, or more than twelve services still to run, it's a quick search that may miss a tight
  fit, and then more machines stay on.
- At any size, it never moves a service off a machine that stays on, even to make room.

Indexes and arithmetic inside the library are checked at run time. If one of those checks failed, memory ran out, or C
passed an invalid enum value, the process would abort, unless the call was made inside `outage_TRY`.
