# Notes

## Rules that must always hold
1. My storage isn't told to stop, and its machine isn't powered off, until every service that uses
   it has stopped or timed out.
2. A falling battery estimate never postpones a planned shutdown.
3. Nothing restarts until the power has been steady, and the battery could shut the whole cluster
   down again.
4. No service runs in two places, even if it hangs or a report comes late or twice.
5. If the estimate holds, every machine is off before the battery is empty, even if services hang. Failures never
   delay the final shutdown. A machine that hangs has been told in time, and doesn't hold up the others.
6. Once failures have ended and the power is back for good, everything runs at home again, except what a hold
   still keeps stopped.
7. While the gauge is stuck, the plan never counts on energy that has already been drawn.
8. With up to three machines on and up to twelve services still to run, gathering never leaves more watts on
   than it has to.
9. A late or repeated report never touches a later run.
10. Nothing is started or powered on while it's held or barred, or where it failed less than `retry_wait` ago.
11. On steady mains, once nothing new fails, hangs, is held or is released, the orders come to an end, even if a stop
    never finishes.
12. At a restart or a release, a service that isn't essential never takes the only room in which an essential one could
    start. The exceptions are among README.md's known limits.
13. While a restart isn't allowed, a stopped service that has to wait for one keeps no room from one that could start,
    and keeps no machine on after gathering. This doesn't cover the final shutdown.

## Other rules that a user would notice
- Any service that another needs is treated as storage. When it moves, its users stop and start too.
- A rising estimate may postpone a shutdown, however small the rise. An estimate has fallen if it gives an earlier
  empty time, or less time left than the last one on battery. An unchanged one is counted down, but only on battery.
- An estimate that's lower after a flicker postpones nothing, so flickers that each read lower than the last can
  shut down a nearly full battery.
- Nothing comes due on mains, however low the charge. The plan pauses, and is only dropped once mains is steady.
- For a stuck gauge, each stretch from a reading on battery to the next reading counts at the earlier one's draw,
  and one that begins on mains counts nothing. The count starts afresh when a reading on battery gives another
  charge than the last one on battery, or once mains has been steady.
- Whether an estimate has fallen is judged from the reading's own charge and draw, without that count.
- A service has timed out once more than its `stop_time` has passed since it was told to stop.
- Storage waits for its users even if the battery will be empty before they time out.
- One low reading is believed. A stop or a gathering that has come due isn't called off by a rising estimate or
  by unsteady mains, so that reading can stop everything until the power is steady.
- The final power-offs are only ordered while they're still due, so a rising estimate may call them off.
- The ride-through delays shedding and gathering, but never a service's last chance to stop. Flickers
  share one ride-through until mains has been steady.
- Optional services never outlast normal ones, even if `shed_ahead` is less than `gather_ahead`.
- A draw of 0 means unknown, and the full load of the machines that aren't off is used instead.
- Gathering happens once in an outage, even if something then fails. It only moves services if that lowers the
  machines' rated watts, and moves nothing to where it's barred.
- Gathering leaves out any service that can't start before the next restart because something that it needs, directly
  or not, has to wait for that restart. If it's running and doesn't have to stop, it runs on where it is.
- Gathering doesn't move a service off a machine that stays on. Between placements that draw the same, it
  prefers the one found by emptying the machines one at a time.
- The second half of a move isn't a restart, and doesn't wait for steady power. It needs time for the start and
  then a full shutdown, judged at the present draw, even if the start will raise the draw or a slow service has
  stopped already.
- A move that turns out to have no time left becomes an early stop. It isn't called off.
- Moves wait while a hung service holds memory that one of them needs. Gathering doesn't work around it, unless
  something fails.
- A service that's stopped in order to move starts where it was going, unless something has changed meanwhile.
- When a restart is allowed and a machine has no room for all that are sent to it, one that waits for a hung command
  gives way to one that doesn't. But an essential one doesn't give way to one that isn't essential.
- Beside a hung guest, a service that's going home takes the room of one that waits to be tried again there, if that
  one comes first in the order of starts. It may then stay down until the hang ends. Otherwise the move waits. But a
  service that isn't essential never does that to one that is.
- A service that hangs on a machine which stays on isn't started again until its stop is confirmed.
- The daemon runs on a machine that the caller names, or outside the cluster. Its machine stays on until the
  last moment, and is the last to be powered off.
- A census can't say "stopping". The daemon cancels its commands or lets them end first, and a service that hung
  is then taken to be running, and gets its whole stop time again.
- The charge for a restart also covers the slowest boot or start, and the present draw if that's more
  than the full load. A new planner waits for steady power too.
- A restart powers on every machine and starts every service, including those that the census found off.
- A service that the census finds where it isn't allowed may run on there, but is never started there.
- Neither gathering nor making do without a machine moves anything if that would stop a service which
  couldn't start again, as when the census found it out of place or without a need. More machines may stay on.
- While a guest has yet to leave a machine, a restart starts what isn't essential there only if that leaves room for the
  essential services. None is kept for one that waits for a hung command, and one that still waits for a stop, its own or
  its storage's, counts on the guest's room.
- Services wait for all the machines to boot. If one is overdue, its essential services run elsewhere if
  they can, and go home when it's confirmed. A machine whose power-off isn't confirmed is never powered on.
- With a machine overdue, room is kept for a service that waits for a hung command, since that may yet be
  confirmed, but not for one whose storage has nowhere to run. Nothing that's running is stopped to make room.

### Failures
- A report that a service or a machine is down names the order that started it or powered it on, or 0 if the census
  found it up. It's refused if it names another run, something unknown, stopped or off, or the daemon's machine.
- If a stop or a power-off is pending, a report just confirms it. Otherwise it's a failure, dated by the next
  reading, and ends any unfinished start or boot. A timeout is no failure, and nor is going down with a machine.
- Failures are counted for each machine, and for each service on each machine. A count is forgotten once
  `forget_time` has passed since its last failure, and bars while it's above `retries`. The `retry_wait` runs its
  course even if the count is forgotten sooner.
- When a service goes down, all that use it, directly or not, are told to stop, users first. It starts again once
  they've stopped or timed out and `retry_wait` has passed, on the same machine. If it was about to move, it goes to
  its new one instead. A stop that's due in the plan only waits for direct users.
- A failed machine is powered on after `retry_wait`, when a restart is allowed, and is overdue until it's on.
- An essential service that's barred from its machine, or whose machine went down, takes the first of its home and
  its `can_move_to` that's on, has room and isn't barred. After gathering, it takes the one that adds the least rated
  watts, with ties in that order. It only waits if it failed on that one less than `retry_wait` ago.
- After a failure, so does any essential one that has to start where it isn't allowed or its room has gone.
  One that's still running when the machine that it was to move to goes down stays where it is.
- In judging the watts that a machine adds, a service that's held, is stopping for good, or is barred from it and
  leaves, is no reason for that machine to be on. A displaced service waits for the room of the last two kinds only if
  that saves watts.
- Nothing is stopped to make room. Room is kept for a service that waits to be tried again, but not for one that's
  barred, or whose storage has no place. None is kept on the machine that a service has left in a move.
- At a restart or a release, an essential service that's barred from its home has first call on free room, ahead of any
  that isn't essential and isn't running, even one that waits to be tried again. The same goes for a machine that has
  come back. One that's running only gives up going home if an essential one has no other room.
- After gathering, a machine stays on for an essential service that's barred from it and has nowhere else to go. If
  there's a choice, it's the machine that adds the least rated watts.
- Other services wait for their home. A service with no place stays stopped, with its users, until it has one.
- Services go home when a restart is allowed, nothing bars them and there's room. One that's running doesn't set
  off for a machine until its `retry_wait` there is over.
- A stopped service has to wait for a restart if anything that it needs does, directly or not. If its room was holding
  up another's move home, and something has failed, that move goes ahead even on battery.
- When a restart isn't allowed, every start after a failure follows the rules for the second half of a move.
- A machine that gathering empties stays on until all the services that left it are running at once. It's powered off
  anyway at the first reading when it has been empty for `fallback_time`, or at the final power-offs. It doesn't
  wait at all if a service is hung there at any reading from the gathering on. It doesn't wait for one that has to wait
  for a restart, except during the final shutdown.

### Holds
- A hold or a release of an unknown service is refused. One that's repeated is accepted, and changes nothing. Asking
  whether a service is held gives the latest call's answer, but only what's held at a reading has any effect.
- A hold keeps off the held service and all that use it, directly or not, even one that the census found running
  without it. The users don't count as held, but the lines below are about them too.
- What a hold keeps off is told to stop at the next reading, whatever its importance and the power. Like a stop that's
  due in the plan, that only waits for direct users. So the users stop first, and they stay stopped until the held
  service is released and a restart is allowed.
- Once it has stopped, its room is free for others. Gathering leaves it out, and from then on no machine stays on for
  it, either to run it or as its way back.
- Once it's released, it waits for a restart, even if the hold came in the middle of a move or a retry.
- If it's released before it was told to stop, it runs on. But if a reading found it held when it was to stop anyway,
  for the plan or a move, or when gathering came due, it stops and waits for a restart, unless one is allowed by then.
- A hold is no failure, and clears none. A held service that's reported down before it was told to stop has failed.
- A hold changes no service's importance, no time in the plan, and not the charge for a restart.
