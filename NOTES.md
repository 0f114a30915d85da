# Notes

## Rules that must always hold
1. My storage isn't told to stop, and its machine isn't powered off, until every service that uses
   it has stopped or timed out.
2. A falling battery estimate never postpones a planned shutdown.
3. Nothing restarts until the power has been steady, and the battery could shut the whole cluster
   down again.
4. No service runs in two places, even if it hangs or a report comes late or twice.
5. If the estimate holds, every machine is off before the battery is empty, even if services hang. Failures never
   delay the final shutdown. A machine that hangs has been told in time, and doesn't hold up the others.
6. Once failures have ended and the power is back for good, everything runs at home again, except what a hold
   still keeps stopped.
7. While the gauge is stuck, the plan never counts on energy that has already been drawn.
8. With up to three machines on and up to twelve services still to run, gathering never leaves more watts on
   than it has to.
9. A late or repeated report never touches a later run.
10. Nothing is started or powered on while it's held or barred, or where it failed less than `retry_wait` ago.
11. On steady mains, once nothing new fails, hangs, is held or is released, the orders come to an end, even if a stop
    never finishes.
12. At a restart or a release, a service that isn't essential never takes the only room in which an essential one could
    start. README.md's known limits have an exception, after a census that finds services out of place.
13. While a restart isn't allowed, a stopped service that has to wait for one keeps no room from one that could start,
    and keeps no machine on after gathering. This doesn't cover the final shutdown.

## Other rules that a user would notice
README.md explains the words, and has the rules that are proved and the known limits.

### The plan
- A rising estimate may postpone a shutdown, however small the rise, and may call off the final power-offs. But neither
  that nor unsteady mains calls off a stop or a gathering that has come due.
- Whether an estimate has fallen is judged from the reading's own charge and draw, without the count for a stuck gauge.
- In that count, each stretch from a reading on battery to the next reading counts at the earlier one's draw, and one
  that begins on mains counts nothing. It starts afresh when a reading on battery gives another charge than the last
  one on battery, or once mains has been steady.
- A draw of 0 means unknown, and the full load of the machines that aren't off is used instead.
- On mains the plan pauses, however low the charge, and it's only dropped once mains is steady.
- The ride-through delays shedding and gathering, but never a service's last chance to stop. Flickers share one
  ride-through until mains has been steady.
- Optional services never outlast normal ones, even if `shed_ahead` is less than `gather_ahead`.
- Storage waits for its users even if the battery will be empty before they time out.
- If the daemon runs on one of the machines, that one stays on until the final power-offs.

### Moves and gathering
- When a service moves, its users stop and start too. It starts where it was going, unless something has changed
  meanwhile.
- When a restart isn't allowed, a start that ends a move or follows a failure is judged at the present draw, even if it
  will raise the draw. It needs the whole shutdown time, even if a slow service has stopped already. A move that has no
  time left isn't called off, and becomes an early stop.
- All moves wait while a hung service holds memory that one of them needs.
- Gathering only moves services if that lowers the machines' rated watts. Between placements that draw the same, it
  prefers the one found by emptying the machines one at a time.
- Gathering leaves out any service that's held, or has to wait for a restart. A running user of one that has to wait
  runs on where it is, unless it has to stop anyway.
- A machine that gathering empties stays on until all the services that left it are running at once. It's powered off
  anyway at the first reading when it has been empty for `fallback_time`, or at the final power-offs. It doesn't wait at
  all if a service's stop is hung there at any reading from the gathering on. It doesn't wait for a held service, nor
  outside the final shutdown for one that has to wait for a restart.
- A service that the census finds where it isn't allowed may run on there. Neither gathering nor making do without a
  machine moves anything if that would stop a service which couldn't start again, as when the census found it out of
  place or without a need. More machines may stay on.

### Restarts
- The charge for a restart covers the present draw, if that's more than the full load.
- A restart powers on every machine and starts every service, including those that the census found off. A new planner
  waits for steady power too.
- Services wait for all the machines to boot. If one is overdue, its essential services run elsewhere if they can, and
  go home when it's confirmed. A machine whose power-off isn't confirmed is never powered on.
- Services go home when a restart is allowed, nothing bars them and there's room. One that's running doesn't set off
  for a machine until its `retry_wait` there is over.
- A stopped service has to wait for a restart if anything that it needs does, directly or not. If its room was holding
  up another's move home, and something has failed, that move goes ahead even on battery.

### Failures
- Going down with a machine is no failure of its services. A failure ends any unfinished start or boot.
- The `retry_wait` runs its course even if the count of failures is forgotten sooner.
- A service that went down starts again on the same machine, once its users, direct or not, have stopped or timed out.
  If it was about to move, it goes to its new machine instead.
- A failed machine is powered on after `retry_wait`, when a restart is allowed, and is overdue until it's on.
- A displaced service takes the first of its home and its `can_move_to` that's on, has room and isn't barred. It only
  waits if it failed on that one less than `retry_wait` ago. After a failure, so does any essential one that has to
  start where it isn't allowed or its room has gone.
- After gathering, it takes the one that adds the least rated watts, with ties in that order. If it's barred from all
  that have room, the one of those that adds the least stays on for it.
- In judging those watts, a service that's held, is stopping for good, or is barred from a machine and leaves, is no
  reason for that machine to be on. A displaced service waits for the room of the last two kinds only if that saves
  watts.
- A service that's still running when the machine that it was to move to goes down stays where it is.
- Services that aren't essential wait for their home. One with no place stays stopped, with its users, until it has one.

### Who gets the room
- Nothing is stopped to make room.
- Room is kept for a service that waits to be tried again, and with a machine overdue, for one that waits for a hung
  command. None is kept for one that's barred or whose storage has no place, nor on the machine that a service has left
  in a move.
- When a restart is allowed and a machine has no room for all that are sent to it, one that waits for a hung command
  gives way to one that doesn't. But an essential one doesn't give way to one that isn't essential.
- Beside a hung guest, a service that's going home takes the room of one that waits to be tried again there, if that
  one comes first in the order of starts. That one may then stay down until the hang ends. Otherwise the move waits. A
  service that isn't essential never does this to one that is.
- At a restart or a release, or on a machine that has come back, an essential service that's barred from its home has
  first call on free room. It comes ahead of any that isn't essential and isn't running, even one that waits to be tried
  again. One that's running only gives up going home if an essential one has no other room.
- While a guest has yet to leave a machine, a restart starts what isn't essential there only if that leaves room for the
  essential services. None is kept for one that waits for a hung command, and one that still waits for a stop, its own
  or its storage's, counts on the guest's room.

### Holds
- A hold keeps off even a user that the census found running without the held service. The users don't count as held,
  but the rules for a held service apply to them too.
- If a service is released before it was told to stop, it runs on. But if a reading found it held when it was to stop
  anyway, for the plan or a move, or when gathering came due, it stops and waits for a restart, unless one is allowed
  by then.
