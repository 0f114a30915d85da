# Notes

## Open questions about the spec
- **May a rising estimate postpone a shutdown?** Decided: yes, since gathering would otherwise gain
  nothing. "Falling" is read both ways: an earlier empty time, or less time left than at the last
  reading. Neither postpones anything, even across a flicker. An unchanged estimate is counted down, but
  only on battery. The plan pauses on mains, and is only dropped once mains is steady.
- **May time on mains postpone a shutdown if the estimate is a little lower afterward?** Today it doesn't, by
  the letter of the spec. So flickers that each read lower than the last can shut down a nearly full battery.
- **Should a shutdown go on while mains is unsteady and the charge is very low?** Today nothing more comes
  due on mains. Going on would cover failures that the daemon doesn't see, but stop things just as power returns.
- **Should one low reading be believed?** Today it is. If a cluster rated at 180 W draws 20, with 15 minutes
  left, one draw of 0 stops everything. Waiting for a second reading would cost a poll in a real collapse.
- **Is the second half of a move a restart?** Decided: no, or nothing could move on battery. It
  doesn't wait for steady power, but it does need time for a full shutdown afterward, at the present draw.
  That's too little if starting it raises the draw a lot, and using rated watts would leave more moves unfinished.
  It's too much if a slow service has stopped already: with a 10-minute stop and a 12-minute battery,
  essential services stop to move at once, and stay down unless the draw falls.
- **What if the battery will be empty before storage's users time out?** Decided: storage still
  waits for them, as the spec says, even though the power may then be cut under it.
- **Where does the daemon run?** Decided: on a machine that the caller names, or outside the cluster.
- **What of commands that are under way when the daemon restarts?** Decided: the daemon cancels them or
  lets them end before its census, which can't say "stopping". A service that hung is then taken to be
  running, and gets its whole stop time again, so a restart late in a shutdown can make that miss its time.
  The alternative is for the census to say when each service was told to stop, which the daemon would have to save.

## Rules that must always hold
1. My storage isn't told to stop, and its machine isn't powered off, until every service that uses
   it has stopped or timed out.
2. A falling battery estimate never postpones a planned shutdown.
3. Nothing restarts until the power has been steady, and the battery could shut the whole cluster
   down again.
4. No service runs in two places, even if it hangs or a report comes late or twice.
5. If the estimate holds, every machine is off before the battery is empty, even if services hang. A machine
   that hangs has been told in time, and doesn't hold up the others.
6. Once the power is back for good, everything runs at home again.
7. While the gauge is stuck, the plan never counts on energy that has already been drawn.
8. With up to three machines on and up to twelve services still to run, gathering never leaves more watts on
   than it has to.

## Other rules that a user would notice
- Any service that another needs is treated as storage. When it moves, its users stop and start too.
- For a stuck gauge, each stretch from a reading on battery to the next reading counts at the earlier one's draw,
  and one that begins on mains counts nothing. The count starts afresh when a reading on battery gives another
  charge than the last one on battery, or once mains has been steady.
- Whether an estimate has fallen is judged from the reading's own charge and draw, without that count.
- A service has timed out once more than its `stop_time` has passed since it was told to stop.
- A stop or a gathering that has come due isn't called off by a rising estimate or by unsteady mains, so
  one very low reading can stop everything until the power is steady. The final power-offs are only
  ordered while they're still due.
- The ride-through delays shedding and gathering, but never a service's last chance to stop. Flickers
  share one ride-through until mains has been steady.
- Optional services never outlast normal ones, even if `shed_ahead` is less than `gather_ahead`.
- A draw of 0 means unknown, and the full load of the machines that aren't off is used instead.
- Gathering happens once in an outage, and only moves services if that lowers the machines' rated watts.
- Gathering doesn't move a service off a machine that stays on. Between placements that draw the same, it
  prefers the one found by emptying the machines one at a time.
- A move that turns out to have no time left becomes an early stop. It isn't called off.
- Moves wait while a hung service holds memory that one of them needs.
- A service that hangs on a machine which stays on isn't started again until its stop is confirmed.
- The daemon's machine stays on until the last moment, and is the last to be powered off.
- The charge for a restart also covers the slowest boot or start, and the present draw if that's more
  than the full load. A new planner waits for steady power too.
- A restart powers on every machine and starts every service, including those that the census found off.
- A service that the census finds where it isn't allowed may run on there, but is never started there.
- Neither gathering nor making do without a machine moves anything if that would stop a service which
  couldn't start again, as when the census found it out of place or without a need. More machines may stay on.
- Services wait for all the machines to boot. If one is overdue, its essential services run elsewhere if
  they can, and go home when it's confirmed. A machine whose power-off isn't confirmed is never powered on.
- With a machine overdue, room is kept for a service that waits for a hung command, since that may yet be
  confirmed, but not for one whose storage has nowhere to run. Nothing that's running is stopped to make room.
