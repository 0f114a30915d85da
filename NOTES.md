# Notes

## Open questions about the spec
- **May a rising estimate postpone a shutdown?** Decided: yes, since gathering would otherwise gain
  nothing. "Falling" is read both ways: an earlier empty time, or no more time left than at the last
  reading. Neither postpones anything, even across a flicker. The plan pauses on mains, and is only
  dropped once mains is steady, so a long run of flickers errs toward shutting down early.
- **Is the second half of a move a restart?** Decided: no, or nothing could move on battery. It
  doesn't wait for steady power, but it does need time for a full shutdown afterward.
- **What if the battery will be empty before storage's users time out?** Decided: storage still
  waits for them, as the spec says, even though the power may then be cut under it.
- **Where does the daemon run?** Decided: on a machine that the caller names, or outside the cluster.

## Rules that must always hold
1. My storage isn't told to stop, and its machine isn't powered off, until every service that uses
   it has stopped or timed out.
2. A falling battery estimate never postpones a planned shutdown.
3. Nothing restarts until the power has been steady, and the battery could shut the whole cluster
   down again.
4. No service runs in two places, even if it hangs or a report comes late or twice.
5. If the estimate holds, every machine is off before the battery is empty, even if services hang.
6. Once the power is back for good, everything runs at home again.
