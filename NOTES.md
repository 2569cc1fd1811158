# Notes

## Open questions
- **May a version take effect in the past?** We say no. The spec wants a verdict that doesn't
  depend on when its curve arrives, and that never changes. A backdated version would break one or
  the other, since of two bolts tightened together, the one reported late would get the new limits.
  To see past curves under new limits, re-judge them.
- **What if a spindle's clock is fast?** We file a curve that's dated up to five minutes ahead, and
  refuse a later one, since the window for that moment isn't settled yet. A new version has to take
  effect after its joint's last filed curve, so a fast clock can hold it back by that long.
- **What are a curve's final torque and angle?** We take its last sample, and not its peak. So a
  spindle has to end the curve at shut-off, before the torque falls away.

## Rules that must always hold
1. A curve is OK exactly when its final torque and its final angle are both within the limits,
   limits included.
2. A curve is judged by the version that was in force when the bolt was tightened, however late it
   arrives. If there was none, it's unjudged, and never OK or failed.
3. A stored verdict never changes, whatever is published or re-judged later.
4. A spindle's key files curves for that spindle, and does nothing else.
5. A curve that was acknowledged is never lost, and one that's sent twice is filed once.
6. A search or an export has every result that matches, and no others.
