# Notes

## Open questions about the spec
- **What if a signaler misses the pig, and a later one reports it?** The spec says both that a
  report resets the estimate, and that the estimate never passes a signaler that hasn't reported.
  Here the report wins, since otherwise a pig that's known to be farther on would be called stuck.
  The board names the signaler that was skipped. Flow alone never carries the estimate past one.
- **What if a lodged pig blocks the flow?** The window by flow then never lapses, so by the spec the
  pig isn't stuck. It gets an OVERDUE alarm instead, once its window by speed has lapsed.
- **What is the speed in the first segment,** when none has been completed? The pig's planned speed,
  which the controller has to give.
- **How wide is a window?** The spec doesn't say. It's 20% either way, unless the line's file says
  otherwise.
- **What do stations speak?** The spec gives no protocol, so README.md defines one. It supposes that
  a signaler can tell which pig passed, and that the clocks agree.

## Rules that must always hold
1. A pig's estimated position never moves backward.
2. The estimate never runs past a signaler that hasn't reported the pig.
3. When a signaler reports the pig, the estimate is that signaler's chainage exactly.
4. A pig is called stuck only when both of its arrival windows have lapsed, and no passage has been
   reported.
5. A station that can't be reached raises its own alarm, and never makes a pig look stuck.
6. No station gets more requests than its allowance.
7. A pig that is past either of its windows never goes without an alarm.
