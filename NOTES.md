# Notes

README.md defines the terms, and gives the limits.

## Rules that must always hold
1. Every stopped second belongs to exactly one stoppage, however many alarms overlap it. A report
   counts each stopped millisecond of its period exactly once, as lost or as planned, however shifts
   overlap or clocks change. Cutting a period in two changes neither sum.
2. An alarm that was really standing during normal production is never named as the initiator,
   even if it flickers as the machine stops, or is reset and comes back with a restart that fails.
3. When timestamps are too coarse to order the candidates, all of them are shown.
4. A customer sees only its own machines and their calendars. It can't change another's calendar, or
   affect what another customer is told. Only a machine's own key reports for it.
5. An event that was acknowledged is never lost or changed. Sending it twice, late or out of order
   gives the same reports as sending it once and on time.
6. A stoppage has the same start, end, candidates and alarms in every period and under every calendar.
7. Where the blame goes never changes the time. The halt, a failed restart's candidates and ignoring
   change no stoppage's start, end, lost time or planned time, and none of a report's totals.
8. An ignored code is never blamed, and rules 2 and 3 hold whatever is ignored.
9. Adding a clearing for an alarm that's already cleared changes no report.

## Other rules

### Time
- A repeated stop or start changes nothing. The time before a machine's first start or stop counts as
  production. If a start comes first, an alarm that's already up then is standing.
- A period ends now at the latest. A report counts only a stoppage's part in the period, but describes all of it.
- Timestamps are kept to the millisecond. `seq` never breaks a tie: it only orders one alarm's raising and
  clearing, or a stop and a start, that have the same timestamp.
- A coarse clock stretches the gaps for flicker and floods by up to a tick, and the 2 seconds after a stop
  to just under a tick.
- Production outside working time is still production, for floods, followers, nuisances and `likely` too.
  A night doesn't split a stoppage, whose one cause gets all its lost time even if it began outside working time.
- A stoppage that a ranking doesn't count adds to `planned_ms` alone. It puts no code or machine in a cause,
  though it still hands its candidates on.
- `open_ms` and `open_machines` go by whether a stoppage has an end in the whole log, even one that's after
  the period.

### Blame
- An occurrence is standing once its alarm has really been up at some moment of normal production, however
  long ago. A gap in its flicker doesn't count. An alarm that's raised and cleared at one timestamp was up at
  that moment, but one that's cleared at a restart's wasn't up in that run. A later occurrence starts afresh,
  and can be named even if its code is a nuisance. But a code that was standing when normal production ended
  stays so until there's normal production again.
- If a code's very first event is a clearing, it counts as having stood until then. Nobody knows since when,
  so it's in no flood, and a nuisance's counts leave out its start and the time before that clearing.
- No candidate is raised before the run began or once the machine has restarted. A stoppage's `alarms` begin
  with its halt. Its `standing` lists a code once, and never one of its candidates.
- A candidate is handed on if it's up from before the failed restart's timestamp until after the new stop's,
  even if it was reset and came back earlier. It counts as raised at the restart, and the usual rules then
  choose the candidates, through any number of failed restarts. That adds no raising to `alarms`, floods,
  followers or nuisances.
- A fault that arose while the machine stood is added only if its occurrence began in that stoppage, and it
  stays up as a handed-on one must. From then on it's a candidate like any other.
- An alarm that only an ignored code clearly came before becomes a candidate, even if another candidate
  stays. It's handed on like any other, and then comes first, with no later alarm beside it.
- Codes that are still tied share one place in the ranking, apart from their places alone.

### Learning and nuisances
- A flood ends after 5 seconds with no new occurrence, or at the period's edge. A lone alarm is a flood of one.
- B follows A if it clearly came after A in at least 5 floods, came after or tied in 80% of A's floods, and
  was the later one in 90% of those where the clock could tell. Only a flood's first 200 codes count.
- Which candidates are likely is learned from the report's period, stretched back to 30 days or cut to its
  last 90. A customer learns from its own machines only, and an engineer from the whole model. So both see
  the same stoppages and candidates, but may see different ones called likely.
- Nuisances are judged over the period and the model. A code is `flickering` if it came straight back at
  least 10 times, and at least as often as it occurred. It's `standing` if one occurrence stayed up through
  an hour of production.
- For `harmless`, a stop counts even if it's past the period's end or at the occurrence's own timestamp, and
  a coarse clock doesn't stretch the 120 seconds.

### Requests
- Correcting a machine's model, resolution or halt applies to its whole history, and keeps its calendar.
- A machine's key reads nothing. A machine that's sold on is registered under a new name, so that its history
  stays with the old customer.
- An event from before 2015 that's already saved stays and counts, though a batch that sends it again is refused.
- A request to change a calendar gets its 404 or 403 before its body is judged, and an engineer's `DELETE`
  gets 403 even if there's no calendar. A null or an unknown field in a calendar gets 400, and a zone's name
  is case-sensitive. A calendar's last pattern stays in force for good.
- Floods, followers and nuisances don't read `ignore`, so they don't refuse a bad one.
