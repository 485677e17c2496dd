# Notes

## Rules that must always hold
1. Every stopped second belongs to exactly one stoppage, however many alarms overlap it. A report
   counts each stopped millisecond of its period exactly once, as lost or as planned, however shifts
   overlap or clocks change. Cutting a period in two changes neither sum.
2. An alarm that was really standing during normal production is never named as the initiator,
   even if it flickers as the machine stops, or is reset and comes back with a restart that fails.
3. When timestamps are too coarse to order the candidates, all of them are shown.
4. A customer sees only its own machines, and only a machine's own key reports for it.
5. An event that was acknowledged is never lost or changed. Sending it twice, late or out of order
   gives the same reports as sending it once and on time.
6. A stoppage has the same candidates in every period.
7. Neither the halt nor a failed restart's candidates change a stoppage's start, end or lost time.
8. A calendar never changes a stoppage's start, end, candidates or alarms.
9. A customer can neither see nor change another's calendar, nor affect what another customer is told.
10. An ignored code is never blamed. Ignoring changes no stoppage's start, end, lost time or planned
    time, and none of a report's `lost_ms`, `planned_ms` and `working_ms` totals.
11. Adding a clearing for an alarm that's already cleared changes no report.

## Other rules
- A stoppage lasts from a stop to the next start. A repeated stop or start changes nothing. A report
  counts only the part that's in its period, which ends now at the latest, but describes all of it.
- Stopped time is lost if it's working time by the machine's own calendar, and otherwise planned.
  Machines don't say why they stop, so every stop counts until the next start, and up to now if the
  machine has gone silent. A stop with no candidate is reported as unexplained, apart from the ranking.
- A night doesn't split a stoppage. Its one cause gets all its lost time, even if it began outside
  working time.
- The list shows every stoppage. A ranking counts one only if, within the period, it lost time or began
  in working time. Any other adds to `planned_ms` alone, and puts no code or machine in a cause, though
  it still hands its candidates on through a failed restart.
- Production outside working time is still production. A calendar has no bearing on floods, followers,
  nuisances or `likely`.
- A request to change a calendar gets its 404 or 403 before its body is judged, and an engineer's
  `DELETE` gets 403 even if there's no calendar. A null or an unknown field in a calendar gets 400, and
  a zone's name is case-sensitive.
- A calendar's last pattern stays in force for good.
- The time before a machine's first start or stop counts as production.
- An alarm that's raised again within 10 seconds of clearing is the same occurrence. After a longer
  gap it's a new one, and can be named even if its code is a nuisance. But a code that was standing
  when normal production ended counts as standing until there's normal production again.
- An occurrence whose start is known is standing only once its alarm has really been up at some moment
  of normal production, however long ago. A gap in its flicker doesn't count. An alarm that's raised and
  cleared at one timestamp was up at that moment, but one that's cleared at a restart's wasn't up in that run.
- Raising an alarm that's up changes nothing, so one whose clearing was lost stands until its next.
  If a code's very first event is a clearing, it counts as having stood until then, so it isn't named.
  Nobody knows since when, so it's in no flood, and a nuisance's counts leave out its start and the
  time before that clearing.
- The last `halt_ms` of a run is its halt, and isn't normal production. Each machine of a model uses
  its own.
- A candidate is raised between the start of the halt and 2 seconds after the stop, but not before the
  run began or once the machine has restarted. A stoppage's `alarms` begin with the halt too.
- A run that's no longer than the halt is a failed restart, so a fault that comes straight back is
  named again. Each candidate of the stoppage before also counts as raised at the restart, if it's up
  from before the restart's timestamp until after the new stop's. It may have been reset and come back
  earlier. The usual rules then choose the candidates, through any number of failed restarts. That
  adds no raising to `alarms`, floods, followers or nuisances.
- After a failed restart, if the usual rules name none of the previous stoppage's candidates again, each
  alarm is added whose occurrence began in that stoppage, too late to be its candidate, and that stays up
  as a handed-on one must. Standing and ignored codes are never added. An added code displaces nothing,
  and is from then on a candidate like any other.
- The codes in a request's `ignore` are left out before the usual rules choose each stoppage's
  candidates. So an alarm that only an ignored code clearly came before becomes a candidate, even if
  another candidate stays, and it's handed on through a failed restart. There it comes first, as any
  handed-on fault does, with no later alarm beside it. Rules 2 and 3 hold whatever is ignored.
- `ignore` holds for one request, and has no bearing on `alarms`, `standing` or what's learned. Repeats
  count toward its 20 values. Floods, followers and nuisances don't read it, so they don't refuse a bad one.
- `standing` lists a code once, and never one of the stoppage's candidates.
- Timestamps are kept to the millisecond, and taken at their word. Two that are less than the
  machine's `resolution_ms` (1 to 60,000) apart are tied. `seq` never breaks such a tie: it only
  orders one alarm's raising and clearing, or a stop and a start, that have the same timestamp.
- A coarse clock stretches the gaps for flicker and floods by up to a tick, and the 2 seconds to
  just under a tick. It doesn't stretch the halt.
- Correcting a machine's model, resolution or halt applies to its whole history, and keeps its calendar.
- A flood ends after 5 seconds with no new occurrence, or at the period's edge. A lone alarm is a
  flood of one.
- B follows A if it clearly came after A in at least 5 floods, came after or tied in 80% of A's
  floods, and was the later one in 90% of those where the clock could tell. Only a flood's first 200
  codes count.
- Learning only marks which candidates are likely, and every tied one is still shown. One isn't likely
  if it follows a candidate that follows no other. That's learned from the report's period, stretched
  back to 30 days or cut to its last 90.
- A customer learns from its own machines only, and an engineer from the whole model. Both see the same
  stoppages and candidates, but may see different ones called likely.
- A ranking's `open_ms` and `open_machines` go by whether a stoppage has an end in the whole log, even one
  that's after the period. They have no bearing on its order or its totals.
- Codes that are still tied share one place in the ranking, apart from their places alone.
- A code is a nuisance if, over the period and the model, it's *flickering* (it came straight back at
  least 10 times, and at least as often as it occurred), *harmless* or *standing* (one occurrence stayed
  up through an hour of production).
- For *harmless*, occurrences that began in a stoppage, too late to be its candidate, are left out. At
  least 10 of the rest, and 90% of them, began while the machine ran and had no stop in the next 120
  seconds, even past the period's end. A stop at the same timestamp counts, and a coarse clock doesn't
  stretch that time.
- A batch is refused whole if an event has the time and `seq` of a different one (409). A machine may
  use 10,000 codes (409) and add a million events a day (429).
- An event from before 2015 that's already saved stays and counts, though a batch that sends it again
  is refused like any other with such a date.
- A report that's too large is refused whole (507), and never leaves a machine out. An administrator
  can move a machine with such a log to a model of its own.
- A machine's key reads nothing. Machines and events are never deleted, and a machine that's sold
  on is registered under a new name, so that its history stays with the old customer.
