# Reviews

## 2027-01-08, at af9ac6a: no bug found

### What was tried, on the built server
- 1,500 random logs, shuffled and partly repeated, against a model that was written for this review. Each
  was read in 8 periods, with and without `ignore`, on clocks of 1 ms to a minute and halts of 1 to 120
  seconds. Stoppages, lost time, candidates and collapsed alarms all agreed, and each ranking agreed with
  its list. Followers and nuisances were run, but not compared with a model.
- A year of shifts with ends near the clock changes, in 598 zones, against Python's `zoneinfo`. All agreed.
- Empty, malformed, repeated and longest values of `ignore`, periods from the year 0 to 9999, and odd
  zones, dates, times and events.
- The routes with no key, a wrong one and each role's, another customer's machine, and a revoked key.
- Six machines posting during three callers' reports, then a kill and a restart. No acknowledged batch was
  lost. A second server on the same data, and a table or journal that's cut short, are refused at the
  start. Data behind a link works.
- A year of floods on three machines (1.3 million events), a year of a pulsing warning, and 800,000 events
  in floods of 10,000 codes. No report took over 3 seconds. None reached the limit on memory or time, so
  that refusal wasn't seen.

### For the owner to decide
Each of these follows from README.md or NOTES.md, but could mislead a user. Each was seen. Times are in
seconds, `+A` raises A and `-A` clears it. The clock ticks in milliseconds unless it says otherwise.

1. **A fault that returns soon after a restart is called standing, and its follower is blamed.**
   `0 start, 598 +PUMP, 599 +FLOW, 600 stop, 650 -FLOW, 699 -PUMP, 700 start, 706 +PUMP, 707 +FLOW, 708 stop,
   1000 start` gives the second stoppage's 292 seconds to FLOW, with PUMP under `standing`. PUMP was never up
   in normal production, but the run is longer than the halt, and the gap counts as flicker. On a minute
   clock that reaches the whole next minute: `0 start, 600 +PUMP, 600 stop, 900 -PUMP, 900 start, 960 +PUMP,
   960 +FLOW, 960 stop, 1500 start` names only FLOW. README.md's "Coarse clocks" doesn't warn of this. Should
   an alarm that was off for all of the normal production be a candidate?
2. **One lost clearing hides the fault's next occurrence.** `0 start, 598 +PUMP, 599 +FLOW, 600 stop,
   650 -FLOW, 900 start, 1498 +PUMP, 1499 +FLOW, 1500 stop, 1800 start` blames FLOW for the second stoppage,
   whose `alarms` doesn't even have PUMP. A controller that's switched off to reset it may never log a
   clearing. Should a second raising at least be shown?
3. **A clock that's set back turns production into lost time, for good.** `0 start, 600 stop, 599.9 start,
   1500 stop, 1560 start`, with `seq` in that order, is one stoppage of 960 seconds, though the machine ran
   for 900 of them. No event can be removed. Should a report warn where `seq` and the times disagree?
4. **A silent machine's last fault keeps gaining time.** Two months after `0 start, 599 +PUMP, 600 stop`,
   the usual ranking gives PUMP all 720 hours, and doesn't say that the stoppage is still open. One machine
   that's scrapped or offline can lead its model's ranking, until its calendar is closed.
5. **Ignoring can take away a candidate that wasn't ignored,** which the ticket rules out in one place and
   asks for in another. In `0 start, 597 +MIST, 598 +PUMP, 598.5 -MIST, 600 stop, 700 start, 702 +AIR,
   703 stop, 1000 start`, AIR has the last 297 seconds. Ignoring MIST, PUMP has them and AIR isn't ranked.
   This is the second open question in NOTES.md.
6. **A standing alarm that drops out for just over 10 seconds is blamed.** `0 start, 100 +OIL, 586 -OIL,
   597 +OIL, 598 +PUMP, 600 stop, 900 start` names only OIL, which stood for 8 minutes of that run. Is that
   what SPEC.md means by "never named"?
7. **A minute clock misses causes and names bystanders,** as README.md says, and no reply warns of it.
   `0 start, 540 +PUMP, 600 +FLOW, 600 stop, 900 start` names only FLOW, and `0 start, 600 stop, 660 +AIR,
   900 start` is unexplained.
8. **A machine that's registered to the wrong customer can't be put right,** even before its first event.
   A second `PUT` gets 409, and there's no `DELETE`. The wrong customer goes on seeing it, and its real
   owner can't use its serial number.
