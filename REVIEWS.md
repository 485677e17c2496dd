# Reviews

## 2027-01-08, at af9ac6a: no bug found

### What was tried, on the built server
- 1,500 random logs, shuffled and partly repeated, against a model that was written for this review. Each
  was read in 8 periods, with and without `ignore`, on clocks of 1 ms to a minute and halts of 1 to 120
  seconds. Stoppages, lost time, candidates and collapsed alarms all agreed, and each ranking agreed with
  its list. Followers and nuisances were run, but not compared with a model.
- A year of shifts with ends near the clock changes, in 598 zones, against Python's `zoneinfo`. All agreed.
- Empty, malformed, repeated and longest values of `ignore`, periods from the year 0 to 9999, and odd
  zones, dates, times and events.
- The routes with no key, a wrong one and each role's, another customer's machine, and a revoked key.
- Six machines posting during three callers' reports, then a kill and a restart. No acknowledged batch was
  lost. A second server on the same data, and a table or journal that's cut short, are refused at the
  start. Data behind a link works.
- A year of floods on three machines (1.3 million events), a year of a pulsing warning, and 800,000 events
  in floods of 10,000 codes. No report took over 3 seconds. None reached the limit on memory or time, so
  that refusal wasn't seen.

### For the owner to decide
Each of these follows from README.md or NOTES.md, but could mislead a user. Each was seen. Times are in
seconds, `+A` raises A and `-A` clears it. The clock ticks in milliseconds unless it says otherwise.

1. **A fault that returns soon after a restart is called standing, and its follower is blamed.**
   `0 start, 598 +PUMP, 599 +FLOW, 600 stop, 650 -FLOW, 699 -PUMP, 700 start, 706 +PUMP, 707 +FLOW, 708 stop,
   1000 start` gives the second stoppage's 292 seconds to FLOW, with PUMP under `standing`. PUMP was never up
   in normal production, but the run is longer than the halt, and the gap counts as flicker. On a minute
   clock that reaches the whole next minute: `0 start, 600 +PUMP, 600 stop, 900 -PUMP, 900 start, 960 +PUMP,
   960 +FLOW, 960 stop, 1500 start` names only FLOW. README.md's "Coarse clocks" doesn't warn of this. Should
   an alarm that was off for all of the normal production be a candidate?
2. **One lost clearing hides the fault's next occurrence.** `0 start, 598 +PUMP, 599 +FLOW, 600 stop,
   650 -FLOW, 900 start, 1498 +PUMP, 1499 +FLOW, 1500 stop, 1800 start` blames FLOW for the second stoppage,
   whose `alarms` doesn't even have PUMP. A controller that's switched off to reset it may never log a
   clearing. Should a second raising at least be shown?
3. **A clock that's set back turns production into lost time, for good.** `0 start, 600 stop, 599.9 start,
   1500 stop, 1560 start`, with `seq` in that order, is one stoppage of 960 seconds, though the machine ran
   for 900 of them. No event can be removed. Should a report warn where `seq` and the times disagree?
4. **A silent machine's last fault keeps gaining time.** Two months after `0 start, 599 +PUMP, 600 stop`,
   the usual ranking gives PUMP all 720 hours, and doesn't say that the stoppage is still open. One machine
   that's scrapped or offline can lead its model's ranking, until its calendar is closed.
5. **Ignoring can take away a candidate that wasn't ignored,** which the ticket rules out in one place and
   asks for in another. In `0 start, 597 +MIST, 598 +PUMP, 598.5 -MIST, 600 stop, 700 start, 702 +AIR,
   703 stop, 1000 start`, AIR has the last 297 seconds. Ignoring MIST, PUMP has them and AIR isn't ranked.
   This is the second open question in NOTES.md.
6. **A standing alarm that drops out for just over 10 seconds is blamed.** `0 start, 100 +OIL, 586 -OIL,
   597 +OIL, 598 +PUMP, 600 stop, 900 start` names only OIL, which stood for 8 minutes of that run. Is that
   what SPEC.md means by "never named"?
7. **A minute clock misses causes and names bystanders,** as README.md says, and no reply warns of it.
   `0 start, 540 +PUMP, 600 +FLOW, 600 stop, 900 start` names only FLOW, and `0 start, 600 stop, 660 +AIR,
   900 start` is unexplained.
8. **A machine that's registered to the wrong customer can't be put right,** even before its first event.
   A second `PUT` gets 409, and there's no `DELETE`. The wrong customer goes on seeing it, and its real
   owner can't use its serial number.

## 2027-01-08, at 411137c, looking where the first review didn't: no bug found

### What was tried, on the built server
- 400 random fleets against a model that was written for this review: floods, followers, nuisances, `likely`,
  lost time and the model's ranking. The fleets mixed clocks, halts, customers and a night shift, and each was
  read in 8 periods, as an engineer or a customer, with or without `ignore`. All agreed. This model took each
  stoppage's candidates from the server, since the first review checked those.
- The limits: the 10,001st code (409), the day's 1,000,001st event (429, even after a kill), a repeat at that
  limit (200), and reports over the memory limit (507) and the time limit (504, see 16 below).
- 300 machines with 16 million events. A month's ranking took 37 seconds, and 100 days' took 57. Posts and a
  customer's own reports went on during 12 rankings at once, and while another customer's ran out of memory.
  When 300 machines each posted a full batch at once, 94 got 503 or 504, and were accepted when sent again.
- Different events racing for one time and `seq`, a key revoked while its body was arriving, and a repeated
  `Idempotency-Key`.
- 800,000 events saved by the first release (a9f24a8), which was then killed. This build gave the same
  ranking, and the old one refused the upgraded data.
- Twelve kills while 3.8 million events were posted, writes that fail for lack of room, and data files with
  a bit flipped or missing. Each gave the right ranking or a refusal, and no batch was half saved.

### For the owner to decide
Each was seen, and is written as above. They're numbered on from the first review's.

9. **A code that stops the machine every time can be listed as a harmless nuisance.** Repeat `0 start,
   594 +PUMP, 599 +FLOW, 600 stop, 890 -PUMP, 890 -FLOW, 900 start` hourly, ten times. PUMP is `harmless`, and
   FLOW gets all the time. On a minute clock, `0 start, 540 +PUMP, 600 stop, 840 -PUMP, 900 start` makes it
   `harmless` too. That list invites an engineer to ignore the real cause, and hides that the halt is too
   short. Should a code be harmless only if production usually goes on for a good while after it?
10. **A fault that arises while the machine is idle, and makes the next start fail, isn't shown with that
    stoppage.** In `0 start, 600 stop, 30000 +AIR, 30600 start, 30602 +FLOW, 30603 stop, 34000 -AIR, 34200 start`,
    FLOW gets the second stoppage's hour. AIR is in none of its `candidates`, `standing` or `alarms`, though it
    was up throughout and never in normal production. Air that's lost overnight would look like this. Should
    it be a candidate, or at least be shown?
11. **Warnings that pulse can stop all learning on a machine.** Take ten hourly stoppages of `598 +PUMP,
    599 +FLOW, 600 stop`, each cleared before the next, which teach that FLOW follows PUMP. Add three warnings
    that each pulse every 15 seconds, 5 seconds apart. The ten hours become one flood, and there are no
    followers. `ignore` has no bearing on learning. Should a flood have a longest length?
12. **A model's reports are slowed by every code that its machines have ever used, however short the
    period.** 300 machines on a one-second clock each log `0 start, 600 +PUMP, 600 +FLOW, 600 stop, 890 -PUMP,
    890 -FLOW, 900 start`. That hour's ranking takes under 0.1 seconds. Once each has also cleared 2,000 other
    codes, 60 days earlier, it takes 19 seconds, and one machine's list takes 10. At the limit of 10,000 codes
    they take 93 and 41. README.md's timings don't mention this. I don't count it as a bug, since it takes
    over a minute only when the whole fleet is near the limit. Do your controllers log every code at power-up?
13. **A machine that's at a limit can't get its stops in with its alarms.** After 10,000 codes, a batch of a stop
    and one new code gets 409, so that stoppage is missing until the machine sends it without the alarm. Codes
    are never freed. After a million events in a day, which one sensor flickering six times a second would
    send, even a lone stop gets 429. No report says that a machine is being refused. Should one?
14. **A stray clearing hides a fault that comes with the restart.** In `0 start, 100 +PUMP, 110 -PUMP, 600 stop,
    650 -PUMP, 700 start, 702 +PUMP, 703 +FLOW, 703 stop, 1000 start`, PUMP is called standing and FLOW is
    blamed, though the log shows that PUMP was off from 110. A reset that logs a clearing for every code would
    do this. Should a second clearing count, when the first is known?
15. **A machine's first start ends a run that NOTES.md counts as production.** `98 +PUMP, 100 start, 102 +FLOW,
    103 stop, 400 start` blames FLOW, and calls PUMP standing. With `0 start` in front, it blames PUMP. This
    can only affect a machine's first stoppage and the failed restarts after it.
16. **Two refusals differ from what's written.** A ranking that runs past five minutes (10,000 tied codes
    through 200,000 failed restarts) gets 504 `unavailable`, which invites a retry, while NOTES.md gives only 507
    for a report that's too large. And the "control characters" that a code can't have are just ASCII's:
    `?ignore=A%C2%85B` is accepted.
