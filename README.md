# First Alarm in the Flood

When a milling machine stops, it may raise fifty alarms in two seconds. This HTTP service tells a service
engineer which of them probably came first, and ranks those causes by the production time that they cost.
Machines post their alarms, starts and stops to it. It learns which alarms merely follow others, lists
the codes that are only a nuisance, and shows each customer just its own machines.

## Terms

- A **stoppage** lasts from a stop to the next start, and a **run** from a start to the next stop.
- The **halt** is the last `halt_ms` of a run, usually 5 seconds, in which the machine may already be
  stopping. The rest of the run is **normal production**. A run that's no longer than the halt is a
  **failed restart**.
- A **tick** is the `resolution_ms` of a machine's clock. Two times that are less than a tick apart are **tied**.
- An alarm **flickers** if it's raised again within 10 seconds of clearing. One **occurrence** of an alarm
  takes in all its flicker.
- An alarm is **standing** if it was already up in normal production. The machine ran with it, so it
  isn't blamed.
- A stoppage's **candidates** are the alarms that may have started it. They're the first alarm that isn't
  standing, from the halt until 2 seconds after the stop, and any that are tied with it. A stoppage with
  none is **unexplained**. A candidate that stays up through a failed restart is **handed on** to the
  next stoppage.
- A **flood** is a burst of alarms. A **follower** is a code that reliably comes after another in a model's
  floods. Tied candidates are all shown, but the **likely** ones leave out those that merely follow.
- Stopped time is **lost** if the machine was meant to be working, and otherwise it's **planned**.

[NOTES.md](NOTES.md) has the rules that must always hold, and the finer points of these terms.

## Running it

    stet build
    ADMIN_TOKENS=root:[REDACTED] tmp/main

It listens on `HOST` and `PORT` (127.0.0.1:8080), and keeps its data in the folder `DATA` (data/).
`ADMIN_TOKENS` is a comma-separated list of `name:token`. Put a proxy that ends TLS in front of it,
and list the names that it's called by in `HOSTS`.

In another terminal, register a machine whose clock ticks in whole seconds, give it a key, report a
stoppage, and ask for the ranking of its model:

    url=http://127.0.0.1:8080
    admin='Authorization: Bearer [REDACTED]'
    curl -X PUT $url/machines/4711 -H "$admin" \
      --json '{"customer": "adler", "model": "FZ-500", "resolution_ms": 1000}'
    token=$(curl -s $url/keys -H "$admin" \
      --json '{"role": "machine", "name": "4711", "label": "Hall 2"}' | sed 's/.*"token":"\([^"]*\)".*/\1/')
    curl $url/machines/4711/events -H "Authorization: Bearer $token" --json '{"events": [
      {"at": "2027-01-04T06:00:00Z", "seq": 1, "kind": "production_started"},
      {"at": "2027-01-04T06:10:00Z", "seq": 2, "kind": "alarm_raised", "code": "OIL"},
      {"at": "2027-01-04T07:00:00Z", "seq": 3, "kind": "alarm_raised", "code": "PUMP"},
      {"at": "2027-01-04T07:00:00Z", "seq": 4, "kind": "alarm_raised", "code": "FLOW"},
      {"at": "2027-01-04T07:00:01Z", "seq": 5, "kind": "production_stopped"},
      {"at": "2027-01-04T07:20:01Z", "seq": 6, "kind": "production_started"}]}'
    curl "$url/models/FZ-500/causes?to=2027-01-05T00:00:00Z" -H "$admin"

OIL had been up for 50 minutes of normal production, so it was standing. The clock can't order PUMP and
FLOW, so they share the 20 minutes that were lost. The last reply, with line breaks added, is:

    {"from":"2026-12-06T00:00:00.000Z","to":"2027-01-05T00:00:00.000Z","ignored":[],
     "lost_ms":1200000,"planned_ms":0,"working_ms":2592000000,
     "causes":[{"codes":["FLOW","PUMP"],"tied_followers":[],"lost_ms":1200000,"stoppages":1,"machines":["4711"],
                "open_ms":0,"open_machines":[]}],
     "unexplained":{"lost_ms":0,"stoppages":0,"open_ms":0,"open_machines":[]}}

Once the model's machines have shown that FLOW follows PUMP, this time goes to PUMP, and FLOW is
shown under `tied_followers`.

A stoppage lasts until the next start, so a machine that goes offline keeps adding to its last fault.
`open_ms` is the part of a `lost_ms` that's in stoppages with no `end` yet, and `open_machines` are their
machines. Check that those are still reporting before you trust that time.

## Passing over a warning

A warning that pulses all day takes the blame whenever it happens to come just before a fault. The list of
stoppages and both rankings take `ignore`, once for each code to pass over. Say that MIST came first above:

    curl $url/machines/4711/events -H "Authorization: Bearer $token" --json '{"events": [
      {"at": "2027-01-04T06:59:58Z", "seq": 7, "kind": "alarm_raised", "code": "MIST"}]}'
    curl "$url/models/FZ-500/causes?to=2027-01-05T00:00:00Z&ignore=MIST&ignore=DOOR" -H "$admin"

Without `ignore`, MIST now gets the 20 minutes. With it, they go to the alarms that came next:

    {"from":"2026-12-06T00:00:00.000Z","to":"2027-01-05T00:00:00.000Z","ignored":["DOOR","MIST"],
     "lost_ms":1200000,"planned_ms":0,"working_ms":2592000000,
     "causes":[{"codes":["FLOW","PUMP"],"tied_followers":[],"lost_ms":1200000,"stoppages":1,"machines":["4711"],
                "open_ms":0,"open_machines":[]}],
     "unexplained":{"lost_ms":0,"stoppages":0,"open_ms":0,"open_machines":[]}}

- Candidates are chosen from the other alarms by the usual rules. So a standing alarm is still never named,
  tied ones are all shown, and a stoppage that's left with no candidate is unexplained.
- It holds for that request alone, and changes no times or totals. `alarms` and `standing` still show
  ignored codes, and floods, followers and nuisances take no notice of it.
- A code matches only as the machine spells it, so percent-encode it: a bare `+` is a space. It needn't
  ever have been raised.

## Working hours

Until a machine has a calendar, all of its time is working time, so nights and weekends count as lost.
This gives it two shifts, a Saturday's overtime and a Christmas break:

    curl -X PUT $url/machines/4711/calendar -H "$admin" --json '{"zone": "Europe/Berlin",
      "weeks": [{"from": "2026-01-05", "shifts": [
        {"days": ["mon", "tue", "wed", "thu", "fri"], "start": "06:00", "end": "22:00"}]}],
      "extra": [{"start": "2026-11-14T06:00", "end": "2026-11-14T12:00"}],
      "closed": [{"start": "2026-12-24T00:00", "end": "2027-01-04T00:00"}]}'

That replaces any calendar that it had, for its whole history. So when the hours change, add a pattern
and send the old ones too.
- `zone` is an IANA name, and dates and times are local, in just these forms. A local time means the
  first moment at which the zone's clocks show it or a later time. The zones' rules are built into the
  program, so a change in the law takes a new build.
- Each of `weeks` is in force from its date until the next one's. A shift belongs to the date that it
  starts on. If its `end` isn't after its `start`, it ends the next day.
- Working time is the shifts, `extra` and all time before the first pattern's date, less `closed`, which
  always wins. Overlaps count once. A start is included, and an end isn't.
- `extra` and `closed` may be left out.

Every `lost_ms` counts only stopped time that's working time, and `planned_ms` is the rest. The list of
stoppages and the rankings total both, along with `working_ms`, the period's working time on the report's
machines. The list shows every stoppage, but a ranking counts one only if, within the period, it lost
time or began in working time.

**An idle spell in working time still counts as lost until it's entered in `closed`,** since machines
don't say why they stop.

## Routes

Every route but `GET /healthz` takes a bearer token. Engineers and administrators see every machine,
and a customer sees only its own. An error is `{"error": code, "message": text}`.

| Route | Who | What it does |
|-|-|-|
| `PUT /machines/:serial` | administrator | Registers a machine, or corrects its `model`, `resolution_ms` or `halt_ms` |
| `POST /keys` | administrator | Issues a key, whose `token` is shown once. `role` is `engineer`, `customer` or `machine`, and the last two need a `name` |
| `GET /keys`, `DELETE /keys/:id` | administrator | Lists and revokes keys |
| `POST /machines/:serial/events` | that machine | Saves a batch of events, all or none. They may be late, repeated or in any order |
| `GET /machines`, `GET /machines/:serial` | engineer, customer | The machines |
| `PUT`, `DELETE /machines/:serial/calendar` | administrator, its customer | Replaces or removes a machine's calendar |
| `GET /machines/:serial/calendar` | engineer, customer | The calendar, as it was sent. With none, this and `DELETE` get 404 `no_calendar` |
| `GET /machines/:serial/stoppages` | engineer, customer | Each stoppage, with its `candidates`, those of them that are `likely`, the `standing` alarms that were ruled out, and the `alarms` that were raised in it |
| `GET /machines/:serial/floods` | engineer, customer | Alarms in floods, with their flicker collapsed |
| `GET /machines/:serial/causes`, `GET /models/:model/causes` | engineer, customer | Likely first causes, by lost time |
| `GET /models/:model/followers` | engineer, customer | Which code follows which, with the counts behind that |
| `GET /models/:model/nuisances` | engineer, customer | Codes that are `flickering`, `harmless` or `standing` |

If a registration leaves out `halt_ms`, a new machine gets 5,000, and a known one keeps what it has.

An event's `kind` is `alarm_raised` or `alarm_cleared`, with a `code`, or `production_stopped` or
`production_started`. `seq` is its number in the machine's own log.

A report takes `from` and `to` (RFC 3339), and covers the last 30 days by default.

## Limits

A request that breaks one of these is refused whole, with 400 unless the table gives another status.

| What | Limit |
|-|-|
| A machine's clock and halt | `resolution_ms` is a whole number from 1 to 60,000, and `halt_ms` from 1,000 to 120,000. |
| A machine's customer | It never changes (409). A machine that's registered to the wrong customer can't be moved or deleted, so register it again under another serial number. |
| A code | It's 1 to 64 bytes of UTF-8 with no control character. Only ASCII's are forbidden, which are U+0000 to U+001F and U+007F. |
| A batch | It has up to 5,000 events in 1 MiB (413). No event may have the time and `seq` of a different one (409). |
| An event's time | It's from 2015-01-01T00:00:00Z (`clock_behind`) to a day in the future (`clock_ahead`). A wrong date between those is taken at its word. |
| A machine's log | It may use 10,000 codes in all (409), and add a million events a day (429). A refused batch's stops aren't saved either. |
| A calendar | It has 1 to 50 patterns with rising dates, 0 to 30 shifts in each, and up to 1,000 spans each in `extra` and `closed`. A shift has 1 to 7 different days. Times run from 00:00 to 23:59, and years from 2015 to 2099. A span ends after its start. |
| `ignore` | It takes up to 20 codes, counting repeats. |
| A report's period | It's 366 days at most. |
| A report's memory | A report that needs over 1 GiB gets 507. |
| A report's time | A report that takes over five minutes gets 504. |

Reports are worked out from the events on each request. These times were measured on four cores:

| Report | Time |
|-|-|
| A model's ranking, for 300 machines with 9 million events in the month | 8 to 10 s |
| One of those machines' stoppages | 10 ms, or 5 s with a tie to settle |
| An hour's ranking for 300 machines with a tie, once each has used 2,000 codes, or 10,000 | 19 s, or 93 s |
| A report that reads back through 100,000 short runs | 5 s |
| A ranking of 100,000 failed restarts that hand on 50 tied candidates | 2 s |
| A ranking of 20,000 failed restarts that hand on 10,000 | 74 s, and half as much again with 20 of the longest codes ignored |
| What a machine's calendar adds to a year's ranking | under 0.5 ms, or 3 ms if it's at every limit |

A shorter period usually makes a report cheaper, but it doesn't help with these costs:
- A model's reports slow with every code that its machines have ever used.
- Settling a tie always reads at least 30 days of the model's alarms.
- Explaining a failed restart reads back to the last normal production. If one alarm's flicker has spanned
  the normal production of several short runs in a row, a report reads back through them all.

About a week of events at one machine's daily limit can get its model's reports refused. So can repeated
floods of thousands of made-up codes, or thousands of tied candidates that change a little with each of
thousands of failed restarts. A report never leaves such a machine out, but an administrator can move it
to a model of its own. A machine's list of stoppages is refused if it would show millions of codes.

## Where the log can mislead

**A lost clearing hides its fault's next occurrence.** Raising an alarm that's up changes nothing, so the
alarm stands until its next clearing, and a follower may be blamed in its place.

**A clock that's set back past a stop turns production into lost time.** The restart then seems to come
before the stop, so the stoppage lasts until the start after that. No event can be removed to mend it.

**Warnings that pulse can stop all learning on a machine.** If one of them occurs every 5 seconds, hours
of alarms become one flood, which teaches next to nothing.

**`harmless` only says that no stop came within two minutes.** It takes at least 10 occurrences that began
while the machine ran and had no stop in the next 120 seconds, and they have to be 90% of the code's
occurrences. Those that began in a stoppage, too late to be its candidate, are left out.
- A fault that takes longer than that to stop the machine, such as slow overheating, is still called
  harmless. So is one that makes a restart fail, if it's harmless enough at other times. Look at a code's
  stoppages before you ignore it.
- A real nuisance isn't listed if over a tenth of its occurrences happen to come just before a stop, or with
  one. On a machine that stops every few minutes, that's likely.
- The reply's `occurrences` and `in_normal_production` aren't the counts behind this reason.

**A fault that arises while the machine stands is shown if the next start fails.** It's added beside the
usual candidates, and shares their place in the ranking, since the log can't say which did it. It has to
stay up from before the restart until after the new stop, and not be standing or ignored.
- A bystander is shown too, such as a door that was opened in the break and left open.
- Nothing is added if a candidate of the previous stoppage is named again, even if the new fault was the
  real cause. Nor is it added for a later failed restart.
- It's missed if it came within 2 seconds of the previous stop but wasn't that stop's candidate, or if it
  clears during the restart. If the run lasts longer than the halt, it's standing.
- It isn't in that stoppage's `alarms`, since it was raised in the one before.

**A coarse clock doesn't stretch the halt,** and its timestamps are taken at their word. With the usual
halt, on a clock that ticks in minutes:
- A cause can be missed. An alarm from the minute before the stop counts as standing, though it may
  have come a moment before it, and then its follower may be named. And on any clock whose tick is over
  2 seconds, a reason that's logged in the tick after the stop is missed.
- A bystander can be named. An alarm from the stop's own minute is a candidate, though it may have
  stood for most of that minute.

A longer `halt_ms` reaches an earlier tick: 60,000 takes in the minute before. But it also lets more
bystanders be named, since whatever is first raised in the halt can be.

## What's proved, and what's only tested

`stet prove --thorough` checks the proofs, and `stet test --thorough --scripts` runs the tests. The numbers
are those of the rules in [NOTES.md](NOTES.md). The steps of a report are proved one by one, given a
machine's events in order, and the report as a whole is only tested.

**These things are proved:**
- **Time (1).** Every stopped millisecond is in exactly one stoppage, whatever the halt. It counts once, as
  lost or as planned, however a calendar's spans overlap or the period is cut.
- **Standing alarms (2).** An alarm that was up in normal production can only be named after it has been off
  for 10 seconds. From a machine's first known start or stop on, it's never named if it was up just as normal
  production last ended, however often it's reset.
- **Ties (3).** From then on too, an alarm that came in time for a stoppage or was handed on, and isn't standing
  or ignored, is named unless another such alarm came at least a tick earlier.
- **Failed restarts.** A candidate that stays up through one is named again. A fault that arose while the
  machine stood is added just as described above, and displaces nothing.
- **Ignoring (7, 8).** An ignored code is never a candidate or shown in a cause, and ignoring changes no
  stoppage's times. It takes away no other candidate, except after a failed restart, where it can change what's
  handed on or whether a fault is added.
- **Rankings.** Each ranked stoppage's lost time goes to the one cause that's made up of its likely candidates,
  or is unexplained, and those add up to `lost_ms`. A cause shows all its stoppages' candidates and no other
  code, and the costliest comes first. A candidate is left out of `likely` just when it follows one that
  follows no other.
- **Access (4).** Looking machines up gives a customer just its own, and refuses another's as if it didn't
  exist. No route adds an event without its machine's key, changes a machine or a key without an
  administrator, or changes a calendar without an administrator or its customer.
- **Events (5, 9).** A batch adds its events and no others, one that's sent again is no conflict, and no route
  edits or removes an event. A repeated clearing changes nothing that's known of an alarm.

**These things are only tested:**
- Every whole report is compared with a slow model that reads the whole log, on random logs, clocks, halts
  and calendars. That and the examples are all that check how much of the log a report reads (6), what's passed
  from one proved step to the next, that a ranking takes in every machine, a reply's totals, and which of its
  time is open. They're also all that check floods, the counts behind followers, nuisances, and a stoppage's
  `standing` and `alarms`.
- Other tests check signing in, reading requests and writing JSON, the limits on what's sent, and turning a
  calendar's local times into moments.
- No route shows a customer anything of another's, and no reply changes with what another does (4). How long
  a reply takes isn't compared.
- Acknowledged events survive crashes, power cuts, disk faults and posts that race (5), and data from earlier
  releases still opens.
- The halt changes no stoppage's start or end (7), and repeated clearings change no report (9).
- A ranking's memory grows only in step with its events and the codes that it shows.

The proofs take the store's word for its tables. When a stuck clock repeats a stoppage exactly, they take it
to have the same candidates.
