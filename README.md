# First Alarm in the Flood

An HTTP service that condenses machine alarms into stoppages, learns which alarms merely follow
others, and ranks the likely first causes by lost time.

## Running it

    stet build
    ADMIN_TOKENS=root:[REDACTED] tmp/main

It listens on `HOST` and `PORT` (127.0.0.1:8080), and keeps its data in the folder `DATA` (data/).
`ADMIN_TOKENS` is a comma-separated list of `name:token`. Put a proxy that ends TLS in front of it,
and list the names that it's called by in `HOSTS`.

Register a machine whose clock ticks in whole seconds, give it a key, and report a stoppage:

    url=http://127.0.0.1:8080
    admin='Authorization: Bearer [REDACTED]'
    curl -X PUT $url/machines/4711 -H "$admin" \
      --json '{"customer": "adler", "model": "FZ-500", "resolution_ms": 1000}'
    token=$(curl -s $url/keys -H "$admin" \
      --json '{"role": "machine", "name": "4711", "label": "Hall 2"}' | sed 's/.*"token":"\([^"]*\)".*/\1/')
    curl $url/machines/4711/events -H "Authorization: Bearer $token" --json '{"events": [
      {"at": "2027-01-04T06:00:00Z", "seq": 1, "kind": "production_started"},
      {"at": "2027-01-04T06:10:00Z", "seq": 2, "kind": "alarm_raised", "code": "OIL"},
      {"at": "2027-01-04T07:00:00Z", "seq": 3, "kind": "alarm_raised", "code": "PUMP"},
      {"at": "2027-01-04T07:00:00Z", "seq": 4, "kind": "alarm_raised", "code": "FLOW"},
      {"at": "2027-01-04T07:00:01Z", "seq": 5, "kind": "production_stopped"},
      {"at": "2027-01-04T07:20:01Z", "seq": 6, "kind": "production_started"}]}'
    curl "$url/models/FZ-500/causes?to=2027-01-05T00:00:00Z" -H "$admin"

OIL was standing, and the clock can't order the other two, so the ranking is:

    {"from":"2026-12-06T00:00:00.000Z","to":"2027-01-05T00:00:00.000Z","ignored":[],
     "lost_ms":1200000,"planned_ms":0,"working_ms":2592000000,
     "causes":[{"codes":["FLOW","PUMP"],"tied_followers":[],"lost_ms":1200000,"stoppages":1,"machines":["4711"],
                "open_ms":0,"open_machines":[]}],
     "unexplained":{"lost_ms":0,"stoppages":0,"open_ms":0,"open_machines":[]}}

Once the model's machines have shown that FLOW follows PUMP, this time goes to PUMP, and FLOW is
shown under `tied_followers`.

A stoppage lasts until the next start, so a machine that goes offline keeps adding to its last fault.
`open_ms` is the part of a `lost_ms` that's in stoppages with no `end` yet, and `open_machines` are their
machines. Check that those are still reporting before you trust that time.

## Passing over a warning

A warning that pulses all day takes the blame whenever it happens to come just before a fault. The list of
stoppages and both rankings take `ignore`, once for each code to pass over. Say that MIST came first above:

    curl $url/machines/4711/events -H "Authorization: Bearer $token" --json '{"events": [
      {"at": "2027-01-04T06:59:58Z", "seq": 7, "kind": "alarm_raised", "code": "MIST"}]}'
    curl "$url/models/FZ-500/causes?to=2027-01-05T00:00:00Z&ignore=MIST&ignore=DOOR" -H "$admin"

Without `ignore`, MIST now gets the 20 minutes. With it, they go to the alarms that came next:

    {"from":"2026-12-06T00:00:00.000Z","to":"2027-01-05T00:00:00.000Z","ignored":["DOOR","MIST"],
     "lost_ms":1200000,"planned_ms":0,"working_ms":2592000000,
     "causes":[{"codes":["FLOW","PUMP"],"tied_followers":[],"lost_ms":1200000,"stoppages":1,"machines":["4711"],
                "open_ms":0,"open_machines":[]}],
     "unexplained":{"lost_ms":0,"stoppages":0,"open_ms":0,"open_machines":[]}}

- Candidates are chosen from the other alarms by the usual rules. So a standing alarm is still never named,
  tied ones are all shown, and a stoppage that's left with no candidate is unexplained.
- It holds for that request alone, and changes no times or totals. `alarms` and `standing` still show
  ignored codes, and floods, followers and nuisances take no notice of it.
- A code matches only as the machine spells it, so percent-encode it: a bare `+` is a space. It needn't
  ever have been raised. More than 20 values get 400, and so does one that isn't 1 to 64 bytes of UTF-8,
  or has a control character.

## Working hours

Until a machine has a calendar, all of its time is working time, so nights and weekends count as lost.
This gives it two shifts, a Saturday's overtime and a Christmas break:

    curl -X PUT $url/machines/4711/calendar -H "$admin" --json '{"zone": "Europe/Berlin",
      "weeks": [{"from": "2026-01-05", "shifts": [
        {"days": ["mon", "tue", "wed", "thu", "fri"], "start": "06:00", "end": "22:00"}]}],
      "extra": [{"start": "2026-11-14T06:00", "end": "2026-11-14T12:00"}],
      "closed": [{"start": "2026-12-24T00:00", "end": "2027-01-04T00:00"}]}'

That replaces any calendar that it had, for its whole history. So when the hours change, add a pattern
and send the old ones too.
- `zone` is an IANA name, and dates and times are local, in just these forms. A local time means the
  first moment at which the zone's clocks show it or a later time. The zones' rules are built into the
  program, so a change in the law takes a new build.
- Each of `weeks` is in force from its date until the next one's. A shift belongs to the date that it
  starts on. If its `end` isn't after its `start`, it ends the next day.
- Working time is the shifts, `extra` and all time before the first pattern's date, less `closed`, which
  always wins. Overlaps count once. A start is included, and an end isn't.
- A calendar has 1 to 50 patterns with rising dates, 0 to 30 shifts in each, and up to 1,000 spans each
  in `extra` and `closed`, which may be left out. A shift has 1 to 7 different days. Times run from 00:00
  to 23:59, and years from 2015 to 2099. A span ends after its start. Anything else gets 400.

Every `lost_ms` counts only stopped time that's working time, and `planned_ms` is the rest. The list of
stoppages and the rankings total both, along with `working_ms`, the period's working time on the report's
machines. The list shows every stoppage, but a ranking counts one only if, within the period, it lost
time or began in working time.

**An idle spell in working time still counts as lost until it's entered in `closed`,** since machines
don't say why they stop.

## Routes

Every route but `GET /healthz` takes a bearer token. Engineers and administrators see every machine,
and a customer sees only its own. An error is `{"error": code, "message": text}`.

| Route | Who | What it does |
|-|-|-|
| `PUT /machines/:serial` | administrator | Registers a machine, or corrects its `model`, `resolution_ms` or `halt_ms` |
| `POST /keys` | administrator | Issues a key, whose `token` is shown once. `role` is `engineer`, `customer` or `machine`, and the last two need a `name` |
| `GET /keys`, `DELETE /keys/:id` | administrator | Lists and revokes keys |
| `POST /machines/:serial/events` | that machine | Saves up to 5,000 events in 1 MiB, all or none. They may be late, repeated or in any order |
| `GET /machines`, `GET /machines/:serial` | engineer, customer | The machines |
| `PUT`, `DELETE /machines/:serial/calendar` | administrator, its customer | Replaces or removes a machine's calendar |
| `GET /machines/:serial/calendar` | engineer, customer | The calendar, as it was sent. With none, this and `DELETE` get 404 `no_calendar` |
| `GET /machines/:serial/stoppages` | engineer, customer | Each stoppage, with its `candidates`, those of them that are `likely`, the `standing` alarms that were ruled out, and the `alarms` that were raised in it |
| `GET /machines/:serial/floods` | engineer, customer | Alarms in floods, with their flicker collapsed |
| `GET /machines/:serial/causes`, `GET /models/:model/causes` | engineer, customer | Likely first causes, by lost time |
| `GET /models/:model/followers` | engineer, customer | Which code follows which, with the counts behind that |
| `GET /models/:model/nuisances` | engineer, customer | Codes that are `flickering`, `harmless` or `standing` |

A machine's `halt_ms` is how long it takes to halt, and so how far before a stop its cause is looked
for. It's a whole number from 1,000 to 120,000. If it's left out, a new machine gets 5,000, and a known
one keeps what it has.

An event's `kind` is `alarm_raised` or `alarm_cleared`, with a `code`, or `production_stopped` or
`production_started`. `seq` is its number in the machine's own log. A batch is refused whole, with 400,
if an event is before 2015-01-01T00:00:00Z (`clock_behind`) or more than a day in the future
(`clock_ahead`). A wrong date between those limits is taken at its word.

A report takes `from` and `to` (RFC 3339), and covers the last 30 days by default and 366 at most.
[NOTES.md](NOTES.md) has the thresholds. Reports are worked out from the events on each request. For
300 machines with 9 million events in the month, a model's ranking took 8 to 10 seconds on four cores, and
one machine's stoppages took 10 ms, or 5 seconds if they had a tie to settle. A report that needs
over 1 GiB or five minutes is refused. A shorter period usually helps, though settling a tie always reads
30 days, and explaining a failed restart reads back to the last normal production. If an alarm's flicker
has spanned the normal production of several short runs in a row, a report reads back through them all,
which took 5 seconds for 100,000. About a week of events at one machine's daily limit can get its model's
reports refused. So can repeated floods of thousands of made-up codes, or thousands of tied candidates
that change a little with each of thousands of failed restarts. A machine's list of stoppages is refused
if it would show millions of codes. Each failed restart takes time for each candidate that it hands on:
100,000 restarts with 50 tied candidates took a ranking 2 seconds, and 20,000 with 10,000 took 74.
Ignoring 20 of the longest codes adds about half to that. An ordinary calendar adds under half a
millisecond for each machine to a year's ranking, and one that's at every limit about 3.

## Where the log can't settle it

**`harmless` only says that no stop came within two minutes.** It takes at least 10 occurrences that began
while the machine ran and had no stop in the next 120 seconds, and they have to be 90% of the code's
occurrences. Those that began in a stoppage, too late to be its candidate, are left out.
- A fault that takes longer than that to stop the machine, such as slow overheating, is still called
  harmless. So is one that makes a restart fail, if it's harmless enough at other times. Look at a code's
  stoppages before you ignore it.
- A real nuisance isn't listed if over a tenth of its occurrences happen to come just before a stop, or with
  one. On a machine that stops every few minutes, that's likely.
- The reply's `occurrences` and `in_normal_production` aren't the counts behind this reason.

**A fault that arises while the machine stands is shown if the next start fails.** It's added beside the
usual candidates, and shares their place in the ranking, since the log can't say which did it. It has to
stay up from before the restart until after the new stop, and not be standing or ignored.
- A bystander is shown too, such as a door that was opened in the break and left open.
- Nothing is added if a candidate of the previous stoppage is named again, even if the new fault was the
  real cause. Nor is it added for a later failed restart.
- It's missed if it came within 2 seconds of the previous stop but wasn't that stop's candidate, or if it
  clears during the restart. If the run lasts longer than the halt, it's standing.
- It isn't in that stoppage's `alarms`, since it was raised in the one before.

## Coarse clocks

Timestamps are taken at their word, and a coarse clock doesn't stretch the halt. With the usual halt,
on a clock that ticks in minutes:
- **A cause can be missed.** An alarm from the minute before the stop counts as standing, though it may
  have come a moment before it, and then its follower may be named. And on any clock whose tick is over
  2 seconds, a reason that's logged in the tick after the stop is missed.
- **A bystander can be named.** An alarm from the stop's own minute is a candidate, though it may have
  stood for most of that minute.

A longer `halt_ms` reaches an earlier tick: 60,000 takes in the minute before. But it also lets more
bystanders be named, since whatever is first raised in the halt can be.

## What's proved, and what's tested

The numbers are those of the rules in [NOTES.md](NOTES.md). The proofs cover the steps of a report one by
one, and the whole report is only tested: see "Where the proofs stop", below.

Three of NOTES.md's terms matter here. *Normal production* is a run without its last `halt_ms`, which is its
halt. A *failed restart* is a run that's no longer than the halt. An *occurrence* of an alarm takes in its
flicker, and ends once the alarm has been off for 10 seconds and a tick of the clock.

**Proved, given a machine's events in order,** for every halt, whatever is ignored and however many
restarts fail:
- (1, 7) Every stopped millisecond is in exactly one stoppage, and no other is in any. A period's
  stoppages take up exactly as much of it as the machine was stopped for.
- (1) Given a period's working time, each stopped millisecond in it counts exactly once: as lost if it's
  working time, and otherwise as planned. Cutting the period in two changes neither sum, if the parts
  have the working time of the whole.
- (2) Only a *new* alarm is named: its occurrence began at a known time, and from then until the stop it
  was never really up in normal production.
- (2) An alarm that was up in normal production can only be named after it has been off for 10 seconds.
  It's never named if it was up in normal production within 8 seconds of the stop, or just as normal
  production last ended, however often it's reset. The second is proved from the machine's first known
  start or stop on.
- (3) A new alarm that came in time is named, unless another new one came at least a tick before it. "In
  time" is in the halt, or up to 2 seconds after the stop and before the restart. A candidate that's
  handed on counts as raised at the failed restart. Ignored codes don't count, and nor do standing alarms
  that are back after a reset. This too is proved from the first known start or stop on.
- A candidate that stays up through a failed restart is a candidate of the next stoppage too.
- So is an alarm whose occurrence began in that stoppage, too late to be its candidate, and that stays up,
  unless it's standing or ignored, or one of that stoppage's candidates is named again. Nothing else is
  added to the usual candidates, and none of those is lost.
- (11) Clearing an alarm that's already cleared changes no occurrence, no raising, and nothing that's known
  of when an alarm was up.
- (10) An ignored code is never a candidate, and no cause in a ranking shows it. Ignoring changes neither
  which stoppages a period has, nor their lost and planned time.
- Ignoring takes away no other candidate, and only adds one if it takes one away. **That can fail after a
  failed restart,** if ignoring has changed what's handed on: the alarm that took the blame can then
  displace the next stoppage's own candidates. And an added fault goes, if ignoring has a candidate of the
  previous stoppage named again.

**Proved, given when a calendar's shifts and spans begin and end,** however they overlap:
- (1) Working time is just the part of the period that's open and not closed, and a machine's
  `working_ms` counts each millisecond of it once. Without a calendar, it's the whole period.

**Proved, given the stoppages, the working time and what was learned:**
- (1) A ranking's causes and its unexplained time add up to its `lost_ms`.
- (1) A stoppage is ranked just when it loses time in the period, or begins in the period's working time.
  Its lost time goes to the one cause that's made up of its likely candidates, or is unexplained if it has
  none. The rest of its stopped time is planned. The costliest cause comes first.
- Given which lost time is open, a cause's `open_ms` adds up that of its own stoppages, and so does
  that of `unexplained`. Finding which time is open, and `open_machines`, are only tested.
- (3) That cause shows every candidate of the stoppage, in `codes` or `tied_followers`, and a ranking
  shows no code that wasn't a candidate.
- (8) A stoppage's entry in a reply has its whole `start` and `end`, and all its candidates, whatever
  the working time. Its `lost_ms` and `planned_ms` add up to its part of the period.
- A candidate is left out of `likely` just when it follows a candidate that follows no other.
- Given the right counts, two codes never follow each other, and ties alone never make a follower.

**Proved of access and of what's saved,** taking the store's word for its tables:
- (4) Looking machines up, by serial number, by model or all at once, gives a customer's key just
  that customer's, an engineer's all, and a machine's none. A lookup by serial number refuses another
  customer's machine exactly as it does one that doesn't exist.
- (4, 5) No route edits or removes an event, adds one without its machine's key, changes a machine or
  a key without an administrator, or moves a machine to another customer. Each change is checked
  for these as it runs, too.
- (9) Only an administrator or the machine's own customer can change its calendar, and neither is ever
  refused permission. Each change is checked for the first as it runs, too.
- (5) Adding a batch to the log leaves it with its old events and the batch's, and no others. Events that
  are all there already never count as a conflict, or against the limits on codes and on events a day.
- An event is refused if it's from before 2015, is more than a day ahead, is an alarm with no code, or is
  a start or stop with one. Any other passes this check, and keeps its time.

**Where the proofs stop.** These jobs are only tested:
- Signing in, reading a request and writing its JSON. That includes saving an event with the `kind`,
  `code` and `seq` that were sent.
- Reading the log for a report: the right machine's events, all those that bear on the period, and in
  the order of `seq` where they share a timestamp. That their times are in order is checked on every call.
- Passing the right things from one proved step to the next, such as the machine's own halt, the
  stoppages that say when there was normal production, and the request's codes to ignore.
- Gathering the stoppages into a reply. So it isn't proved that a ranking takes in every machine and
  every stoppage, or that its `lost_ms`, `planned_ms` and `working_ms` are the right totals.
- Turning a calendar's local dates and times into moments.

When a stuck clock repeats a stoppage exactly, the proofs take it to have the same candidates.

**Tested, and not proved:**
- Every report as a whole, through the server, against a slow model that reads the whole log. Events are
  shuffled and repeated, times lie on the thresholds or a millisecond off, clocks tick in up to a
  minute, halts take 1 to 120 seconds, machines have a calendar or none, and codes are ignored or not.
  This and some examples are all that check floods, the counts behind followers, nuisances, a stoppage's
  `standing` and `alarms`, and (6) that its candidates are the same in every period, and (8) that a
  calendar changes none of these. They're also all that check (10) that ignoring changes none of a reply's
  totals, and nothing that's learned.
- (11) That adding repeated clearings changes none of the six reports, through the server.
- (1) That a calendar gives a period and its parts the right working time, against a slow model, around
  the clock changes of a dozen zones.
- (7) That the halt changes no stoppage's start or end.
- That no route shows one customer anything of another's, and that no reply to a customer changes when
  another's machine is registered, reports or is given a calendar. How long a reply takes isn't
  compared.
- That acknowledged events survive crashes, power cuts and disk faults, and posts that race.
- That a ranking's memory only grows in step with its events and the codes that it shows, and that the
  reports on a model don't read a long stoppage's alarms from outside their period, unless a restart
  failed after it, or an alarm's flicker spans all the normal production after it.
- That a valid new batch is accepted, and the limits on batches, codes, halts, periods, calendars and
  `ignore`.
- That data from before machines had a halt or a calendar still opens, and that its old dates still count.
