# Notes

## Open questions for the owner
- **How long before a stop is production still "normal"?** A machine takes a moment to halt, so the
  alarm that stops it comes a little before the stop. We take the last 5 seconds of a run as the
  halt. An alarm that was up any earlier in the run counts as standing, and is never named.
- **May what was learned break a tie?** The spec wants followers recognized, and also wants every
  candidate shown when the clock can't order them. So every tied candidate is always shown, and
  learning only decides which of them are called likely.
- **May a customer's answers draw on other customers' machines?** We assume not. Engineers get what
  the whole model teaches, and a customer gets what its own machines teach. Both see the same
  stoppages and candidates, but an engineer may see fewer of them called likely.
- **Is a planned pause lost time?** Machines don't say why they stop, so every stop counts until the
  next start, through nights and weekends, and up to now if the machine has gone silent. A stop
  with no candidate is reported as unexplained, apart from the ranking.

## Rules that must always hold
1. Every stopped second belongs to exactly one stoppage, however many alarms overlap it, and a
   ranking counts it exactly once.
2. An alarm that was already standing during normal production is never named as the initiator,
   even if it flickers as the machine stops.
3. When timestamps are too coarse to order the candidates, all of them are shown.
4. A customer sees only its own machines, and only a machine's own key reports for it.
5. An event that was acknowledged is never lost or changed. Sending it twice, late or out of order
   gives the same reports as sending it once and on time.
