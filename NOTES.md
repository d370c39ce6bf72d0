# Notes

## Open questions
None.

## Rules that must always hold
1. Silence is never counted as a failure, or as further healthy running.
2. A replacement part starts its own life at zero hours.
3. The number at risk at each age is exactly the parts that were observed for at least that long, in
   the units that count. A unit counts from its first reading, or without one if a version from
   before that rule saved it. It doesn't while it's excluded, whatever gateways send. One that
   doesn't count changes no figure, and one that does counts in full, as if it had never been
   excluded.
4. A batch is only ever compared with the same kind of part, in the same market, at the same age.
5. A report that is sent twice counts once, and one that arrives late counts as if it were on time.
6. A report, or a change to exclusions or approvals, is never lost once it's acknowledged, across
   any crash. A report that was rejected changes nothing. README.md's limits have the exceptions: a
   data file that's cut short after a crash, and a data folder that's swapped under the server.
7. Only gateways can report. Only engineers can change what's excluded or approved, or read the
   results, except that both may ask `FITTED`. A gateway's replies say nothing of which units are
   excluded.
8. In `SCREEN`, the parts of a batch that isn't approved never affect another batch's counts,
   `expected`, `ratio` or `p`.
9. With `upto`, what becomes of a part past that age changes no figure.
10. `FITTED` lists each unit in that market whose latest part of that kind is from that batch, just
    once, and no other unit. That includes an excluded unit, even if its machine is then listed
    under two serials.
11. `ratio` is within 2% of Cox's estimate, and `p` within 10% of the exact tail, as README.md
    defines them, however the batch's share of the parts at risk differs between ages and markets.

## Other rules
- Names are compared exactly, so `DE` and `de` are different markets.
- A unit stays in one market. Reporting it again with another market or other original parts is a
  conflict.
- A gateway's replies can tell it whether any unit or part is known, and whether a report
  contradicts what's stored.
- The first account of a failure or a replacement stands, and so does the highest reading of a
  meter.
- An accepted `FAIL` or `REPLACE` makes the unit's other parts count as observed until then. If it's
  late, it takes back the hours that its own part had been credited with after it.
- A unit whose only readings are zero is at risk at age zero only.
- Any engineer may undo an exclusion or an approval, whoever made it, and nothing is then kept of
  it. Until then it keeps its engineer's name, even once that has left the tokens file.
- `upto` is about each part's own life. A replacement still counts from its own zero hours, even if
  the part before it was older than `upto`, and a report on a part that's older is still a reading
  of the meter for the unit's other parts.
- Where `upto=hours` is allowed, it isn't counted as an argument, so `RANK upto=100` gets
  `ERR args`. To `FITTED` it's a word like any other, so `FITTED belt DE upto=100` gets
  `ERR bad_name`.
- A ranking's rows that tie are in order of market and then batch. A `*` row comes after any
  market's row that it ties with.
- A client has 30 seconds to sign in, and may then be idle for 10 minutes. It has 30 seconds to
  finish a line that it has begun.
- The server closes the connection after any `ERR` before signing in, and after `ERR unknown` (which
  a blank line gets), `ERR too_long` and `ERR down`.
- A query that has waited a minute for its turn gets `ERR busy`.
- Units are never removed. When memory is nearly full, a report that adds data gets `ERR down`, and
  a query that doesn't fit has its connection reset.
