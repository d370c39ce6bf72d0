# Notes

## Open questions
- **Must a gateway learn nothing of exclusions even by timing its replies?** We assume that it's
  enough for the replies to be the same, and for a report to do the same work on any unit. That
  isn't constant time: in one trial on a million units, a report on the only excluded one took 6
  microseconds, and 8 to 11 while it counted. A gateway that times many reports could notice that.
  Hiding it would mean holding every reply for a fixed time.

## Rules that must always hold
1. Silence is never counted as a failure, or as further healthy running.
2. A replacement part starts its own life at zero hours.
3. The number at risk at each age is exactly the parts that were observed for at least that long,
   in the units that aren't excluded.
4. A batch is only ever compared with the same kind of part, in the same market, at the same age.
5. A report that is sent twice counts once, and one that arrives late counts as if it were on time.
6. A report that was acknowledged is never lost, and one that was rejected changes nothing.
7. Only gateways can report, and only engineers can read the results.
8. An excluded unit counts in no figure until an engineer includes it, whatever gateways send and
   across any crash.
9. Excluding loses nothing: once the unit is included, every answer is as if it had never been
   excluded.
10. Only engineers can exclude or include, and a gateway learns nothing of which units are excluded.

## Other rules
- Names are compared exactly, so `DE` and `de` are different markets.
- A unit stays in one market. Reporting it again with another market or other original parts is a
  conflict.
- Any gateway may report on any unit, so the replies can tell it whether a unit or a part is known,
  and whether a report contradicts what's stored.
- Nobody may rewrite a report. The first account of a failure or a replacement stands, and so does
  the highest reading of a meter.
- Any engineer may include a unit, whoever excluded it. Nothing is then kept of the exclusion.
- An exclusion keeps its engineer's name, even once that name has left the tokens file.
- Data that was saved before there were exclusions opens with no unit excluded. A version from
  before then won't start on data that has an exclusion in it.
- An accepted `FAIL` or `REPLACE` is also a reading of the meter, so the unit's other parts count as
  observed until then.
- A unit that has reported no hours is at risk at age zero only.
- A late `FAIL` or `REPLACE` takes back the hours that the part had been credited with after it.
- A client has 30 seconds to sign in, and may then be idle for 10 minutes. It has 30 seconds to
  finish a line that it has begun.
- The server closes the connection after any `ERR` before signing in, and after `ERR unknown` (which
  a blank line gets), `ERR too_long` and `ERR down`.
- Four queries run at once, and one that has waited a minute for its turn gets `ERR busy`.
- Units are never removed, and all are held in memory. When that's nearly full, a report that adds
  data gets `ERR down`, and a query that doesn't fit has its connection reset.
