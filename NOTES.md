# Notes

## Open questions
- **Does a gateway forward a unit's whole history?** We assume so: a unit first heard from at 3,000
  hours counts as observed from zero. If failures before the first contact can go unreported, the
  curves are too hopeful at early ages.
- **Do units go quiet because they broke?** Silence is never a failure, so a batch whose failures
  also cut the unit off looks better than it is. Nothing in the reports can show that.
- **Who may correct a wrong report?** For now, nobody. The first account of a failure or a
  replacement stands, and so does the highest reading of a meter.

## Rules that must always hold
1. Silence is never counted as a failure, or as further healthy running.
2. A replacement part starts its own life at zero hours.
3. The number at risk at each age is exactly the parts that were observed for at least that long.
4. A batch is only ever compared with the same kind of part, in the same market, at the same age.
5. A report that is sent twice counts once, and one that arrives late counts as if it were on time.
6. A report that was acknowledged is never lost, and one that was rejected changes nothing.
7. Only gateways can report, and only engineers can read the results.

## Other rules
- Names are compared exactly, so `DE` and `de` are different markets.
- A unit stays in one market. Reporting it again with another market or other original parts is a
  conflict.
- Any gateway may report on any unit, so the replies can tell it whether a unit or a part is known,
  and whether a report contradicts what's stored.
- Tokens are read only when the server starts.
- An accepted `FAIL` or `REPLACE` is also a reading of the meter, so the unit's other parts count as
  observed until then.
- A unit that has reported no hours is at risk at age zero only.
- A late `FAIL` or `REPLACE` takes back the hours that the part had been credited with after it.
- A client has 30 seconds to sign in, and may then be idle for 10 minutes. The server closes the
  connection after `ERR auth`, `ERR unknown`, `ERR too_long` and `ERR down`.
- Four queries run at once, and one that has waited a minute for its turn gets `ERR busy`.
- Units are never removed, and all are held in memory. When that's nearly full, a report that adds
  data gets `ERR down`, and a query that doesn't fit has its connection reset.
