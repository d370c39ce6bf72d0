# Notes

## Open questions
- **How often do healthy units report their hours?** We assume that it's often. If a failure is
  reported at once but hours only now and then, a young batch's failures are counted before its
  healthy hours, and it's accused wrongly. In 60 trials of two equally good batches of 2,000, the
  young one (up to 300 hours) was accused once with hours up to date, 26 times with a report every
  100 hours, and every time with one every 250, nearly always as `strong`. Counting a failure only
  once its unit's next routine report was due would cure that, but needs the schedule, delays
  warnings and changes rule 3.
- **Does a gateway forward a unit's whole history?** We assume so: a unit first heard from at 3,000
  hours counts as observed from zero. If failures before the first contact can go unreported, the
  curves are too hopeful at early ages.
- **Do units go quiet because they broke?** Silence is never a failure, so a batch whose failures
  also cut the unit off looks better than it is. Nothing in the reports can show that.
- **Who may correct a wrong report?** For now, nobody. The first account of a failure or a
  replacement stands, and so does the highest reading of a meter. So one mistyped `HOURS` of 200,000
  credits that unit's running parts with those hours for good.
- **Is every gateway trusted with every unit?** We assume so. One stolen token can add a failure to
  any unit, and works until the server is restarted without it. Each gateway could instead be tied
  to its markets, and the tokens reloaded.
- **How large can the fleet get?** Reports may fill memory until no large `RANK` or `CURVE` fits, and
  nothing can be removed, so the only cure is more memory. A million units of three parts take
  about 150 MB. Reports could instead be refused sooner, or units be kept on disk.
- **Should each engineer have a share of the queries?** For now, one can take all four turns, and
  answers that a client hasn't read can use up the memory for other engineers' large queries.

## Rules that must always hold
1. Silence is never counted as a failure, or as further healthy running.
2. A replacement part starts its own life at zero hours.
3. The number at risk at each age is exactly the parts that were observed for at least that long.
4. A batch is only ever compared with the same kind of part, in the same market, at the same age.
5. A report that is sent twice counts once, and one that arrives late counts as if it were on time.
6. A report that was acknowledged is never lost, and one that was rejected changes nothing.
7. Only gateways can report, and only engineers can read the results.

## Other rules
- Names are compared exactly, so `DE` and `de` are different markets.
- A unit stays in one market. Reporting it again with another market or other original parts is a
  conflict.
- Any gateway may report on any unit, so the replies can tell it whether a unit or a part is known,
  and whether a report contradicts what's stored.
- Tokens are read only when the server starts.
- An accepted `FAIL` or `REPLACE` is also a reading of the meter, so the unit's other parts count as
  observed until then.
- A unit that has reported no hours is at risk at age zero only.
- A late `FAIL` or `REPLACE` takes back the hours that the part had been credited with after it.
- A client has 30 seconds to sign in, and may then be idle for 10 minutes. It has 30 seconds to
  finish a line that it has begun.
- The server closes the connection after any `ERR` before signing in, and after `ERR unknown` (which
  a blank line gets), `ERR too_long` and `ERR down`.
- Four queries run at once, and one that has waited a minute for its turn gets `ERR busy`.
- Units are never removed, and all are held in memory. When that's nearly full, a report that adds
  data gets `ERR down`, and a query that doesn't fit has its connection reset.
