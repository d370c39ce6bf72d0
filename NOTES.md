# Notes

## Open questions
None.

## Rules that must always hold
1. Silence is never counted as a failure, or as further healthy running.
2. A replacement part starts its own life at zero hours.
3. The number at risk at each age is exactly the parts that were observed for at least that long,
   in the units that have had a reading and aren't excluded.
4. A batch is only ever compared with the same kind of part, in the same market, at the same age.
5. A report that is sent twice counts once, and one that arrives late counts as if it were on time.
6. A report that was acknowledged is never lost, and one that was rejected changes nothing.
   README.md's limits have the exception, which is a data file that's cut short after a crash.
7. Only gateways can report, and only engineers can read the results, except that both may ask
   `FITTED`.
8. An excluded unit counts in no figure until an engineer includes it, whatever gateways send and
   across any crash.
9. Excluding loses nothing: once the unit is included, every answer is as if it had never been
   excluded.
10. Only engineers can exclude or include, and a gateway's replies say nothing of which units are
    excluded.
11. In `SCREEN`, the parts of a batch that isn't approved never affect another batch's counts,
    `expected`, `ratio` or `p`.
12. With `upto`, what becomes of a part past that age changes no figure.
13. Only an engineer can change what's approved, and an acknowledged change survives any crash.
14. Approvals change no answer but those of `SCREEN` and `APPROVED`.
15. `FITTED` lists each unit in that market whose latest part of that kind is from that batch, just
    once, and no other unit. That includes an excluded unit, even if its machine is then listed
    under two serials.
16. Asking `FITTED` changes nothing.
17. `ratio` is within 2% of Cox's estimate, and `p` within 10% of the exact tail, as README.md
    defines them, however the batch's share of the parts at risk differs between ages and markets.
18. A unit with nothing but its `UNIT` changes no figure, unless an older version saved it. From its
    first reading it counts in full, unless it's excluded, and across any crash.

## Other rules
- Names are compared exactly, so `DE` and `de` are different markets.
- A unit stays in one market. Reporting it again with another market or other original parts is a
  conflict.
- Any gateway may report on any unit, so the replies can tell it whether a unit or a part is known,
  and whether a report contradicts what's stored.
- Nobody may rewrite a report. The first account of a failure or a replacement stands, and so does
  the highest reading of a meter.
- Any engineer may include a unit, whoever excluded it. Nothing is then kept of the exclusion.
- Any engineer may unapprove a batch, whoever approved it. Nothing is then kept of the approval.
- An exclusion or an approval keeps its engineer's name, even once that has left the tokens file.
- Data that was saved before there were exclusions opens with no unit excluded. A version from
  before then won't start on data that has an exclusion in it.
- Data that was saved before there were approvals opens with its exclusions, and nothing approved.
  A version from before then won't start on data that has an approval in it.
- A version from before rule 18 won't start on data to which this one has added a unit.
- Rule 12 is about each part's own life. A replacement still counts from its own zero hours, even if
  the part before it was older than `upto`, and a report on a part that's older is still a reading
  of the meter for the unit's other parts.
- Where `upto=hours` is allowed, it isn't counted as an argument, so `RANK upto=100` gets
  `ERR args`. To `FITTED` it's a word like any other, so `FITTED belt DE upto=100` gets
  `ERR bad_name`.
- An accepted `FAIL` or `REPLACE` is also a reading of the meter, so the unit's other parts count as
  observed until then.
- A unit whose only readings are zero is at risk at age zero only.
- A late `FAIL` or `REPLACE` takes back the hours that the part had been credited with after it.
- A client has 30 seconds to sign in, and may then be idle for 10 minutes. It has 30 seconds to
  finish a line that it has begun.
- The server closes the connection after any `ERR` before signing in, and after `ERR unknown` (which
  a blank line gets), `ERR too_long` and `ERR down`.
- Four of the engineers' queries run at once, and four of the gateways', so neither takes the
  other's turns. One that has waited a minute for its turn gets `ERR busy`.
- Units are never removed, and all are held in memory. When that's nearly full, a report that adds
  data gets `ERR down`, and a query that doesn't fit has its connection reset.
