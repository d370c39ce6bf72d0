# Notes

## Open questions
- **Does a gateway forward a unit's whole history?** We assume so: a unit first heard from at 3,000
  hours counts as observed from zero. If failures before the first contact can go unreported, the
  curves are too hopeful at early ages.
- **Do units go quiet because they broke?** Silence is never a failure, so a batch whose failures
  also cut the unit off looks better than it is. Nothing in the reports can show that.
- **Who may correct a wrong report?** For now, nobody. The first account of a failure or a
  replacement stands, and so does the highest reading of a meter.

## Rules that must always hold
1. Silence is never counted as a failure, or as further healthy running.
2. A replacement part starts its own life at zero hours.
3. The number at risk at each age is exactly the parts that were observed for at least that long.
4. A batch is only ever compared with the same kind of part, in the same market, at the same age.
5. A report that is sent twice counts once, and one that arrives late counts as if it were on time.
6. A report that was acknowledged is never lost, and one that was rejected changes nothing.
7. Only gateways can report, and only engineers can read the results.
