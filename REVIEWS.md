# Reviews

## 2027-01-08, at 251fbcb

I found one bug, which is in a rule that README.md gives to gateways. I found no wrong count, no
panic, and no way for a client to do what its role forbids.

### Bug: a good young batch is accused, though its gateway keeps to README.md's limits

Under Limits, README.md says that to avoid this, a gateway may "send `HOURS` about every ten running
hours".

**Input.** Two batches of 10,000 pumps fail in just the same way: one pump at each age from 11 to 19
hours. `OLD` has run 3,000 hours. `NEW` has run 19, so its last ten-hourly reading was at 10. With
README.md's `talk`:

```bash
for i in {1..10000}; do
  echo "UNIT O$i DE pump=OLD"; echo "HOURS O$i 3000"
  echo "UNIT N$i DE pump=NEW"; echo "HOURS N$i 10"
  ((11 <= i && i <= 19)) && { echo "FAIL O$i $i pump 1"; echo "FAIL N$i $i pump 1"; }
done | talk $GATEWAY > /dev/null

printf 'RANK pump DE\nCURVE pump DE NEW 19\n' | talk $ENGINEER
```

**The right answer** accuses neither, since they're alike and the gateway did as it was told. Once
every `NEW` unit has sent `HOURS … 19`, the server does give a ratio of 1.00, evidence `none` and a
survival of 0.999100.

**What it did.** It said, with no warning, that `NEW` fails 2,000 times as fast, and that none of it
outlives 19 hours:

```text
DE NEW 10000 9 9 0.01 1999.73 <0.000001 strong
19 1 9 0.000000 - -
```

It doesn't take a contrived fleet. I drew two batches of 50,000 that both last 13,500 hours on
average, about as `OLD` does in README.md's example. The new one's units had run between 0 and 20
hours, as in their first weeks, which is when an early warning is wanted. With `HOURS` every ten
hours, it was accused in **38 trials of 40**, 17 of them `strong`. With README.md's other choice,
holding each `FAIL` until the next routine report, it was accused in 1 of 40. Ten-hourly `HOURS`
accused it in 3 of 10 at ages of 0 to 50 hours, and a batch of 20,000 in none of 10 at 0 to 500.

The counts are those that SPEC.md asks for, given what was reported.

### For the owner to decide

- **A recall can't reach zero once a machine has a new serial.** Send `UNIT K1 DE belt=A`, exclude
  `K1`, and send `UNIT K1b DE belt=A`, as README.md advises. `FITTED belt DE A` lists both. After
  `REPLACE K1b 50 belt 1 B` it still lists `K1`, until a gateway reports a swap under that serial
  too. A gateway can't tell which row is stale. This is NOTES.md's open question.
- **One wrong `REPLACE` takes a machine off a recall.** After `UNIT K2 DE belt=C`, another gateway
  sent `REPLACE K2 0 belt 1 B`, as a mistyped serial would. `FITTED belt DE C` then had no rows, like
  a finished recall, and the real belt's `FAIL` got `ERR conflict`. Excluding `K2` doesn't put it
  back on the list.
- **A data file that's cut short after a kill still opens.** With `state.1` cut at half of its
  records, the server started with 3 of 30 acknowledged units, and logged only that it had removed
  52 bytes. After a clean stop, the same cut is refused with exit code 4.
- **Swapping the data folder under a running server can strand a report.** I moved the folder and
  put a copy in its place. The next report got `OK`, but went to the moved folder, so it was missing
  after a restart. From ten seconds later, reports got `ERR down`. Replacing just `state.1`, or
  deleting the folder, got `ERR down` at once.

### What held up

- 150 drawn fleets against a separate model, with reports shuffled and repeated, ties, odd names,
  exclusions, approvals and restarts: 6,064 answers to `FITTED`, `CURVE`, `RANK` and `SCREEN`, with
  and without `upto`.
- Lines of 8,191 to 8,193 bytes, CR LF, a last line cut short, bad numbers and bytes, names that look
  like commands, strangers, and a gateway that sends an engineer's commands.
- Twelve gateways reporting and asking `FITTED` at once, through twelve kills and shutdowns. No
  acknowledged `REPLACE` was lost, or missing from the next list.
- A second server on the same data, data reached through a link, and a flipped bit in `state.1`.
- The largest unit, and a million units. `RANK` took 5 s for a million batches, and `SCREEN` 18 s for
  100,000 with 20,000 approved. Reports waited at most 0.2 s meanwhile.
- With a 700 MB limit, 60 gateways asked for a million rows each and didn't read them. Some of their
  queries were stopped, but reports and an engineer's `RANK` were still answered.
- `FITTED` on 100,000 units took 55 ms, whether none or a tenth of them were excluded.

I didn't try the idle and sign-in timeouts, `ERR busy` or a full disk.

### What's called proved

In a scratch copy I made four slips at once, and `stet prove` still proved all 203 claims. None of
them is in the program, and README.md is corrected to call these jobs only tested.

- Each report after the first in a save is carried out, but answered `ERR conflict`.
- `OK` is sent in place of `ERR down`.
- `EXCLUDE` is carried out as `INCLUDE`.
- A market's `RANK` and `SCREEN` take `expected` from data on other markets and kinds of part.
