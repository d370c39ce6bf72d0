# Reviews

## 2027-01-08, at 251fbcb

I found one bug, which is in a rule that README.md gives to gateways. I found no wrong count, no
panic, and no way for a client to do what its role forbids.

### Bug: a good young batch is accused, though its gateway keeps to README.md's limits

Under Limits, README.md says that to avoid this, a gateway may "send `HOURS` about every ten running
hours".

**Input.** Two batches of 10,000 pumps fail in just the same way: one pump at each age from 11 to 19
hours. `OLD` has run 3,000 hours. `NEW` has run 19, so its last ten-hourly reading was at 10. With
README.md's `talk`:

```bash
for i in {1..10000}; do
  echo "UNIT O$i DE pump=OLD"; echo "HOURS O$i 3000"
  echo "UNIT N$i DE pump=NEW"; echo "HOURS N$i 10"
  ((11 <= i && i <= 19)) && { echo "FAIL O$i $i pump 1"; echo "FAIL N$i $i pump 1"; }
done | talk $GATEWAY > /dev/null

printf 'RANK pump DE\nCURVE pump DE NEW 19\n' | talk $ENGINEER
```

**The right answer** accuses neither, since they're alike and the gateway did as it was told. Once
every `NEW` unit has sent `HOURS … 19`, the server does give a ratio of 1.00, evidence `none` and a
survival of 0.999100.

**What it did.** It said, with no warning, that `NEW` fails 2,000 times as fast, and that none of it
outlives 19 hours:

```text
DE NEW 10000 9 9 0.01 1999.73 <0.000001 strong
19 1 9 0.000000 - -
```

It doesn't take a contrived fleet. I drew two batches of 50,000 that both last 13,500 hours on
average, about as `OLD` does in README.md's example. The new one's units had run between 0 and 20
hours, as in their first weeks, which is when an early warning is wanted. With `HOURS` every ten
hours, it was accused in **38 trials of 40**, 17 of them `strong`. With README.md's other choice,
holding each `FAIL` until the next routine report, it was accused in 1 of 40. Ten-hourly `HOURS`
accused it in 3 of 10 at ages of 0 to 50 hours, and a batch of 20,000 in none of 10 at 0 to 500.

The counts are those that SPEC.md asks for, given what was reported.

### For the owner to decide

- **A recall can't reach zero once a machine has a new serial.** Send `UNIT K1 DE belt=A`, exclude
  `K1`, and send `UNIT K1b DE belt=A`, as README.md advises. `FITTED belt DE A` lists both. After
  `REPLACE K1b 50 belt 1 B` it still lists `K1`, until a gateway reports a swap under that serial
  too. A gateway can't tell which row is stale. This is NOTES.md's open question.
- **One wrong `REPLACE` takes a machine off a recall.** After `UNIT K2 DE belt=C`, another gateway
  sent `REPLACE K2 0 belt 1 B`, as a mistyped serial would. `FITTED belt DE C` then had no rows, like
  a finished recall, and the real belt's `FAIL` got `ERR conflict`. Excluding `K2` doesn't put it
  back on the list.
- **A data file that's cut short after a kill still opens.** With `state.1` cut at half of its
  records, the server started with 3 of 30 acknowledged units, and logged only that it had removed
  52 bytes. After a clean stop, the same cut is refused with exit code 4.
- **Swapping the data folder under a running server can strand a report.** I moved the folder and
  put a copy in its place. The next report got `OK`, but went to the moved folder, so it was missing
  after a restart. From ten seconds later, reports got `ERR down`. Replacing just `state.1`, or
  deleting the folder, got `ERR down` at once.

### What held up

- 150 drawn fleets against a separate model, with reports shuffled and repeated, ties, odd names,
  exclusions, approvals and restarts: 6,064 answers to `FITTED`, `CURVE`, `RANK` and `SCREEN`, with
  and without `upto`.
- Lines of 8,191 to 8,193 bytes, CR LF, a last line cut short, bad numbers and bytes, names that look
  like commands, strangers, and a gateway that sends an engineer's commands.
- Twelve gateways reporting and asking `FITTED` at once, through twelve kills and shutdowns. No
  acknowledged `REPLACE` was lost, or missing from the next list.
- A second server on the same data, data reached through a link, and a flipped bit in `state.1`.
- The largest unit, and a million units. `RANK` took 5 s for a million batches, and `SCREEN` 18 s for
  100,000 with 20,000 approved. Reports waited at most 0.2 s meanwhile.
- With a 700 MB limit, 60 gateways asked for a million rows each and didn't read them. Some of their
  queries were stopped, but reports and an engineer's `RANK` were still answered.
- `FITTED` on 100,000 units took 55 ms, whether none or a tenth of them were excluded.

I didn't try the idle and sign-in timeouts, `ERR busy` or a full disk.

### What's called proved

In a scratch copy I made four slips at once, and `stet prove` still proved all 203 claims. None of
them is in the program, and README.md is corrected to call these jobs only tested.

- Each report after the first in a save is carried out, but answered `ERR conflict`.
- `OK` is sent in place of `ERR down`.
- `EXCLUDE` is carried out as `INCLUDE`.
- A market's `RANK` and `SCREEN` take `expected` from data on other markets and kinds of part.

## 2027-01-08, at 3b9bf56

The last review held the figures against a model. I held them against fleets whose true ratio I
knew, and against a Cox estimate and an exact tail worked out from the same parts at risk. That
found two bugs, both of which make a bad batch look nearly normal. The last review's bug is still
open.

Both inputs use README.md's `talk`, and this, which spreads a batch's failures evenly over its
hours:

```bash
fleet() {  # kind, market, batch, units, hours, failures
  for ((i = 1; i <= $4; i++)); do
    echo "UNIT $1$2$3$i $2 $1=$3"; echo "HOURS $1$2$3$i $5"
    ((i <= $6)) && echo "FAIL $1$2$3$i $(($5 * i / $6)) $1 1"
  done | talk $GATEWAY > /dev/null
}
```

### Bug 1: one healthy machine with many hours hides a bad young batch

**Input.** By 200 hours, 3% of `NEW` has failed, and 1% of `OLD`. Then just one of `NEW`'s 10,000
machines, say on an endurance rig, truthfully reports 3,000 hours.

```bash
fleet pump DE NEW 10000 200 300; fleet pump DE OLD 1000 3000 150
echo 'RANK pump DE' | talk $ENGINEER
echo 'HOURS pumpDENEW10000 3000' | talk $GATEWAY
echo 'RANK pump DE' | talk $ENGINEER
```

**The right answer** hardly moves, since one pump that lasted says little against 300 that didn't.
README.md says that `ratio` is "about how many times as fast as the others it fails", and `p` "the
chance of that many or more, if it were no worse". After that report, those are 2.90 and 0.000046,
which is still `strong`.

**What it did.** The warning vanished. These are `NEW`'s rows before and after:

```text
DE NEW 10000 300 300 281.54 3.03 0.000034 strong
DE NEW 10000 300 300 281.70 1.19 0.040615 none
```

README.md sends an engineer who doubts a `none` to `COMPARE` or `SCREEN`, but both give the same
1.19 and 0.040615. `upto=200` gives the first row again, if one knows to choose that age.

- In README.md's own example, `HOURS B100 3000` takes `NEW` from 12.94 and `moderate` to 2.37 and
  `weak`. The right answer is 5.57 and `moderate`.
- I drew 40 fleets with 10,000 new pumps aged 0 to 200 hours that fail three times as fast as 1,000
  old ones. All 40 were caught, with a median ratio of 2.80. With one new machine at 3,000 hours,
  **10 were missed**, and the ratio was 1.16 to 1.36. The exact tail caught all 40.
- With no such machine, but one in a hundred used ten times as much, as in a laundrette, all 40
  were caught. But the ratio was 1.28 to 1.60, where Cox's median was 2.85.

### Bug 2: a batch that fails twice as fast in every market gets 1.15 and `none` overall

**Input.** In both markets, 6% of `NEW` fails and 3% of `OLD`, over the same hours. `NEW` went
mostly to one market, and `OLD` to the other.

```bash
fleet belt DE NEW 9500 1000 570; fleet belt DE OLD 500 1000 15
fleet belt FR NEW 500 1000 30;   fleet belt FR OLD 9500 1000 285
echo 'RANK belt' | talk $ENGINEER
```

**The right answer** for the `*` row is a ratio of 2.03, as in each market. Two markets that agree
are stronger evidence than either alone: `p` is 0.000004, which is `strong`.

**What it did.** The sum is weaker than either of its parts. `SCREEN belt` gives the same figures
once `OLD` is approved, and `upto` doesn't help.

```text
FR NEW 500 30 30 15.54 2.03 0.000510 moderate
DE NEW 9500 570 570 555.29 2.03 0.001847 weak
* NEW 10000 600 600 570.82 1.15 0.023047 none
```

In 40 drawn fleets of those sizes, with a true ratio of 2, the `*` row caught the batch in **none**,
and the exact tail in 33. A single market's row caught it in 31. With the batch split 80 to 20
between the markets, the `*` row caught all 40, but with a median ratio of 1.6. Split evenly, that
was 2.0.

### For the owner to decide

- **A machine that was never switched on counts as not dead on arrival.** NOTES.md says that it's at
  risk at age zero. Of two batches, 2,000 machines each had been switched on, and 20 of each failed
  at 0 hours. `NEW` had 18,000 more in a warehouse, with just their `UNIT` reported. `RANK` accused
  `OLD`, with a ratio of 10.00 and `strong`. With 200 of `NEW`'s 2,000 dead, ten times as many, it
  gave 1.00 and `none`. README.md doesn't tell gateways when to send `UNIT`.
- **Slow queries can shut out every other engineer,** as README.md warns. Behind twelve `SCREEN`s of
  200,000 batches, a `SHOW` got `ERR busy` after a minute.

### What held up

- The timeouts: 30 seconds to sign in, even a byte at a time, 30 to finish a line, and 10 minutes
  idle. A line that timed out wasn't stored. A stream that was always in mid-line stayed open, and
  so did a line that was begun just before the idle limit.
- A `FITTED` of 500,000 rows arrived whole at 30 KB a second, and after a pause of 45 seconds.
- During those twelve `SCREEN`s, reports, `EXCLUDE` and a gateway's `FITTED` took 20 ms. A shutdown
  during four of them answered each `ERR busy`, and took under 4 seconds.
- A limit on file size, standing in for a full disk: `ERR down`, queries still answered, reports
  accepted once it was lifted, and just the acknowledged units after a kill.
- Fifteen kills during or just after 300,000 `HOURS` each. No acknowledged reading was lost, and
  the data folder stayed under 20 MB.
- A bad line with 300,000 reports behind it: every earlier `OK` arrived, and then the `ERR`. A
  client that closed its sending side got all of its replies.
- Tokens files with a repeated token, two roles for a name, CR LF, a byte order mark, a hashed
  token, an accented name, no bytes, or a last line cut short.
- 300 wrong tokens, and 400 silent strangers with only 256 file descriptors, shut nobody out.

I didn't try a disk that's really full, backups, or guessing tokens from a public address.
