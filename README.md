# Which Batch Fails Early

This program gives an exporter of washing machines early warning of a bad batch of parts. It's a TCP
server. Regional gateways send it each machine's running hours and breakdowns, and quality engineers
ask it which production batches fail sooner. It builds Kaplan-Meier survival curves, which count a
part only for the hours that it was observed, and compares batches at the same age in the same
market. So a young batch can be caught while most of it is still running.

## Try it

Run these commands in bash, from the project's top. The first ones build the server and start it.
Each line of the tokens file has a name, a role (1 for a gateway, 2 for an engineer) and a token.
Reports are saved in `data/`, or in the folder that `--data` names.

```bash
stet build
GATEWAY=$(openssl rand -hex 16) ENGINEER=$(openssl rand -hex 16)
(umask 077; printf 'europe 1 %s\nann 2 %s\n' $GATEWAY $ENGINEER > tokens)
tmp/main --listen 127.0.0.1:7070 --tokens tokens &
```

Once it says that it's listening, report 200 machines. Twenty pumps from batch `OLD` have failed and
just twelve from `NEW`, but those twelve failed young.

```bash
talk() { { { echo "AUTH $1"; cat; echo QUIT; } >&3; cat <&3; } 3<>/dev/tcp/127.0.0.1/7070; }

for i in {1..100}; do
  echo "UNIT A$i DE pump=OLD"; echo "HOURS A$i 3000"
  echo "UNIT B$i DE pump=NEW"; echo "HOURS B$i $((150 + i))"
  ((i <= 20)) && echo "FAIL A$i $((i * 140)) pump 1"
  ((i <= 12)) && echo "FAIL B$i $((i * 15)) pump 1"
done | talk $GATEWAY > /dev/null

printf 'RANK pump DE\nCURVE pump DE NEW 100 200 300\n' | talk $ENGINEER
```
```text
OK
OK 2 market batch parts failed observed expected ratio p evidence
DE NEW 100 12 12 6.25 12.98 0.001103 moderate
DE OLD 100 20 1 6.75 0.08 0.999927 none
OK 3 hours at_risk failed survival low high
100 94 6 0.940000 0.871321 0.972588
200 51 12 0.877415 0.793874 0.928588
300 0 12 - - -
```

If `OLD` is known to be good, approve it, and hold every batch against it over their first 150
hours. `OLD` itself is untested, since no other batch is approved.

```bash
printf 'APPROVE pump OLD\nSCREEN pump DE upto=150\n' | talk $ENGINEER
```
```text
OK
OK
OK 2 market batch parts failed observed expected ratio p evidence baseline
DE NEW 100 10 10 5.36 10.52 0.004642 moderate 100
DE OLD 100 1 0 0.00 - - untested 0
```

To recall a batch, an engineer or a gateway can list the machines that still have it. Here `K2`'s
belt has failed but is still in, `K3`'s was swapped for another batch's, and `K10` got a second one
from `A`.

```bash
talk $GATEWAY <<END | tail -n 4
UNIT K1 DE belt=A
UNIT K2 DE belt=A
UNIT K3 DE belt=A
UNIT K10 DE belt=A
FAIL K2 200 belt 1
REPLACE K3 100 belt 1 B
REPLACE K10 600 belt 1 A
FITTED belt DE A
END
```
```text
OK 3 serial number
K1 1
K10 2
K2 1
```

Stop the server with `kill %1`.

## The protocol

A request is one line of words, of at most 8,192 bytes. The first is `AUTH token`, and `QUIT` ends
the connection. Replies come in order, and are `OK` or `ERR code explanation`
([the codes](src/rejection.stet)). A client may send many requests at once, as long as it also reads
the replies. Nothing is encrypted, so gateways should connect through a VPN or a TLS tunnel.

Names are 1 to 64 of `A-Z a-z 0-9 - _ . /`, and hours are whole numbers up to 200,000.

### Gateways

| Report | Meaning |
|-|-|
| `UNIT serial market kind=batch …` | A unit, and the 1 to 32 parts that it was built with |
| `HOURS serial meter` | It has run for this long |
| `FAIL serial meter kind number` | That part failed |
| `REPLACE serial meter kind number batch` | That part was taken out, and one from `batch` went in |

`meter` is always the *unit's* total running hours when the thing happened. A unit's original pump
is `pump 1`, its replacement is `pump 2`, and so on up to 100. A replacement isn't itself a failure,
so a repair is a `FAIL` and a `REPLACE`, in either order.

A unit isn't observed, even at age zero, until its first *reading*: an accepted `HOURS`, `FAIL` or
`REPLACE`, which may be at 0. Until then, `CURVE`, `RANK`, `SCREEN`, `COMPARE` and `MARKETS` answer
as if it had never been reported, but every other command knows it, so a recall finds it. Don't send
`HOURS` for a machine that has never been switched on.

`OK` means that the report is on disk. Any report can safely be sent again, so after `ERR down` or a
lost connection, resend each one that didn't get `OK`. Reports may come in any order, once their
unit and the part that they name are known. One that gets `ERR no_unit` or `ERR no_part` isn't kept,
so send it again after the `UNIT` or `REPLACE` that it needs.

The figures are only fair if every gateway does two things. Reports carry no dates, so the server
can't tell if one doesn't.

- **Hold each `FAIL` and `REPLACE` until that unit's next routine report is due,** on a schedule
  that failures don't affect. Otherwise hours lag behind failures, and a good young batch is
  accused. Sending `HOURS` more often won't do instead, since no interval is short enough. With
  `HOURS` every ten hours and failures sent at once, one of two identical batches got a ratio of
  about 2,000, and `strong`.
- **Forward a unit's whole history,** since it counts as observed from zero hours. When one batch's
  failures before 2,000 hours went unreported, an equally good batch was ranked `strong`.

The only query that a gateway may ask is [`FITTED`](#recalling-a-batch).

### Engineers

An answer is `OK`, the number of rows and the names of the columns, and then a line for each row.
`-` stands for a value that can't be known.

| Query | Answer |
|-|-|
| `MARKETS` | Each kind of part in each market, and how many batches it has |
| `RANK kind market` | Each batch against the rest of that market, strongest evidence first |
| `RANK kind` | The same for every market. A row for the market `*` adds up one batch's rows |
| `SCREEN kind [market]` | The rows of `RANK`, but with each batch against just [the approved ones](#screening-against-approved-batches) |
| `COMPARE kind market batch batch` | Two batches against just each other |
| `CURVE kind market batch [hours …]` | The curve at those ages, or else at zero, each failure and its end |
| `SHOW serial` | Each part that a unit has had, its own hours, and how it was last seen |
| `FITTED kind market batch` | The units that [have such a part in them now](#recalling-a-batch), and its number |
| `EXCLUDED` | The units that are set aside, in order of serial, with each one's market and who excluded it |
| `APPROVED` | The approved batches, in order of kind and then batch, with who approved each |

| Column of a curve | Meaning |
|-|-|
| `at_risk` | The parts that were observed for at least this many `hours` |
| `failed` | The failures up to and including this age |
| `survival` | The estimated share of parts that outlive this age |
| `low`, `high` | Its 95% confidence interval (Greenwood, log-log), if survival is neither 0 nor 1 |

| Column of a ranking | Meaning |
|-|-|
| `parts`, `failed` | All of the batch's parts in that market, and its failures |
| `observed` | Its failures at ages when another batch also had parts at risk |
| `expected` | Its fair share of the failures at those ages, as in the log-rank test |
| `ratio` | How many times as fast as the others it fails (Cox's estimate), or `inf` if only it has failed |
| `p` | The chance of that many or more, if it were no worse than the others |
| `evidence` | `strong`, `moderate` or `weak` if `p` times the number of rows tested is under 0.001, 0.01 or 0.05, and otherwise `none`. It's `untested` if there are no failures at ages that it shares with another batch |
| `baseline` | In `SCREEN` only, the number of parts that it was held against |

`ratio` and `p` take each failure, on either side, at an age when the batch had `a` parts at risk in
that market and the others had `b`, both above zero. A `*` row takes those of all its markets.

- `p` is the chance that `observed` or more of them are the batch's, if each has its own chance
  `a / (a + b)`. The usual chi-squared figure would overstate the evidence from a few failures.
- `ratio` is the `r` for which their `r·a / (r·a + b)` add up to `observed`.

For speed, failures with nearly the same chance are taken together. What's promised is that `ratio`
is within 2% of its exact value, and `p` within 10%. Today they're closer than that, though you
shouldn't rely on it: the tests hold `ratio` to 0.1%, and a `p` of 0.000001 or more to 0.2%.

`evidence` allows for testing many batches at once, but not for asking every day, so take `weak` as
a reason to watch. And `none` doesn't clear a batch: it may be too small to tell, or be hidden by a
worse one, which `SCREEN` or `COMPARE` will show. But `COMPARE` allows for just its own two rows, so
it overstates the evidence if you picked the pair for being a ranking's best and worst.

### Screening against approved batches

| Command | Meaning |
|-|-|
| `APPROVE kind batch` | It's known to be good, in every market, including parts that are reported later |
| `UNAPPROVE kind batch` | It no longer is |

`OK` means that the change is on disk, and after `ERR down` it may or may not be. Repeating either
command changes nothing, so `APPROVED` names the engineer whose `APPROVE` took effect. Both get
`ERR no_data` if no unit, excluded or not, has had such a part.

`SCREEN` holds each batch against its *baseline*: the parts of that kind, in that market, from the
approved batches other than itself, all taken as one batch. The figures are those that `COMPARE`
would give against that batch. So a bad batch that isn't approved can't hide another, and an
approved one that goes bad can show too. A batch with no baseline is `untested`. Approvals change no
answer but those of `SCREEN` and `APPROVED`.

### Looking at early life

A batch that fails young can rank well if its later life is good. So `RANK`, `COMPARE` and `SCREEN`
may end with `upto=hours`. A part that was observed for longer than that, by its own hours, then
counts as having run just that long without failing. That goes for every column, `failed` too. A
failure at exactly that age counts.

**Choose the approved batches and the age before you look at the figures.** Choosing either
afterwards overstates the evidence, since `evidence` can't allow for the choices that you tried.

### Recalling a batch

`FITTED kind market batch` lists the units in that market whose latest part of that kind is from
that batch. Both engineers and gateways may ask it. `number` is the part's number, as a `REPLACE`
would name it. The rows are in order of serial, character by character, so `K10` comes before `K2`.

A part is fitted until a `REPLACE` takes it out, even if it has failed, or its unit has gone quiet
or is excluded. A replacement is listed under its own batch. The answer takes in every report that
has been acknowledged, and those accepted earlier on the same connection.

The list only knows what has been reported. A machine stays on it while a gateway is
[holding its `REPLACE`](#gateways). A wrong `REPLACE` takes a machine off it, and excluding the unit
doesn't put it back. It's missing until a gateway reports it
[under a new serial](#when-a-units-reports-are-wrong).

If every such part has been replaced, the answer has no rows. If no unit in that market has ever had
one, it's `ERR no_data`, so a mistyped batch can't pass for a finished recall.

### When a unit's reports are wrong

Nobody may rewrite a report, but an engineer can take its whole unit out of the figures.

| Command | Meaning |
|-|-|
| `EXCLUDE serial` | `CURVE`, `RANK`, `SCREEN`, `COMPARE` and `MARKETS` answer as if the unit had never been reported |
| `INCLUDE serial` | It counts again, with all that has been reported about it, even meanwhile |

`OK` means that the change is on disk, and after `ERR down` it may or may not be. Repeating either
command changes nothing, so `EXCLUDED` names the engineer whose `EXCLUDE` took effect. An unknown
serial gets `ERR no_unit`.

`SHOW` and `FITTED` still show an excluded unit, and its reports are accepted, refused and saved as
usual. None of them brings it back. To have the machine count again, a gateway can report its true
history under a new serial. Then leave the old one excluded, or the machine counts twice. `FITTED`
goes by each serial's own reports, so it may list both.

**Exclude a unit only because its reports are wrong.** Excluding units just because they failed
makes a batch look better than it is.

## Limits

- **The figures rely on the gateways,** which have to [hold failures and forward whole
  histories](#gateways).
- **Units that an older version saved all count,** as they did before a unit needed a reading. One
  with just its `UNIT` is at risk at age zero, since that data can't tell it from one that reported
  0 hours. To keep such stock out of the figures, `EXCLUDE` it until it's switched on.
- **Silence is never a failure,** even if a breakdown caused it. So a batch whose failures also cut
  the unit off looks better than it is.
- **A data file that's cut short after a kill or a power failure still opens,** without the
  acknowledged reports and decisions that were cut off. The server can't tell that from a save that
  was interrupted, since only a clean stop records the file's length. Its log may say that it
  removed a few bytes, or nothing, however much is missing. So stop the server with SIGTERM before
  you copy, move or restore the data folder, and take all of its files. A cut is then refused, with
  exit code 4. If a file may have been cut, have the gateways send all their reports again, which
  counts none twice, and check `EXCLUDED` and `APPROVED`.
- **Don't swap the data folder under a running server.** A report may then get `OK` and land in the
  folder that was moved away, so that it's missing after a restart.
- **Copy the data folder before you upgrade.** This version opens what older ones saved, but an
  older one may not start on data that this one has written.
- **Every gateway is trusted with every unit.** Tokens are read only when the server starts, so to
  withdraw one, take it out of the file and restart.
- **A gateway that times its replies might tell which units are excluded.** The replies themselves
  are the same, but they needn't take exactly as long.
- **The fleet must fit in memory,** with room left for queries. A million units of three parts take
  about 160 MB. Listing a million with the longest serials by `FITTED` took about a second, and
  400 MB more.
- **`RANK` and `SCREEN` slow down with very many batches.** These times are for a million parts that
  had all failed, with half of the batches approved, up to 10,000. A million rows took about 1 GB.

  | Batches | `RANK` | `SCREEN` |
  |-|-|-|
  | 1,000 | 2 s | 3 s |
  | 1,000, each in 100 markets | 3 s | 4 s |
  | 1,000, each in 1,000 markets | 8 s | 8 s |
  | 10,000 | 2 s | 4 s |
  | 100,000 | 6 s | 15 s |
  | 1,000,000 | 19 s | 15 s |

- **Engineers share four turns** to run queries, and one engineer can take them all. Gateways share
  another four in the same way.

## What's proved, and what's tested

The proofs cover what one report or command does, the choice of its reply, and the counts and lists
in a query's answer. They take the store's word for what its tables and indexes do.
`stet prove --list-claims` lists them in full. These things are **proved, for every input**:

- **Lives.** A part counts as failed only if a report named it as failed. Its hours stop at its
  failure, its removal or its unit's highest reading, and a replacement's start at zero.
- **Reports.** A report is accepted just if it contradicts nothing, it's within the limits and,
  except for a `UNIT`, its unit and part are known. It changes no other unit and undoes no earlier
  report. One that's rejected or sent again changes nothing, and the same accepted `HOURS`, `FAIL`
  and `REPLACE` reports give the same unit in any order.
- **Counts.** A curve's or a ranking's counts take in just the parts of that kind, market and batch,
  once each, in the units that have had a reading and aren't excluded. Each batch is counted against
  the parts that its query calls for, and `upto` cuts lives short as described. So `at_risk`,
  `parts`, `failed`, `observed` and `baseline` are exact, and a `*` row adds up its markets' counts.
- **Lists.** `FITTED`, `EXCLUDED` and `APPROVED` have just the rows that they should, once each.
  `FITTED` is the same whichever units are excluded, and no query changes what's stored.
- **Decisions.** `EXCLUDE`, `INCLUDE`, `APPROVE` and `UNAPPROVE` are accepted just if their unit or
  batch is known, and change only its exclusion or approval. No report changes either.
- **Connections.** A connection does only what the role that it signed in with allows. A change gets
  `OK` only once the store says that it's saved.

Two things are **checked as the server runs**. Each search of the index for markets or batches is
checked to skip none and repeat none. The proofs that a ranking has one row for each batch, and that
a known batch can be approved, rest on that. Each save is also checked, as well as proved, to drop
or rewrite no unit, reading, failure or replacement.

These things are **only tested**, against a textbook trial, slow models, drawn fleets and simulated
failures:

- The tests cover parsing a request, matching a token to its role, carrying out each request in its
  turn, and printing and sending each one's own reply. All of the proved rules rely on those jobs.
- They cover every floating-point figure (survival, its interval, `expected`, `ratio` and `p`) and
  `evidence`, including which parts those come from, and the bounds on `ratio` and `p`.
- They cover the rows of `SHOW` and `MARKETS`, the ages that `CURVE` chooses, and the order of rows
  other than `FITTED`'s. They also show that `RANK` and `SCREEN` answer whenever there are parts,
  and repeat no `*` row.
- They show that acknowledged changes survive crashes, power failures and a full disk, and are in
  the next answer, even when several clients send them at once. Older versions' data still opens.
- They show that `RANK` and `SCREEN` answer within ten seconds on a million units in 1,000 batches,
  that `FITTED` lists 100,000 units in that time, and that neither role takes the other's turns.
