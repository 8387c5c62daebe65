# Nested Retries and Deadlines

One slow service can turn a single checkout into hundreds of calls. Describe who calls whom, wrap the calls in timeouts, retries, backup requests and circuit breakers, and script some delays and outages. `retries` plays that out on a virtual clock. It prints the call tree, which policy caused each extra attempt, and what kept running after its caller gave up.

    stet build -o tmp/retries
    tmp/retries examples/checkout.calls

That file says:

```
service checkout {
  work 5ms
  call stock | timeout 100ms | retry 2
}

service stock { work 20ms }

scenario slow_stock {
  request checkout | timeout 250ms | retry 1
  slow stock by 500ms until 300ms
}
```

and its report is:

```
== slow_stock ==

CALL          SENT  ENDED  DEADLINE  OUTCOME    NOTES
request 1      0ms  375ms            ok
├─ checkout    0ms  250ms     250ms  timed out
│  ├─ stock    5ms  105ms     105ms  timed out  ran 400ms after checkout gave up
│  ├─ stock  105ms  205ms     205ms  timed out  retry 1/2 (line 3); ran 400ms after checkout gave up
│  └─ stock  205ms  250ms     250ms  timed out  retry 2/2 (line 3); ran 455ms after checkout gave up
└─ checkout  250ms  375ms     500ms  ok         retry 1/1 (line 9)
   ├─ stock  255ms  355ms     355ms  timed out  ran 400ms after checkout gave up
   └─ stock  355ms  375ms     455ms  ok         retry 1/2 (line 3)

CALL                    POLICY   LINE  EXTRA ATTEMPTS  LED TO     WORK
checkout -> stock       retry 2     3               3       0  1,020ms
the client -> checkout  retry 1     9               1       1    505ms

SERVICE   CALLS  KEPT RUNNING     WORK   WASTED  TOO LATE
checkout      2             0     10ms      5ms       0ms
stock         5             4  2,020ms  2,000ms   1,655ms

1 request (1 ok) became 7 calls, 5 of them extra.
Of 2,030ms of work, 2,005ms was wasted.
4 calls kept running after a caller gave up, for 1,655ms of that work. All was quiet at 755ms.
```

There are four more to try:

    tmp/retries examples/marketplace.calls -s slow_database -d 2   # one checkout, 306 calls
    tmp/retries examples/breaker.calls --summary                   # two policies, in either order
    tmp/retries examples/legacy.calls                              # a deadline that's ignored
    tmp/retries examples/overload.calls --summary                  # a lasting overload, and three cures

## The command

`retries [options] [FILE]` runs each scenario in FILE, or in standard input, from a fresh start.

| Option | |
|-|-|
| `-s`, `--scenario NAME` | Run only this scenario. |
| `--summary` | Leave out the call tree. |
| `-d`, `--depth N` | Draw only N levels of the tree. The totals still cover all of it. |
| `--max-calls N` | Stop with an error if a scenario makes more than N calls, counting blocked ones. The default is 2,000,000, and N may be higher or lower. |

If a scenario passes that limit, the reports before it are still printed, and later scenarios aren't run.

`--max-calls` counts only calls, so it doesn't bound memory. A million calls of one step each take about 3 seconds and 1.2 GB. Steps add to that, and so do policies: with 30 `work` steps each, a million calls take 5.5 GB.

It exits with 0 after a report, even if the requests in it failed. 1 means a mistake in the file or a scenario that's too large, 2 a wrong option or a file that can't be read, and 3 that output was lost. A closed pipe, as with `| head`, ends it quietly with 141.

## The language

```
breaker fuse { failures 3  cooldown 2s  trials 1 }
policy careful = timeout 100ms | breaker fuse | retry 2 backoff 10ms doubling

service cart {                 # Its steps run in order, until one fails.
  work 5ms
  call stock | careful
  parallel {                   # This needs them all, and fails as soon as one does.
    call prices | backup 1 after 30ms
    call stock
  }
}

service stock workers 4 queue 20 { work 20ms }
service prices ignores deadlines { work 40ms }

scenario bad_day {
  request cart at 50ms times 10 every 100ms | timeout 1s
  slow stock by 2s from 200ms until 600ms
  down prices from 900ms
  scale stock to 8 at 400ms
}
```

A comment runs from `#` to the end of its line. LF, CR LF and a lone CR each end one line, and nothing else does.

A duration is a whole number of `ms`, `s`, `m` or `h`. You can leave out `at`, `times … every …`, `from` and `until`. Declare a breaker or a named policy above its first use. Services can come in any order, but can't call each other in a circle.

Each policy wraps everything to its left. So `timeout 1s | retry 2` allows a second for each attempt, and `retry 2 | timeout 1s` a second for all three.

A named policy may stand for at most 100 policies, counting all that the named ones in it stand for, and any that do nothing. More is a mistake in the file, even if no call uses it. A call can have any number of policies.

| Policy | What it does |
|-|-|
| `timeout D` | Stops waiting after D. Every call below inherits that deadline, or an earlier one. |
| `retry N [backoff D [doubling]]` | Tries up to N more times after any failure. It gives up at once if the next try couldn't start in time. |
| `backup N after D` | While it's still waiting, sends another copy every D, up to N of them. The first success wins. It fails as soon as all that it has sent have failed. |
| `breaker NAME` | Opens after `failures` in a row, and blocks every call for its `cooldown`. Then it lets in `trials` calls. It closes if they all succeed, and one failure starts a new cooldown. All the calls that name a breaker share it. |

A breaker decides once about all that it wraps. So in `retry 3 | breaker b`, a call that was let in keeps retrying after `b` opens, and one trial call may be four attempts. In `breaker b | retry 3`, every attempt has to get past `b`.

A breaker can't wrap itself, since it would block its own trial. A file is refused if a call that names a breaker can lead to another call that names the same one, directly or through other services, or if one call names it twice. Declare a second breaker instead. A request counts as a call, and a named policy as all that it stands for. It makes no difference which scenario is run. Calls of which neither leads to the other can share a breaker, and different breakers can nest.

Nothing is ever canceled. A service looks at its deadline when a call arrives and between steps, and stops waiting for others when it passes, but `work` or a scripted delay that has begun runs to its end. A service that `ignores deadlines` passes its deadline on, and obeys only its own timeouts.

A service handles any number of calls at once, unless it declares `workers`. Each of these clauses is optional, they come in this order, and the last two need `workers`:

    service db ignores deadlines workers 4 queue 20 newest first { work 10ms }

| Clause | What it does |
|-|-|
| `workers N` | Handles at most N calls at once, and the rest wait. A call holds its worker until the service answers, even while it waits for other services. It meets the faults that are in force when it gets the worker. |
| `queue N` | Lets at most N calls wait, which may be 0. A call that finds the queue full is `rejected` at once. |
| `newest first` | Gives a free worker to the call that joined the queue last, and not first. |

A call that arrives while the service is down, and finds no free worker, is answered `down` at once. It neither waits nor is rejected, and has no work, even if the service is slow too.

If the service heeds deadlines, a waiting call expires at its deadline, and is answered `timed out`. [examples/overload.calls](examples/overload.calls) shows retries keeping a queue full long after a fault is over, and how a short queue, `newest first` or a few seconds with more workers cures that.

`scale db to 8 at 15s`, in a scenario, tells a service that declares `workers` to change to that many, up or down. The number is at least 1, and the time is 0ms if you leave out `at`. A scenario can have any number of these lines, in any order, but can't scale one service twice at one time. The queue's limit and order stay as declared, and the next scenario starts afresh.

Scaling comes before all else in its instant, and isn't a call or work. New workers go at once to waiting calls, just as freed ones would. Scaling down interrupts no call: a busy worker stays until its call is answered, and no other call begins until fewer than the new number are busy.

The calls of a parallel step go in the order in which they're written, and a policy that does nothing changes nothing but deadlines. [NOTES.md](NOTES.md#the-order-within-an-instant) gives the whole order of what happens at one instant.

## The report

- A row of the tree is one attempt, as its caller saw it. It ended `ok`, `down` (a scripted outage), `failed` (a call further down did), `timed out`, `blocked` (by a breaker) or `rejected` (by a full queue). It's `ignored` if the caller had already taken a backup's answer, or seen a parallel call fail. If it waited for a worker, it has a note such as `queued 40ms`.
- An extra call is blamed on the nearest retry or backup above it. EXTRA ATTEMPTS are those that the policy sent itself. LED TO counts the first attempts that they made further down, and WORK is the work of both.
- LINE is where the policy is written, which for a named policy is in its declaration. If rows for different calls would have the same CALL, POLICY and LINE, each adds its call's own line, as in `checkout -> stock (line 5)`. Calls or policies that share a line may still look alike.
- A service's WORK is its `work` steps and scripted delays, and not its waits for others or for a worker. It's WASTED unless its answer went into a request that succeeded. TOO LATE is the part that was done after any caller above it had given up, and KEPT RUNNING counts the calls that were still going then, even in a queue, or began later.
- If any call kept running, the report ends with "All was quiet". That's the last time at which a service answered or an attempt ended, even one that was blocked or ignored.
- Each service that was called and declares `workers` has a row in a second table. WORKERS is the lowest and the highest number that the scenario asks for, as in `4 to 8`, even after its last call. That includes the declared number, unless it's replaced at 0ms. PEAK QUEUE is the most calls left waiting at the end of any instant. LONGEST WAIT includes the calls that expired. CLEARED AT is when the last wait of more than 0ms ended.

## What's proved, and what's tested

The simulation keeps a record of each run, and the report is made from that record. Reading the file and writing the report are only tested, apart from the totals and the search for nested breakers below.

**Proved of the record of every run that finishes:**
- An inherited deadline is never later than its parent's.
- Every call has exactly one outcome, which never changes. Its caller is told only that outcome, at most once, and only while it's still waiting. One part of this is checked on every run, and not proved: that no call is left in a queue at the end.
- No caller waits for an attempt past its own timeout, or past a deadline that it heeds, or sends one at that time or later.
- A service that heeds deadlines begins no step at its deadline or later, and keeps no call in its queue past it.
- The clock never runs backward, and skips nothing that's scheduled.

It's only tested that a run finishes, that it has the calls and the policies that the file asks for, and that each outcome and time is the right one. So it's only tested that no caller gives up early, and in what order things happen within an instant.

**Proved of each part by itself.** It's only tested that the simulation gives these parts the right numbers, tells them what happens at the right time, and obeys them.
- **Breakers.** A breaker opens on its declared failures in a row, and admits nothing during its cooldown. Then it admits no more than its declared trials, until one fails or all have passed. It blocks nothing else, ignores the results of calls from before its last change, and reports each change rightly. It admits all that it wraps as one call, so the retries and backups inside it are sent even while it's open.
- **Retries and backups.** One is allowed exactly when it's within its count and can start in time. It's due after exactly its delay or its backoff, doubled if that's declared. If that time is too large to count, it's an error.
- **Workers.** A call only gets a worker if fewer are busy than the number that the service was last given. It waits only if every worker is busy, and is rejected only if the queue is full too. If every worker is busy and the service is down, it's answered `down`, and neither waits nor is rejected. No more calls wait than the queue allows.
- **Queues.** A freed worker goes to the oldest waiting call that isn't expiring, or the newest if that's declared. It goes to no call only if there's none, or if it's one worker too many after a scaling down.
- **Scaling.** It takes no worker from a call, and leaves the queue's limit and order alone. New workers go to waiting calls in the same order as freed ones, until either runs out, provided that no call joined the queue twice. Scaling to the number that was last given changes nothing.

**Proved of the totals:** each call and its work is counted once, overall and across the services, and each extra call once across the policies. "All was quiet" is the last time at which one of those calls ended or was blocked, or its service answered. Finding the calls in the record, and working out each one's times, work, blame and row, is only tested. So are what was wasted, too late or kept running, and the table of queues.

**Proved of the search for nested breakers:** if a file is refused for a breaker inside itself, then one call names it twice, or a call that names it leads to another that does. The search checks each step between the two as it goes, and would panic if it found none. It's only tested that it misses no such breaker, and that the message has the right lines.

**Also checked on every run:** nothing is scheduled in the past, and no call gets a worker after it has left a queue, or begins once it has expired.

**How the rest is tested:**
- Random files, with and without breakers, workers and scaling, are compared with a separate plain model. That covers each attempt's place in the tree, its times, deadline, outcome, blame, work and time in a queue, and whether it was ignored or a trial. It also covers each change of a breaker, each queue's figures, and the totals.
- The model takes some things from the run. One is which of two concurrent calls went first at the same instant. Another is the order when a call is handed a worker at the instant of a timeout or a backup above it. It also takes the breakers' verdicts and each call's turn for a worker, but then checks those against a plain breaker or queue of its own.
- The order within an instant is tested apart from the model. Each of its rules has an example, and parallel calls in random files have to keep their written order. Adding or removing idle policies has to leave a report the same, but for deadlines.
- The calls that are working and waiting are counted against each service's limits. Workers that are never all busy have to change nothing but the table of queues.
- In random files, no call that reaches a service while it's down may succeed, and no row of the printed tree may end after "All was quiet". A run has to finish just if its calls are within the limit.
- Random files have to give the same plan, or the same mistake, with each line ending and with a mixture.
- Taking out a `scale` line has to change nothing before its time. Adding one for the number that a service was last given has to change nothing at all, and one at 0ms has to do the same as declaring its number.
- Plain searches check which files are refused for their breakers or the size of a named policy, which rows add their call's line, and which faults a call meets.
- The parser, the options and the printed report are tested on examples. Speed is tested on files that repeat each part of the language 200,000 times, and on queues of 200,000 calls. The default limit is tested at 2,000,000 calls and at one more.
