# Nested Retries and Deadlines

One slow service can turn a single checkout into hundreds of calls. `retries` is a command that shows engineers how that would happen in their own system, without calling any real service.

You write a file that says who calls whom, wraps the calls in timeouts, retries, backup requests and circuit breakers, and scripts some delays and outages. `retries` plays that out on a virtual clock. It prints the call tree, which policy caused each extra attempt, and what kept running after its caller gave up.

To build it and run the first example, type this in the project's folder:

    stet build -o tmp/retries
    tmp/retries examples/checkout.calls

That file says:

```
service checkout {
  work 5ms
  call stock | timeout 100ms | retry 2
}

service stock { work 20ms }

scenario slow_stock {
  request checkout | timeout 250ms | retry 1
  slow stock by 500ms until 300ms
}
```

and its report is:

```
== slow_stock ==

CALL          SENT  ENDED  DEADLINE  OUTCOME    NOTES
request 1      0ms  375ms            ok
├─ checkout    0ms  250ms     250ms  timed out
│  ├─ stock    5ms  105ms     105ms  timed out  ran 400ms after checkout gave up
│  ├─ stock  105ms  205ms     205ms  timed out  retry 1/2 (line 3); ran 400ms after checkout gave up
│  └─ stock  205ms  250ms     250ms  timed out  retry 2/2 (line 3); ran 455ms after checkout gave up
└─ checkout  250ms  375ms     500ms  ok         retry 1/1 (line 9)
   ├─ stock  255ms  355ms     355ms  timed out  ran 400ms after checkout gave up
   └─ stock  355ms  375ms     455ms  ok         retry 1/2 (line 3)

CALL                    POLICY   LINE  EXTRA ATTEMPTS  LED TO     WORK
checkout -> stock       retry 2     3               3       0  1,020ms
the client -> checkout  retry 1     9               1       1    505ms

SERVICE   CALLS  KEPT RUNNING     WORK   WASTED  TOO LATE
checkout      2             0     10ms      5ms       0ms
stock         5             4  2,020ms  2,000ms   1,655ms

1 request (1 ok) became 7 calls, 5 of them extra.
Of 2,030ms of work, 2,005ms was wasted.
4 calls kept running after a caller gave up, for 1,655ms of that work. All was quiet at 755ms.
```

`stock` is slow until 300ms, so both `checkout` and its client time out and try again. The one request succeeds in the end, but it takes seven calls, and nearly all of their work is wasted.

There are four more examples to try:

    tmp/retries examples/marketplace.calls -s slow_database -d 2   # one checkout, 306 calls
    tmp/retries examples/breaker.calls --summary                   # two policies, in either order
    tmp/retries examples/legacy.calls                              # a deadline that's ignored
    tmp/retries examples/overload.calls --summary                  # a lasting overload, and three cures

## The command

`retries [options] [FILE]` runs each scenario in FILE, or in standard input, from a fresh start.

| Option | |
|-|-|
| `-s`, `--scenario NAME` | Run only this scenario. |
| `--summary` | Leave out the call tree. |
| `-d`, `--depth N` | Draw only N levels of the tree. The totals still cover all of it. |
| `--max-calls N` | Stop with an error if a scenario makes more than N calls, counting blocked ones. The default is 2,000,000, and N may be higher or lower. |

If a scenario passes that limit, the reports before it are still printed, and later scenarios aren't run.

`--max-calls` counts only calls, so it doesn't bound memory. A million calls of one step each take about 3 seconds and 1.2 GB. Steps add to that, and so do policies: with 30 `work` steps each, a million calls take 5.5 GB. A call that's the trial of thousands of breakers at once can take over a gigabyte by itself.

It exits with 0 after a report, even if the requests in it failed. 1 means a mistake in the file or a scenario that's too large, 2 a wrong option or a file that can't be read, and 3 that output was lost. A closed pipe, as with `| head`, ends it quietly with 141.

## The language

```
breaker fuse { failures 3  cooldown 2s  trials 1 }
policy careful = timeout 100ms | breaker fuse | retry 2 backoff 10ms doubling

service cart {                 # Its steps run in order, until one fails.
  work 5ms
  call stock | careful
  parallel {                   # This needs them all, and fails as soon as one does.
    call prices | backup 1 after 30ms
    call stock
  }
}

service stock workers 4 queue 20 { work 20ms }
service prices ignores deadlines { work 40ms }

scenario bad_day {
  request cart at 50ms times 10 every 100ms | timeout 1s
  slow stock by 2s from 200ms until 600ms
  down prices from 900ms
  scale stock to 8 at 400ms
}
```

A comment runs from `#` to the end of its line. LF, CR LF and a lone CR each end one line, and nothing else does.

A duration is a whole number of `ms`, `s`, `m` or `h`. You can leave out `at`, `times … every …`, `from` and `until`. Declare a breaker or a named policy above its first use. Services can come in any order, but can't call each other in a circle.

Each policy wraps everything to its left. So `timeout 1s | retry 2` allows a second for each attempt, and `retry 2 | timeout 1s` a second for all three.

A named policy may stand for at most 100 policies, counting all that the named ones in it stand for, and any that do nothing. More is a mistake in the file, even if no call uses it. A call can have any number of policies.

| Policy | What it does |
|-|-|
| `timeout D` | Stops waiting after D. Every call below inherits that deadline, or an earlier one. |
| `retry N [backoff D [doubling]]` | Tries up to N more times after any failure. It gives up at once if the next try couldn't start in time. |
| `backup N after D` | While it's still waiting, sends another copy every D, up to N of them. The first success wins. It fails as soon as all that it has sent have failed. |
| `breaker NAME` | Opens after `failures` in a row, and blocks every call for its `cooldown`. Then it lets in `trials` calls. It closes if they all succeed, and one failure starts a new cooldown. All the calls that name a breaker share it. |

A breaker decides once about all that it wraps. So in `retry 3 | breaker b`, a call that was let in keeps retrying after `b` opens, and one trial call may be four attempts. In `breaker b | retry 3`, every attempt has to get past `b`.

A breaker can't wrap itself, since it would block its own trial. A file is refused if a call that names a breaker can lead to another call that names the same one, directly or through other services, or if one call names it twice. Declare a second breaker instead. A request counts as a call, and a named policy as all that it stands for. It makes no difference which scenario is run. Calls of which neither leads to the other can share a breaker, and different breakers can nest.

Nothing is ever canceled. A service looks at its deadline when a call arrives and between steps, and stops waiting for others when it passes, but `work` or a scripted delay that has begun runs to its end. A service that `ignores deadlines` passes its deadline on, and obeys only its own timeouts.

A service handles any number of calls at once, unless it declares `workers`. Each of these clauses is optional, they come in this order, and the last two need `workers`:

    service db ignores deadlines workers 4 queue 20 newest first { work 10ms }

| Clause | What it does |
|-|-|
| `workers N` | Handles at most N calls at once, and the rest wait. A call holds its worker until the service answers, even while it waits for other services. It meets the faults that are in force when it gets the worker. |
| `queue N` | Lets at most N calls wait, which may be 0. A call that finds the queue full is `rejected` at once. |
| `newest first` | Gives a free worker to the call that joined the queue last, and not first. |

A call that arrives while the service is down, and finds no free worker, is answered `down` at once. It neither waits nor is rejected, and has no work, even if the service is slow too.

If the service heeds deadlines, a waiting call expires at its deadline, and is answered `timed out`. [examples/overload.calls](examples/overload.calls) shows retries keeping a queue full long after a fault is over, and how a short queue, `newest first` or a few seconds with more workers cures that.

`scale db to 8 at 15s`, in a scenario, tells a service that declares `workers` to change to that many, up or down. The number is at least 1, and the time is 0ms if you leave out `at`. A scenario can have any number of these lines, in any order, but can't scale one service twice at one time. The queue's limit and order stay as declared, and the next scenario starts afresh.

Scaling comes before all else in its instant, and isn't a call or work. New workers go at once to waiting calls, just as freed ones would. Scaling down interrupts no call: a busy worker stays until its call is answered, and no other call begins until fewer than the new number are busy.

The calls of a parallel step go in the order in which they're written, and a policy that does nothing changes nothing but deadlines. [NOTES.md](NOTES.md#the-order-within-an-instant) gives the whole order of what happens at one instant.

## The report

- A row of the tree is one attempt, as its caller saw it. It ended `ok`, `down` (a scripted outage), `failed` (a call further down did), `timed out`, `blocked` (by a breaker) or `rejected` (by a full queue). It's `ignored` if the caller had already taken a backup's answer, or seen a parallel call fail. If it waited for a worker, it has a note such as `queued 40ms`.
- An extra call is blamed on the nearest retry or backup above it. EXTRA ATTEMPTS are those that the policy sent itself. LED TO counts the first attempts that they made further down, and WORK is the work of both.
- LINE is where the policy is written, which for a named policy is in its declaration. If rows for different calls would have the same CALL, POLICY and LINE, each adds its call's own line, as in `checkout -> stock (line 5)`. Calls or policies that share a line may still look alike.
- A service's WORK is its `work` steps and scripted delays, and not its waits for others or for a worker. It's WASTED unless its answer went into a request that succeeded. TOO LATE is the part that was done after any caller above it had given up, and KEPT RUNNING counts the calls that were still going then, even in a queue, or began later.
- If any call kept running, the report ends with "All was quiet". That's the last time at which a service answered or an attempt ended, even one that was blocked or ignored.
- Each service that was called and declares `workers` has a row in a second table. WORKERS is the lowest and the highest number that the scenario asks for, as in `4 to 8`, even after its last call. That includes the declared number, unless it's replaced at 0ms. PEAK QUEUE is the most calls left waiting at the end of any instant. LONGEST WAIT includes the calls that expired. CLEARED AT is when the last wait of more than 0ms ended.

## What's proved, and what's tested

A rule that's *proved* holds whatever is simulated. One that's *tested* has held for the files that were tried, which include many random ones. Reading your file and printing its report are only tested.

The program has three main rules:

1. **An inherited deadline is never later than its parent's.** This is proved of every run.
2. **Each call gives its caller exactly one outcome, even when a backup request also answers.** This is proved of every run that finishes, but for one part: that no call is left in a queue is checked at the end of each run. That the outcome is the right one is only tested.
3. **An open breaker lets nothing through except its declared trial calls.** This is proved of a breaker by itself. That a run asks the breaker about each call, and obeys it, is only tested. Retries and backups inside a breaker count as part of the call that it let in, so they're still sent while it's open.

These are also proved of every run that finishes:

- No caller waits past its timeout, or past a deadline that it heeds, or sends a call that late.
- A service that heeds deadlines begins no step at its deadline or later, and keeps no call in its queue past it.
- The clock never runs backward, and skips nothing that's scheduled.

These are proved of each part by itself, and it's only tested that a run uses the part correctly:

- A breaker opens and closes after its declared failures and trials, and blocks no call without cause.
- A retry or a backup is allowed just when it's within its count and can start in time, and is due after exactly its backoff or delay.
- A call gets a worker only if one is free, and a queue never holds more than its limit. A freed worker goes to the oldest call that can take it, or to the newest if that's declared, unless a scaling down has made it one too many. Scaling takes no worker from a call.
- The totals count each call and its work once, and "All was quiet" is no earlier than the end of any call. Working out each call's times, work and blame is only tested.
- A breaker that's said to be inside itself really is. That none is missed is only tested.

Everything else is only tested. That includes that a run finishes, that no caller gives up early, what counts as wasted or too late, and the order of things within an instant.

Random files are compared, call by call, with a second and much simpler simulator. That one can't decide which of two things at one instant comes first, so the order has tests of its own. Speed is tested on files that repeat each part of the language 200,000 times, and the limit on calls at 2,000,000 and at one more.

## Working on it

`stet prove` checks the proofs, and `stet test --scripts` runs all the tests. [NOTES.md](NOTES.md) has the rules that a change must keep.

| Where | What's tested there |
|-|-|
| `src/rules/` | Each file tests one subject on whole runs, such as deadlines, breakers, faults, queues, scaling or the order within an instant. |
| `src/NAME.tests` | These test the module of that name. `main.tests` has the options and exit codes, and `parser.tests`, `tokens.tests`, `checks.tests` and `nesting.tests` have the files that are refused. `audit.tests`, `totals.tests` and `backlog.tests` compare runs with the simpler simulator. |
| `src/examples.tests` | This runs the files in `examples/`, and the example on this page. |
| `src/testing/` | This has no tests, but what they share: helpers that run a file, the random files, and the simpler simulator, which is `model.tests`. |
| `test/` | These scripts try the built program on very large files. |
