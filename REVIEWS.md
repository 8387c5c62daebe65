# Reviews

## 2027-01-08, at 1cf67b5 (with scaling)

**No bug was found.**

### What was tried
- A separate simulator in Python, which follows README.md and NOTES.md and settles every tie by itself. It agreed with every row and total of the report on 39,966 random files. They mixed all four policies, parallel steps, faults, queues and scaling, with times of a few ms, so that ties were common. It wasn't committed.
- 15,000 damaged copies of the examples, many with numbers of 0, 1 or near 2^63, under `--max-calls 3000`. Each gave a report or an error, with no panic or hang.
- By hand: wrong and extreme `scale` lines, keywords as names, scaling at the instant of an expiry, CR LF, a byte-order mark, bad UTF-8, empty input, the same file twice, a report as input, a link, a pipe, a full disk, and the figures that the examples promise.
- 18 large files, such as a million requests, a chain of 100,000 scaled services, 400,000 scalings over an expiring queue, and 100,000 scenarios on one line. None took over 3 s or 1.2 GB.

### For the owner to decide
README.md or NOTES.md describes each of these, so none counts as a bug. But each could mislead or hurt a user. The worst is first.

1. **An open breaker doesn't stop the retries inside it.** SPEC.md says that it lets nothing through but its trials. Here `b` opens at 5ms, and `db` is still called at 1s, 2s and 3s. Nothing in those rows says that `b` was open.

       breaker b { failures 1 cooldown 1h trials 1 }
       service db { work 1ms }
       scenario s {
         request db | retry 3 backoff 1s | breaker b
         request db at 5ms | breaker b
         down db
       }

2. **A storm has no limit unless `--max-calls` is given.** A chain of six calls, each with `retry 9`, to a service that's down made 1,111,111 calls in 650 MB. Each further level makes ten times the calls, so a file of ten lines would use up most machines' memory. That size wasn't run.

3. **An outage misses the calls that are working or queued all through it.** All three requests here end `ok`, even the one that's sent while `db` is down. So a short outage of a busy service can leave no trace in the report.

       service db workers 1 { work 100ms }
       scenario s {
         request db times 2 every 0ms
         request db at 10ms
         down db from 1ms until 50ms
       }

4. **A client goes on sending copies after it has its answer.** This one has it at 15ms, and sends more at 50ms, 100ms and 150ms. A real client would usually stop, so the report may overstate the waste.

       service db { work 10ms }
       scenario s {
         request db | backup 3 after 50ms | backup 1 after 5ms
         slow db by 1s until 1ms
         slow db by 1s from 50ms
       }

5. **A call can be rejected for a place in the queue that's freed in the same instant.** At 10ms the only waiting call expires, and `app`'s call is rejected, so its request fails.

       service db workers 1 queue 1 { work 100ms }
       service app { work 10ms  call db }
       scenario s { request db  request db | timeout 10ms  request app }

6. **Scaling down waits for busy workers,** which is the open question in NOTES.md. With 4 workers busy until 100ms, `scale db to 1 at 10ms` leaves all four working until then. WORKERS says `1 to 4`, and nothing shows when the lower number was reached.

## 2027-01-08, at 8b0adaf (the same code, a second look)

**No bug was found.**

### What was tried
This review left alone the simulation's figures, which the first one compared with a simulator of its own. The scripts weren't committed.

- 14,989 random files of three scenarios each, with all four policies and many ties. Apart from deadlines or line numbers, no report changed when idle timeouts and backups were added, or the services were declared backward and last. Each scenario gave the same report alone as among the others. `--summary` and `--depth` matched the full report, with the right counts of hidden calls.
- Rules 14 and 15 of NOTES.md, against builds from before workers (bac395a) and before scaling (d457b8e). The random files that those can read gave the same reports, byte for byte.
- 4,000 files with 63 to 300 breakers and up to 200 services, against a plain search for nested breakers. The 2,621 that nest one were refused, each with the right lines and breaker, and the rest were accepted.
- Every example, cut short at every byte. No half-written block was accepted.
- By hand: the messages for circles and misplaced clauses, durations such as `1m30s` and `1,000ms`, control characters, other line endings, 21 odd uses of the options, a file name that isn't UTF-8, and streams that are closed, slow or non-blocking.
- Large runs with the tree drawn, such as a million backups, instant retries, rejections or changes of a breaker, and a day of traffic. None took over 4 s or 1.4 GB.

### For the owner to decide
None of these counts as a bug, since it's documented, could fairly be wanted, or needs input that a user is unlikely to have. The six above still stand. The worst here is first.

1. **A call that's sent after its deadline can open the breaker of a healthy service.** NOTES.md says that a breaker counts every outcome but `ok`. Here `db` is never slow or down, but `old` calls it too late. That opens `b`, and the second request is blocked.

       breaker b { failures 1 cooldown 1h trials 1 }
       service db { work 1ms }
       service old ignores deadlines { work 20ms  call db | breaker b }
       scenario s { request old | timeout 10ms  request db at 1s | breaker b }

2. **"All was quiet" can come before a request has ended.** It's the time when the last service stopped, which neither README.md nor NOTES.md says. This report has "All was quiet at 100ms", though the client goes on retrying, and being blocked, until 3,010ms. Blocked retries aren't in the table of policies either, so `--summary` doesn't say what made them.

       breaker b { failures 1 cooldown 1h trials 1 }
       service db { work 100ms }
       scenario s { request db | timeout 10ms | breaker b | retry 3 backoff 1s }

3. **A lone CR doesn't end a comment,** though it's accepted between words. So a file with only CR for line endings loses all that follows its first comment. If a whole scenario comes before that, there's no warning. This runs only `a`, and exits with 0:

       printf 'service db {}\rscenario a { request db }\r# an outage\rscenario b { request db  down db }\r' | tmp/main

4. **`--max-calls` doesn't bound memory.** README.md gives 1.2 GB for a million calls, and names only policies as adding to that.
   - Steps add to it too. A million calls to a service with 30 `work` steps took 5.5 GB, against 0.9 GB with one step.
   - A call that's the trial of many breakers at once takes memory by the square of their number. With 8,000 around one call, two requests took 1.5 GB, against 11 MB if the breakers never opened.
   - Named policies are written out as they're read. 23 lines such as `policy p2 = p1 | p1` took 526 MB under `--max-calls 1`, though no call used them.
