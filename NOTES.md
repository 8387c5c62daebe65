# Notes

## Open questions
None.

## Rules that must always hold
1. An inherited deadline is never later than its parent's.
2. Each call gives its caller exactly one outcome, even when a backup request also answers.
3. An open breaker lets nothing through except its declared trial calls.
4. Nobody waits past their timeout, and a service that heeds its deadline starts nothing once it has passed.
5. Every extra call is blamed on exactly one policy, and no policy makes more attempts than it declares.
6. All work is counted, including what runs on after its caller gave up.
7. The virtual clock never runs backward, and the same file always gives the same report.
8. A call or a scenario doesn't get much slower because the file has many faults, breakers, `scale` lines or other scenarios, or because a queue is long, even if its calls expire.
9. Adding or removing an idle policy changes no call's place in the tree, times, outcome or blame, and no breaker's changes. Only deadlines may differ. An idle policy is a timeout far longer than the run, or a retry or a backup that never sends anything. It still counts toward the 100 that a named policy may stand for.
10. In a file that's accepted, no call ever meets a breaker that already wraps it.
11. A file that's refused for its breakers really has two such uses of one.
12. A service never handles more calls at once than its workers, or keeps more waiting than its queue allows, and no worker stays free while a call that could take it waits. A busy worker stays through a scaling down, but no call gets a worker unless fewer are busy than the number that the service was last given.
13. Every call that waits either gets a worker or expires, once, and its caller gets exactly one outcome.
14. Scaling changes nothing that happened before its time.
15. Scaling a service to the number that it was last given changes nothing.
16. A call that reaches a service while it's down never succeeds.
17. Nothing in a report's tree ends after "All was quiet".
18. A file gives the same answer whether its lines end in LF, CR LF or a lone CR.

## Other rules that a user would notice
- A breaker decides once about all that it wraps. So in `retry 3 | breaker b` a call that was let in keeps retrying after `b` opens, and one trial call may be four attempts. In `breaker b | retry 3`, every attempt has to get past `b`.
- Giving up cancels nothing. A service learns only its deadline, and looks at it between steps. Work that has begun runs to its end, and an attempt that lost to a backup carries on until it's done or its deadline passes. So do the caller's own policies around that attempt, or around a parallel call whose step has failed: in `backup 3 after 50ms | backup 1 after 5ms`, a client that had its answer at 15ms may send three more copies.
- The network takes no time, and a service without `workers` handles any number of calls at once without slowing down. Only the script makes it slow.
- A call keeps its worker through scripted delays, and after its caller has given up. Once the service has answered, the worker is free, even if calls that it made are still running.
- Scaling down takes away the free workers at once, and then the first busy ones to be freed. With 4 busy and a scaling to 1, the fourth to answer is the first to hand its worker on. A scaling to 5 before any of them has answered adds just one.
- Scaling a service that's never called gives it no row in the report. A wrong `scale` line is a mistake whichever scenario is run, and two at one time are refused even if their numbers agree.
- Only a worker or an expiry takes a call out of a queue. A copy that lost to a backup keeps its place, as does a late call to a service that ignores deadlines.
- A call that's answered `down` for want of a free worker counts as a call, but as neither expired nor rejected.
- A rejected call counts as a call, with no work. It's a failure like any other to retries, backups, breakers and callers, and the closing count of requests lists it last.
- A fault applies to the calls that begin from its `from` up to, but not at, its `until`. It doesn't touch a call that began earlier. A call begins when it arrives, or if it has to wait, when it gets its worker. So a call that was working or waiting all through an outage can still succeed.
- Scripted delays that overlap add up, and come before a service's first step. A service that's both slow and down fails after the delay, unless the call finds no free worker.
- A service that heeds deadlines answers `timed out`, with no work, to a call whose deadline has already passed, even in an outage. That call neither waits nor is rejected, and doesn't count as expired. The service also answers `timed out`, and not `failed`, if one of its calls fails exactly at the deadline.
- A breaker counts every outcome but `ok` as a failure, including a timeout that was set outside it. A retry treats `blocked` like any other failure.
- A timeout that makes a retry give up, because the backoff is longer still, isn't idle. Without it, the run would last until that retry.
- A trial call that never times out keeps its breaker open until it ends.
- The check for a breaker inside itself covers every service, even one that nothing calls, but not a named policy that no call uses. Its message gives one pair of calls, and points at the inner one.
- A call's line is that of its word `call` or `request`.
- A count is at least 1, except that `queue` can be 0. A timeout or a cooldown is at least 1ms. A file needs a scenario, and a scenario needs a request.
- A name begins with an ASCII letter, and goes on with those, digits, `_`, `-` and `.`. The words for workers, queues and scaling can be names too. Line breaks only end comments.
- A time too large to count is an error. If a time or a total would pass 2^63 - 1 ms, the scenario fails, even if it's the time of an idle policy, or of a retry or a backup that would have come too late to be sent. The reports before it are still printed, and later scenarios aren't run.

### The order within an instant
Scaling comes first, in the file's order. Each new worker is handed to a waiting call at once, as a freed one would be, but none of those calls begins until all of the instant's scaling is done.

Then things happen one at a time. After each, the next is of the first kind here that has any waiting:

1. A call that has been sent reaches its service. These go in the order that they were sent. A waiting call that's been handed a worker begins here too, as if it had been sent just then.
2. A `work` step or a scripted delay ends, even one of 0ms. These go in tree order.
3. A retry is sent at the same instant as its first try. These take turns: all that are waiting go in tree order, before any that they lead to.
4. A caller stops waiting at its deadline, a call expires in a queue, a service that has run out of time answers `timed out`, or a backup or any other retry is sent. These go in tree order, as one kind.
5. A new request arrives. These go in the file's order.

Each is followed through before the next. When a service answers, it first hands its worker to a waiting call, which leaves the queue at once. If it has workers to give back after a scaling down, that worker goes instead. An outcome goes up through policies, breakers and callers, as far as it settles anything. A service that's free to go on begins its next step. A call goes through all of its policies, from the outermost in, and is sent or blocked. A parallel step does that for each of its calls in turn, as they're written, even after one is blocked. Only what's in the list has to wait, but a service that's reached after its deadline answers at once.

In tree order, the earlier request comes first. Within a service the earlier step does, within a parallel step the call that's written first, and within a retry or a backup the earlier copy. Each brings along all that it led to, including the copies that policies inside it made. All that a call, a service or a policy led to comes before its own timeout, retry or backup.

So:
- An answer that comes exactly at the deadline counts, and one that comes exactly when a backup is due prevents that backup. The exception is an answer that needs a worker which is only freed later in that instant, as by a timeout in a later request.
- The calls of a parallel step are sent, reach a breaker, are listed and time out in the order that they're written. Where they go on in step, so do the calls that they make. The tree lists a caller's attempts as they were sent.
- A call that's handed a worker begins after the calls that were already sent, and before those that the answer leads to. None of them can take its worker.
- An answer is followed through before the call that got its worker takes its first step. So the caller's next call reaches a shared breaker before that step does.
- A worker that's freed at the instant of a scaling down already goes by the lower number, and a call that arrives at the instant of a scaling up by the higher one.
- A call can't get a worker at the instant that it expires. The worker goes to the next in the queue, or is free for a newcomer. But the call takes up room in the queue until its turn among the timeouts, so a newcomer that comes before that can be rejected.
- A call that arrives during an outage doesn't wait for a worker that's freed later in that instant.
- A call that was let in just before its breaker opened is still sent.
- If two copies of a call succeed at the same instant, the first to answer in this order wins. That needn't be the one that was sent first.
