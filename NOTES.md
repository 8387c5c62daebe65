# Notes

## Open questions
None.

## Rules that must always hold
1. An inherited deadline is never later than its parent's.
2. Each call gives its caller exactly one outcome, even when a backup request also answers. A call that waits in a queue either gets a worker or expires, once.
3. An open breaker lets nothing through except its declared trial calls.
4. Nobody waits past their timeout, and a service that heeds its deadline starts nothing once it has passed.
5. Every extra call is blamed on exactly one policy, and no policy makes more attempts than it declares.
6. All work is counted, including what runs on after its caller gave up, and nothing in a report's tree ends after "All was quiet".
7. The virtual clock never runs backward.
8. The same file always gives the same answer, whether its lines end in LF, CR LF or a lone CR.
9. Adding or removing an idle policy changes no call's place in the tree, times, outcome or blame, and no breaker's changes. Only deadlines may differ. An idle policy is a timeout far longer than the run, or a retry or a backup that never sends anything.
10. In a file that's accepted, no call ever meets a breaker that already wraps it. A file that's refused for its breakers really has two such uses of one.
11. No call gets a worker unless fewer are busy than the number that its service was last given. No more calls wait than the queue allows, and no worker stays free while a call that could take it waits.
12. Scaling changes nothing that happened before its time, and takes no worker from a call. Scaling a service to the number that it was last given changes nothing at all.
13. A call that reaches a service while it's down never succeeds.
14. A call or a scenario doesn't get much slower because the file has many faults, breakers, `scale` lines or other scenarios, or because a queue is long, even if its calls expire.

## Other rules that a user would notice
### The file
- A name begins with an ASCII letter, and goes on with those, digits, `_`, `-` and `.`. The words for workers, queues and scaling can be names too.
- A line break ends a comment, and is otherwise just a space. A byte-order mark at the start of the file is ignored.
- A count is at least 1, except that `queue` can be 0. A timeout or a cooldown is at least 1ms. A file needs a scenario, and a scenario needs a request.
- A wrong `scale` line is a mistake whichever scenario is run, and two at one time are refused even if their numbers agree.
- The checks for a circle of calls and for a breaker inside itself cover every service, even one that nothing calls. The second leaves out a named policy that no call uses. Its message gives one pair of calls, and points at the inner one.
- A call's line is that of its word `call` or `request`.

### Time and faults
- The network takes no time, and a service doesn't work more slowly for having many calls at once.
- A fault applies to the calls that begin from its `from` up to, but not at, its `until`. So a call that was working or waiting all through an outage can still succeed.
- Scripted delays that overlap add up, and come before a service's first step. A call that begins while its service is both slow and down fails after the delay.
- A service that heeds deadlines answers `timed out`, with no work, to a call whose deadline has already passed, even in an outage. That call neither waits nor is rejected, and doesn't count as expired. The service also answers `timed out`, and not `failed`, if one of its calls fails exactly at the deadline.
- If a time or a total would pass 2^63 - 1 ms, the scenario fails, as one with too many calls does. That holds even for the time of an idle policy, or of a retry or a backup that would have come too late to be sent.

### Policies and queues
- Every outcome but `ok` is a failure to a retry, a backup, a breaker and a caller, including `blocked` and `rejected`. A breaker also counts a timeout that was set outside it.
- A trial call that never times out keeps its breaker open until it ends.
- The policies around an attempt carry on after it has lost to a backup, or after its parallel step has failed. In `backup 3 after 50ms | backup 1 after 5ms`, a client that had its answer at 15ms may send three more copies.
- A timeout that makes a retry give up, because the backoff is longer still, isn't idle. Without it, the run would last until that retry.
- Only a worker or an expiry takes a call out of a queue, so a copy that lost to a backup keeps its place.
- A call that's rejected, or answered `down` for want of a free worker, counts as a call with no work. The second is neither expired nor rejected in the table of queues. The closing count of requests lists `rejected` last.

### The order within an instant
Things happen one at a time. After each, the next is of the first kind here that has any waiting:

1. **Scaling.** A service is scaled. These go in the file's order. Each new worker is handed to a waiting call at once, though that call has yet to begin.
2. **Setting out.** A call goes through all of its policies, from the outermost in, and is sent or blocked. A parallel step does that for each of its calls in turn, as they're written, even after one is blocked. A step, or a call's request for a worker, begins here too.
3. **Delivery.** A call that has been sent reaches its service. These go in the order that they were sent. A waiting call that's been handed a worker begins here too, as if it had been sent just then.
4. **End of work.** A `work` step or a scripted delay ends, even one of 0ms. These go in tree order.
5. **Instant retry.** A retry is sent at the same instant as its first try. These take turns: all that are waiting go in tree order, before any that they lead to.
6. **Timer.** A caller stops waiting at its deadline, a call expires in a queue, a service that has run out of time answers `timed out`, or a backup or any other retry is sent. These go in tree order, as one kind.
7. **New request.** A request arrives. These go in the file's order.

Each is followed through before the next. When a service answers, it first frees its worker, and a waiting call that gets it leaves the queue at once. An outcome goes up through policies, breakers and callers, as far as it settles anything. A service that's free to go on begins its next step. Only what's in the list has to wait, but a service that's reached after its deadline answers at once.

In tree order, the earlier request comes first. Within a service the earlier step does, within a parallel step the call that's written first, and within a retry or a backup the earlier copy. Each brings along all that it led to, including the copies that policies inside it made. All that a call, a service or a policy led to comes before its own timeout, retry or backup.

So:
- An answer that comes exactly at the deadline counts, and one that comes exactly when a backup is due prevents that backup. The exception is an answer that needs a worker which is only freed later in that instant, as by a timeout in a later request.
- The calls of a parallel step are sent, reach a breaker, are listed and time out in the order that they're written. Where they go on in step, so do the calls that they make. The tree lists a caller's attempts as they were sent.
- A call that's handed a worker begins after the calls that were already sent, and before those that the answer leads to. None of them can take its worker.
- An answer is followed through before the call that got its worker takes its first step. So the caller's next call reaches a shared breaker before that step does.
- A worker that's freed at the instant of a scaling down already goes by the lower number, and a call that arrives at the instant of a scaling up by the higher one.
- A call can't get a worker at the instant that it expires. The worker goes to the next in the queue, or is free for a newcomer. But the call takes up room in the queue until its turn among the timeouts, so a newcomer that comes before that can be rejected.
- A call that arrives during an outage doesn't wait for a worker that's freed later in that instant.
- A call that was let in just before its breaker opened is still sent.
- If two copies of a call succeed at the same instant, the first to answer in this order wins. That needn't be the one that was sent first.
