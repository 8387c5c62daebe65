# Notes

## Open questions
- **Does an open breaker stop the retries that it wraps?** We say no. A breaker decides once about all that it wraps, so in `retry 3 | breaker b` a call that was let in keeps retrying after `b` opens, and one trial call may be four attempts. In `breaker b | retry 3`, every attempt has to get past `b`. That difference is one of the things that the tool is for.
- **Does giving up cancel anything?** We say no. A service learns only its deadline, and looks at it between steps. Work that has begun runs to its end, and an attempt that lost to a backup carries on until it's done or its deadline passes.

## Rules that must always hold
1. An inherited deadline is never later than its parent's.
2. Each call gives its caller exactly one outcome, even when a backup request also answers.
3. An open breaker lets nothing through except its declared trial calls.
4. Nobody waits past their timeout, and a service that heeds its deadline starts nothing once it has passed.
5. Every extra call is blamed on exactly one policy, and no policy makes more attempts than it declares.
6. All work is counted, including what runs on after its caller gave up.
7. The virtual clock never runs backward, and the same file always gives the same report.
