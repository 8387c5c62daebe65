== slow_stock ==

CALL          SENT  ENDED  DEADLINE  OUTCOME    NOTES
request 1      0ms  375ms            ok
├─ checkout    0ms  250ms     250ms  timed out
│  ├─ stock    5ms  105ms     105ms  timed out  ran 400ms after checkout gave up
│  ├─ stock  105ms  205ms     205ms  timed out  retry 1/2 (line 3); ran 400ms after checkout gave up
│  └─ stock  205ms  250ms     250ms  timed out  retry 2/2 (line 3); ran 455ms after checkout gave up
└─ checkout  250ms  375ms     500ms  ok         retry 1/1 (line 9)
   ├─ stock  255ms  355ms     355ms  timed out  ran 400ms after checkout gave up
   └─ stock  355ms  375ms     455ms  ok         retry 1/2 (line 3)

CALL                    POLICY   LINE  EXTRA ATTEMPTS  LED TO     WORK
checkout -> stock       retry 2     3               3       0  1,020ms
the client -> checkout  retry 1     9               1       1    505ms

SERVICE   CALLS  KEPT RUNNING     WORK   WASTED  TOO LATE
checkout      2             0     10ms      5ms       0ms
stock         5             4  2,020ms  2,000ms   1,655ms

1 request (1 ok) became 7 calls, 5 of them extra.
Of 2,030ms of work, 2,005ms was wasted.
4 calls kept running after a caller gave up, for 1,655ms of that work. All was quiet at 755ms.
