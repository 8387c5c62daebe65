// Long runs in which retries keep a queue full after a fault is over, and what cures that.
import ../testing/runs { report_on }

test "an overload outlasts its cause, unless the queue is short" {
  text = """
    # Each database can serve 400 calls a second, and gets 200. It's slow for five seconds.
    service checkout \{ work 5ms  call db | timeout 100ms | retry 3 }
    service db workers 4 \{ work 10ms }
    service checkout2 \{ work 5ms  call db2 | timeout 100ms | retry 3 }
    service db2 workers 4 queue 20 \{ work 10ms }
    scenario never_recovers \{
      request checkout times 6000 every 5ms | timeout 1s
      slow db by 200ms from 5s until 10s
    }
    scenario short_queue \{
      request checkout2 times 6000 every 5ms | timeout 1s
      slow db2 by 200ms from 5s until 10s
    }
    """
  expect report_on(text, has_tree: false) == """
    == never_recovers ==

    CALL            POLICY   LINE  EXTRA ATTEMPTS  LED TO      WORK
    checkout -> db  retry 3     2          15,003       0  41,180ms

    SERVICE    CALLS  KEPT RUNNING       WORK     WASTED  TOO LATE
    checkout   6,000             0   30,000ms   24,910ms       0ms
    db        21,003         8,219  111,370ms  101,190ms  59,715ms

    SERVICE  WORKERS  PEAK QUEUE  LONGEST WAIT  EXPIRED  REJECTED  CLEARED AT
    db             4          80         100ms   11,766         0    30,345ms

    6,000 requests (1,018 ok, 4,982 failed) became 27,003 calls, 15,003 of them extra.
    Of 141,370ms of work, 126,100ms was wasted.
    8,219 calls kept running after a caller gave up, for 59,715ms of that work. All was quiet at 30,355ms.

    == short_queue ==

    CALL              POLICY   LINE  EXTRA ATTEMPTS  LED TO      WORK
    checkout2 -> db2  retry 3     4           2,968       0  10,910ms

    SERVICE    CALLS  KEPT RUNNING      WORK    WASTED  TOO LATE
    checkout2  6,000             0  30,000ms   4,925ms       0ms
    db2        8,968           107  70,220ms  20,070ms  19,070ms

    SERVICE  WORKERS  PEAK QUEUE  LONGEST WAIT  EXPIRED  REJECTED  CLEARED AT
    db2            4          20         100ms      875     2,971    10,115ms

    6,000 requests (5,015 ok, 985 failed) became 14,968 calls, 2,968 of them extra.
    Of 100,220ms of work, 24,995ms was wasted.
    107 calls kept running after a caller gave up, for 19,070ms of that work. All was quiet at 30,010ms.
    """
}

test "two more workers don't end an overload, but twice as many do" {
  text = """
    service checkout \{ work 5ms  call db | timeout 100ms | retry 3 }
    service db workers 4 \{ work 10ms }

    scenario two_more \{
      request checkout times 6000 every 5ms
      slow db by 200ms from 5s until 10s
      scale db to 6 at 15s
    }

    scenario twice_as_many \{
      request checkout times 6000 every 5ms
      slow db by 200ms from 5s until 10s
      scale db to 8 at 15s
    }
    """
  expect report_on(text, has_tree: false) == """
    == two_more ==

    CALL            POLICY   LINE  EXTRA ATTEMPTS  LED TO      WORK
    checkout -> db  retry 3     1          14,984       0  71,390ms

    SERVICE    CALLS  KEPT RUNNING       WORK     WASTED  TOO LATE
    checkout   6,000             0   30,000ms   24,760ms       0ms
    db        20,984        11,210  141,580ms  131,100ms  74,670ms

    SERVICE  WORKERS  PEAK QUEUE  LONGEST WAIT  EXPIRED  REJECTED  CLEARED AT
    db        4 to 6          80         100ms    8,726         0    30,265ms

    6,000 requests (1,048 ok, 4,952 failed) became 26,984 calls, 14,984 of them extra.
    Of 171,580ms of work, 155,860ms was wasted.
    11,210 calls kept running after a caller gave up, for 74,670ms of that work. All was quiet at 30,275ms.

    == twice_as_many ==

    CALL            POLICY   LINE  EXTRA ATTEMPTS  LED TO      WORK
    checkout -> db  retry 3     1           5,942       0  11,170ms

    SERVICE    CALLS  KEPT RUNNING      WORK    WASTED  TOO LATE
    checkout   6,000             0  30,000ms   9,665ms       0ms
    db        11,942         2,169  81,360ms  40,690ms  29,465ms

    SERVICE  WORKERS  PEAK QUEUE  LONGEST WAIT  EXPIRED  REJECTED  CLEARED AT
    db        4 to 8          80         100ms    5,706         0    15,225ms

    6,000 requests (4,067 ok, 1,933 failed) became 17,942 calls, 5,942 of them extra.
    Of 111,360ms of work, 50,355ms was wasted.
    2,169 calls kept running after a caller gave up, for 29,465ms of that work. All was quiet at 30,010ms.
    """
}
