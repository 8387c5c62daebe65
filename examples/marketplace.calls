# Every team has picked sensible policies for its own calls. Together they make a storm.

policy persistent = retry 3 backoff 10ms doubling

service checkout {
  work 5ms
  call cart | timeout 2s | persistent
  call payments | timeout 1s
}

service cart {
  parallel {
    call pricing | timeout 300ms
    call stock | timeout 1s | persistent
  }
}

service stock {
  work 2ms
  call stock_db | backup 1 after 30ms | timeout 50ms | persistent
}

service stock_db { work 10ms }
service pricing { work 20ms }
service payments { work 80ms }

scenario quiet_day {
  request checkout | timeout 10s
}

scenario hiccup {
  request checkout | timeout 10s
  slow stock_db by 2s until 20ms
}

scenario slow_database {
  request checkout | timeout 10s | retry 1   # The shopper tries once more.
  slow stock_db by 2s
}
