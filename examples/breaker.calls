# The same outage twice, with the same two policies in a different order.

breaker bank_fuse { failures 3  cooldown 250ms  trials 1 }

service bank { work 40ms }

# Every attempt has to get past the breaker.
scenario breaker_inside_retry {
  request bank times 8 every 100ms | breaker bank_fuse | retry 2 backoff 10ms
  down bank until 450ms
}

# The breaker sees one outcome for each three attempts, so it opens later.
scenario breaker_outside_retry {
  request bank times 8 every 100ms | retry 2 backoff 10ms | breaker bank_fuse
  down bank until 450ms
}
