# The database can serve 400 calls a second, and gets 200. It's slow for five seconds, and retries
# fill its queue. From then on, each call has waited so long that it times out while it's being
# served, and is retried. So the outage lasts for as long as the requests keep coming.
#
# A short queue cures that, as do `newest first` and a spell of more workers. Try it with --summary.

policy eager = timeout 100ms | retry 3

service checkout { work 5ms  call db | eager }
service db workers 4 { work 10ms }

service short_checkout { work 5ms  call short_db | eager }
service short_db workers 4 queue 20 { work 10ms }

service newest_checkout { work 5ms  call newest_db | eager }
service newest_db workers 4 newest first { work 10ms }

scenario never_recovers {
  request checkout times 6000 every 5ms
  slow db by 200ms from 5s until 10s
}

scenario short_queue {
  request short_checkout times 6000 every 5ms
  slow short_db by 200ms from 5s until 10s
}

scenario newest_first {
  request newest_checkout times 6000 every 5ms
  slow newest_db by 200ms from 5s until 10s
}

# Twice the workers clear the queue, and it stays clear when they're given back. Six aren't enough.
scenario more_workers {
  request checkout times 6000 every 5ms
  slow db by 200ms from 5s until 10s
  scale db to 8 at 15s
  scale db to 4 at 20s
}
