#!/bin/sh
# Tests the output and exit codes of the built program, $PROGRAM. It runs in an empty folder.
set -eu

# Runs a command, saves what it prints in the files out and err, and checks its exit code.
expect_exit() {
  expected_code=$1
  shift
  code=0
  "$@" > out 2> err || code=$?
  if [ "$code" != "$expected_code" ]; then
    echo "$*: expected exit code $expected_code, but got $code: $(cat err)"
    exit 1
  fi
}

expect_text() {
  grep -qF -- "$2" "$1" || { echo "expected '$2' in $1, but got: $(cat "$1")"; exit 1; }
}

echo 'service db { work 10ms } scenario calm { request db }' > in
expect_exit 0 "$PROGRAM" in
expect_text out '└─ db'

expect_exit 2 "$PROGRAM" missing
expect_text err 'no such file or folder'

expect_exit 0 "$PROGRAM" --help
expect_text out usage
expect_text out '2000000 by default'

expect_exit 3 sh -c '"$PROGRAM" in > /dev/full'
expect_text err 'the output is incomplete'

# Five layers of ten attempts each. The whole tree is drawn, and it's the same both times.
cat > storm <<'END'
service a { call b | retry 9 }
service b { call c | retry 9 }
service c { call d | retry 9 }
service d { call db | timeout 5ms | backup 9 after 1ms }
service db { work 1s }
scenario storm { request a | retry 9 }
END
expect_exit 0 "$PROGRAM" storm
expect_text out 'became 111,110 calls, 111,105 of them extra'
test "$(grep -c '─ db ' out)" = 100000
"$PROGRAM" < storm | cmp - out

expect_exit 1 "$PROGRAM" storm --max-calls 1000
expect_text err 'more calls than the limit of 1,000'

# Without that option, the limit is 2,000,000 calls, blocked ones included. The option can raise it.
cat > blocked <<'END'
breaker b { failures 1 cooldown 1h trials 1 }
service db {}
scenario at_limit { request db | breaker b | retry 1999999  down db }
scenario one_more { request db | breaker b | retry 2000000  down db }
END
expect_exit 1 "$PROGRAM" blocked --summary
expect_text out 'became 1 call, 0 of them extra. Breakers blocked 1,999,999 more.'
expect_text err 'scenario `one_more` makes more calls than the limit of 2,000,000'

expect_exit 0 "$PROGRAM" blocked --summary --scenario one_more --max-calls 2000001
expect_text out 'became 1 call, 0 of them extra. Breakers blocked 2,000,000 more.'

# This storm would be 111,111,111 calls, which no memory could hold.
awk 'BEGIN {
  for (i = 1; i < 9; i++) print "service s" i " { call s" i + 1 " | retry 9 }"
  print "service s9 { work 1ms }"
  print "scenario calm { request s1 }  scenario storm { request s1  down s9 }"
}' > endless
expect_exit 1 "$PROGRAM" endless --summary
expect_text err 'scenario `storm` makes more calls than the limit of 2,000,000; --max-calls raises it'
"$PROGRAM" endless --summary --scenario calm | cmp - out
expect_text out '1 request (1 ok) became 9 calls, 0 of them extra.'

# A very long chain of services doesn't overflow the stack.
awk 'BEGIN {
  for (i = 1; i < 100000; i++) print "service s" i " { call s" i + 1 " | timeout 1s }"
  print "service s100000 { work 2s } scenario chain { request s1 }"
}' > chain
expect_exit 0 "$PROGRAM" chain --depth 1
expect_text out '(99,999 more)'

# A day's measured delays, a line for each second. Every other second is too slow for the timeout.
awk 'BEGIN {
  print "service web { call db | timeout 100ms | retry 2 } service db { work 5ms }"
  print "scenario day { request web times 172800 every 500ms"
  for (i = 0; i < 86400; i++) print "slow db by " (i % 2 ? 200 : 10) "ms from " i "s until " i + 1 "s"
  print "}"
}' > day
expect_exit 0 sh -c 'ulimit -t 20 && "$PROGRAM" day --summary'
expect_text out '(86,400 ok, 86,400 failed) became 518,400 calls, 172,800 of them extra'
