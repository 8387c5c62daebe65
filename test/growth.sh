#!/bin/sh
# A run's time should grow with its file and its calls, and not with their product. So each part of
# the language is tried 200,000 times over. That takes a second or so, but minutes if each copy, or
# each call, looks through all the others.
set -eu

has_failed=0

# Runs the file on standard input, and expects that text in its report. A line that begins with `*`
# is repeated, with I as its number and J as the next.
try() {
  what=$1 expected=$2
  shift 2
  awk '
    !sub(/^\*/, "") { print; next }
    {
      size = split($0, pieces, /[IJ]/)
      marks = $0
      gsub(/[^IJ]/, "", marks)
      for (i = 0; i < 200000; i++) {
        line = pieces[1]
        for (k = 1; k < size; k++) line = line (i + (substr(marks, k, 1) == "J")) pieces[k + 1]
        print line
      }
    }' > in

  code=0
  (ulimit -t 20 && exec "$PROGRAM" in "$@") > out || code=$?
  if [ "$code" != 0 ]; then
    echo "$what: exit code $code (137 is for over 20 seconds of CPU time)"
    has_failed=1
  elif ! grep -qF -- "$expected" out; then
    echo "$what: expected '$expected', but got: $(tail -n 3 out)"
    has_failed=1
  fi
}

try 'faults in a row' '(200,000 down)' <<'END'
service db {}
scenario s { request db times 200000 every 1s
* slow db by 1ms from Is until Js  down db from Is until Js
}
END

try 'faults that overlap' 'Of 20,000,100,000ms of work' <<'END'
service db {}
scenario s { request db times 200000 every 1s
* slow db by 1ms from Is
}
END

try 'services, each with a fault' 'Of 200,000ms of work' <<'END'
* service sI {}
scenario s {
* request sI at Ims  slow sI by 1ms
}
END

try 'steps and parallel calls' 'became 400,001 calls' <<'END'
service db { work 1ms }
service web {
* call db
parallel {
* call db
} }
scenario s { request web }
END

try 'long chains that time out at one instant' 'became 400,003 calls' --summary <<'END'
* service sI { call sJ }
service s200000 { work 2s }
service web { parallel { call s0  call s0 } }
scenario s { request web | timeout 1s }
END

try 'policies around one call' 'became 1 call,' <<'END'
* breaker bI { failures 1 cooldown 1s trials 1 }
* policy pI = timeout 1s | retry 1 | breaker bI
service db {}
scenario s { request db
* | pI
}
END

try 'breakers that are shared at many levels' 'became 1 call,' <<'END'
* breaker bI { failures 1 cooldown 1s trials 1 }
* service sI { call sJ | breaker bI }  service tI { call db | breaker bI }
service s200000 {}
service db {}
scenario s { request db }
END

try 'policies to blame' '200,000 of them extra' <<'END'
service db { work 2ms }
scenario s {
* request db at Is | backup 1 after 1ms
}
END

try 'calls that share a policy to blame' 'db (line 200003)' --summary <<'END'
policy p = backup 1 after 1ms
service db { work 2ms }
scenario s {
* request db at Is | p
}
END

for order in '' 'newest first'; do
  try "a long queue $order" '199,999ms        0         0' <<END
service db workers 1 $order { work 1ms }
scenario s { request db times 200000 every 0ms }
END

  # Half of the calls expire, at both ends of the queue, while the rest are still waiting.
  try "calls that expire in a long queue $order" '(100,001 ok, 100,000 timed out)' --summary <<END
service db workers 1 $order { work 1s }
scenario s { request db
request db at 1ms times 100000 every 0ms
request db at 2ms times 50000 every 0ms | timeout 500ms
request db times 50000 every 0ms | timeout 500ms
}
END

  try "workers that are freed as a long queue expires $order" '200,000         0' --summary <<END
service db workers 200000 $order { work 1s }
scenario s { request db times 400000 every 0ms | timeout 1s }
END

  try "a long queue that's served in one instant $order" '(1 ok, 200,000 down)' --summary <<END
service db workers 1 $order { work 1s }
scenario s { request db times 200001 every 0ms  down db from 1s }
END

  try "a long queue that's scaled away a worker at a time $order" '199,999ms' --summary <<END
service db workers 1 $order { work 1h }
scenario s { request db times 200000 every 0ms
* scale db to J at Ims
}
END
done

# All the new workers go out at 5ms, and then stay busy through every later line.
try 'busy workers that are scaled down and up' '1 to 200,000' --summary <<'END'
service db workers 1 { work 1h }
scenario s { request db times 200001 every 0ms
* scale db to 1 at I0ms  scale db to 200000 at I5ms
}
END

try 'services, each with a scaling' 's199999  1 to 200,000' --summary <<'END'
* service sI workers 1 {}
scenario s {
* request sI  scale sI to J at 1ms
}
END

try 'scenarios, each with its own workers' 's199999        1' --summary <<'END'
* service sI workers 1 {}
* scenario case_I { request sI }
END

try 'scenarios' '== case_199999 ==' --scenario case_199999 <<'END'
service db {}
* scenario case_I { request db }
END

try 'scenarios, each with its own breaker and service' 'b199999  0ms  opened' --summary <<'END'
* breaker bI { failures 1 cooldown Jms trials 1 }
* service sI {}
* scenario case_I { request sI | breaker bI  down sI }
END

exit $has_failed
