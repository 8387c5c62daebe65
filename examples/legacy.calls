# Two search services do the same job, but the old one never looks at its deadline.

policy stubborn = timeout 100ms | retry 5

service search { call index | stubborn }
service old_search ignores deadlines { call index | stubborn }
service index ignores deadlines { work 30ms }

scenario heeded {
  request search | timeout 150ms
  slow index by 1s
}

scenario ignored {
  request old_search | timeout 150ms
  slow index by 1s
}
