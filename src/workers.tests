const no_deadline = Budget {}

// Calls 0 and 1 have the workers, and calls 2, 3 and 4 are waiting. Call 2 expires at 10ms.
fn full_pool(is_newest_first: Bool) -> Pool {
  var pool = Pool(Capacity { workers: 2, queue: 3, is_newest_first })
  for call in 0..5 {
    budget = if call == 2 { Budget { deadline: 10, cutoff: 10 } } else { no_deadline }
    expect pool.admit(call, budget, is_down: false) == (if call < 2 { :begins } else { :waits })
  }

  pool
}

test "a worker goes to the oldest call, or to the newest, and is then free" {
  var oldest = full_pool(is_newest_first: false), newest = full_pool(is_newest_first: true)
  for call in [2, 3, 4] { expect oldest.release(9) == call }
  for call in [4, 3, 2] { expect newest.release(9) == call }
  expect oldest.release(9) is none
  expect oldest.admit(5, no_deadline, is_down: false) == :begins
  expect oldest.admit(6, no_deadline, is_down: false) == :waits
}

test "a full queue rejects the newcomer, in either order" {
  var pool = full_pool(is_newest_first: each(false, true))
  expect pool.admit(5, no_deadline, is_down: false) == :rejected
  expect pool.release(0) is not none
  expect pool.admit(6, no_deadline, is_down: false) == :waits
}

test "a call gets no worker as it expires, but takes up room until it leaves" {
  var pool = full_pool(is_newest_first: false)
  expect pool.release(10) == 3
  expect pool.admit(5, no_deadline, is_down: false) == :waits
  expect pool.admit(6, no_deadline, is_down: false) == :rejected
  pool.leave(2)
  expect pool.admit(7, no_deadline, is_down: false) == :waits
}

test "new workers go to the waiting calls in the queue's order, but not to one that's expiring" {
  var oldest = full_pool(is_newest_first: false), newest = full_pool(is_newest_first: true)
  expect oldest.scale(4, 9) == [2, 3]
  expect newest.scale(4, 9) == [4, 3]
  expect oldest.scale(Int.max_value(), 10) == [4]
  expect newest.scale(Int.max_value(), 10) == []
  expect newest.admit(5, no_deadline, is_down: false) == :begins
}

test "after a scaling down, a worker is only handed on once the surplus has gone" {
  var pool = full_pool(is_newest_first: false)
  expect pool.scale(1, 0) == []
  expect pool.admit(5, no_deadline, is_down: false) == :rejected
  expect pool.release(0) is none
  expect pool.release(0) == 2
  expect pool.admit(6, no_deadline, is_down: false) == :waits
}

test "busy workers that have yet to go count toward a scaling up" {
  var pool = full_pool(is_newest_first: false)
  expect pool.scale(1, 0) == []
  expect pool.scale(2, 1) == []
  expect pool.scale(1, 2) == []
  expect pool.scale(3, 3) == [2]
  expect pool.release(4) == 3
}
