// It drifts by up to 3 units in 10 ticks, and a run takes 5.
const heater = Task {
  limits: Limits { low: 100, high: 200 },
  drift: Drift { amount: 3, per: 10 },
  cost: 5,
}

test "the nearer limit sets the wait, which leaves time for the run itself" {
  expect heater.safe_wait(130) == 95
  expect heater.safe_wait(170) == 95
  expect heater.safe_wait(197) == 5
}

test "part of a tick is rounded down" { expect heater.safe_wait(150) == 161 }

test "no wait is safe at a limit or past it" {
  expect heater.safe_wait(each(i32(100), 200, 99, 201, i32.min_value(), i32.max_value())) < 0
}

test "the widest limits and the slowest drift don't overflow" {
  task = Task {
    limits: Limits { low: i32.min_value(), high: i32.max_value() },
    drift: Drift { amount: 1, per: 2_147_483_647 },
    cost: 1,
  }

  expect task.safe_wait(0) == 2_147_483_647 * 2_147_483_647 - 1
}

test "a task can be on time just when some reading's wait covers its cost" {
  low = each(i32.min_value(), -7, 0, i32.max_value() - 12)
  for width in 0..=12 {
    for cost in 1..=4 {
      limits = Limits { low, high: i32(low + width) }
      task = Task { limits, drift: Drift { amount: 2, per: 3 }, cost }
      waits = List.filled_by(width + 1, above => task.safe_wait(i32(low + above)))
      expect task.can_be_on_time() == waits.any(wait => wait >= cost)
    }
  }
}

test "a task that rests can be on time just when some reading's wait covers its rest too" {
  expect heater.can_be_on_time(156) and not heater.can_be_on_time(157)
}

test "the widest limits leave room for a cost of just under 2^30, at one unit a tick" {
  limits = Limits { low: i32.min_value(), high: i32.max_value() }
  task = Task { limits, drift: Drift { amount: 1, per: 1 }, cost: (1 << 30) - 1 }
  expect task.can_be_on_time()
  expect not Task { ..task, cost: 1 << 30 }.can_be_on_time()
}

test "drift bounds are compared as exact rates" {
  expect Drift { amount: 2, per: 3 }.is_faster_than(Drift { amount: 3, per: 5 })
  expect not Drift { amount: 2, per: 4 }.is_faster_than(Drift { amount: 1, per: 2 })

  most = i32.max_value()
  slower = Drift { amount: most, per: most - 1 }
  faster = Drift { amount: most - 1, per: most - 2 }
  expect faster.is_faster_than(slower) and not slower.is_faster_than(faster)
}
