// A control task, and how long a reading lets it be left alone.

// A length of time in ticks. The caller decides how long a tick is. With 32-bit spans and readings,
// their products fit in an Int.
pub type Span = Int where 1 <= it < 1 << 31

// The ticks for which a task asks to be left alone after each of its runs.
pub type Rest = Int where 0 <= it < 1 << 31

// A measured value, in a unit that the caller chooses, such as thousandths of a degree.
pub type Reading = i32

// The range that a value has to stay in, including both ends.
pub data Limits { low: Reading, high: Reading } where low <= high

// The fastest that a value can rise or fall, whatever its controller does: `amount` of the
// reading's units in `per` ticks.
pub data Drift { amount: Reading, per: Span } where amount >= 1

pub fn Drift.is_faster_than(self, other: Drift) -> Bool {
  Int(@amount) * other.per > Int(other.amount) * @per
}

// `cost` is the longest that one run takes, from taking its reading to acting on it.
pub data Task { limits: Limits, drift: Drift, cost: Span }

// How far a reading is from the nearer limit. It's negative if the reading is outside them.
pub fn Limits.margin(self, reading: Reading) -> Int {
  min(Int(reading) - @low, Int(@high) - reading)
}

// The most ticks from the start of the run that took this reading to the start of the next, if the
// next is to end before the value can pass a limit. It's negative if no wait is short enough.
pub fn Task.safe_wait(self, reading: Reading) -> Int {
  margin = @limits.margin(reading)
  safe_time = if margin > 0 { margin * @drift.per / @drift.amount } else { 0 }
  safe_time - @cost
}

// The reading that's furthest from both limits.
pub fn Limits.middle(self) -> Reading { Reading(@low + (Int(@high) - @low) / 2) }

// Whether any reading gives a safe wait that's long enough for the run that took it to end, and for
// the rest after it.
pub fn Task.can_be_on_time(self, rest: Rest = 0) -> Bool {
  claim result == any reading: Reading { @safe_wait(reading) >= @cost + rest }

  @safe_wait(@limits.middle()) >= @cost + rest
}

// Whether a value could drift from `reading` to `value` in this many ticks.
pub spec fn Drift.allows(self, reading: Int, value: Int, ticks: Int) -> Bool {
  (value - reading).abs() * @per <= @amount * ticks
}

// How far a value is from the nearer limit. The proofs use this and not `margin`, so that one slip
// can't change both the code and what's claimed of it.
pub spec fn distance_to_limit(limits: Limits, value: Int) -> Int {
  min(value - limits.low, limits.high - value)
}

// Whether no drift within the bound could take a reading past a limit in this many ticks.
pub spec fn stays_inside(limits: Limits, drift: Drift, reading: Int, ticks: Int) -> Bool {
  drift.amount * ticks <= distance_to_limit(limits, reading) * drift.per
}

// Whether `near` is at least as close to one of the limits as `far` is to either, or is past it.
pub spec fn Limits.is_nearer(self, near: Int, far: Int) -> Bool {
  distance_to_limit(self, near) <= distance_to_limit(self, far)
}

pub proof fn nearer_never_waits_longer(task: Task, near: Reading, far: Reading) {
  require task.limits.is_nearer(near, far)

  claim task.safe_wait(near) <= task.safe_wait(far)
}

pub proof fn faster_never_waits_longer(task: Task, faster: Drift, reading: Reading) {
  require not task.drift.is_faster_than(faster)

  claim Task { ..task, drift: faster }.safe_wait(reading) <= task.safe_wait(reading)

  margin = task.limits.margin(reading)
  if margin > 0 {
    ticks = margin * faster.per / faster.amount
    prove ticks * faster.amount <= margin * faster.per
  }
}

// A value that keeps to one bound for a while, and then to one that's no faster, has kept to the
// first all along. So a value whose bound changes any number of times keeps to the fastest of them.
pub proof fn the_fastest_bound_covers_the_rest(
  fastest: Drift,
  other: Drift,
  reading: Int,
  between: Int,
  value: Int,
  ticks: Int,
  more_ticks: Int,
) {
  require not other.is_faster_than(fastest) and more_ticks >= 0
  require fastest.allows(reading, between, ticks) and other.allows(between, value, more_ticks)

  claim fastest.allows(reading, value, ticks + more_ticks)
}

// Until the end of a run that starts after the safe wait, no drift can take the value past a limit.
pub proof fn the_wait_is_safe(task: Task, reading: Reading, value: Int, ticks: Int) {
  require task.safe_wait(reading) >= 0
  require 0 <= ticks <= task.safe_wait(reading) + task.cost
  require task.drift.allows(reading, value, ticks)

  claim task.limits.low <= value <= task.limits.high
}

// With one more tick, the fastest drift would pass a limit.
pub proof fn the_wait_is_the_longest(task: Task, reading: Reading) {
  claim not stays_inside(task.limits, task.drift, reading, task.safe_wait(reading) + task.cost + 1)
}

// Even a negative wait is exact, so a `late` alarm never makes a delay look shorter than it is.
pub proof fn a_shortfall_is_never_understated(task: Task, reading: Reading) {
  require task.limits.low <= reading <= task.limits.high

  claim stays_inside(task.limits, task.drift, reading, task.safe_wait(reading) + task.cost)
}
