// This file is only here for its proofs.

part of selftrigger

spec fn Kernel.safe_wait(self, id: TaskId, reading: Reading) -> Int {
  @members[id].task.safe_wait(reading)
}

// Collisions and alarms can't undo the order of two safe waits: the run that's booked for the
// nearer reading is never the later one.
fn nearer_is_never_booked_later(
  kernel: Kernel,
  run: Run,
  near: Reading,
  far: Reading,
) -> ProofOnly<Bool> {
  proved require kernel.next() == run and run.end() <= last_tick
  proved require kernel.members[run.task].task.limits.is_nearer(near, far)
  claim succeeds and result

  var after_near = copy kernel, after_far = copy kernel
  _ = after_near.complete(run, near)
  _ = after_far.complete(run, far)

  spec sooner = run.start + kernel.safe_wait(run.task, near)
  spec later = run.start + kernel.safe_wait(run.task, far)
  proof timetable.sooner_is_never_booked_later(kernel.table, sooner, later)

  proof_only(
    every for_near in after_near.bookings() {
      every for_far in after_far.bookings() {
        if for_near.task == run.task and for_far.task == run.task {
          for_near.start <= for_far.start
        }
      }
    }
  )
}
