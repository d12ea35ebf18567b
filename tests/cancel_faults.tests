// Canceling requests when writes are late or refused, or images are spoiled.

import ./link { Link }
import ./rig { Rig, shot }

const a = shot(500, 32)
const c = shot(2000, 16)

test "a request that has failed can't be canceled, even if it can't be reported yet" {
  var rig = Rig { link: Link { lag: 5 } }
  rig.chip.deliver_next([:on_time, :on_time, :late(1)])
  rig.submit([a, c], retries: 0)
  rig.run_through(3)
  expect rig.record.outcomes == [] and not rig.cancel(1)

  // The failure is ready as soon as the request before it is canceled.
  expect rig.cancel(0)
  expect rig.driver.next_report()?.outcome == :canceled
  expect rig.driver.next_report()?.outcome == :failed(:missed_write)
}

test "a canceled request's refused writes aren't sent again" {
  var rig = Rig {}
  rig.chip.deliver_next([:refused, :refused, :refused])
  rig.submit([shot(9000, 32, 100)])
  rig.run_through(0)
  expect rig.cancel(0)
  rig.run_through(20)
  expect rig.record.writes.all(((gap, _)) => gap == 0)
}

test "a frame that was stretched for an exposure that never landed is shortened again" {
  var rig = Rig {}
  rig.chip.deliver_next([:late(1)])
  rig.submit([shot(9000, 32)])
  rig.run_through(0)
  expect rig.cancel(0)
  rig.run_through(20)
  expect rig.record.writes == [(0, :frame_length(9008)), (1, :frame_length(3333))]
}

test "a request that's waiting for its retry can be canceled, and the next is retaken for free" {
  var rig = Rig { link: Link { damaged: Set.of([2]) } }
  rig.submit([a])
  rig.submit([c], retries: 0)
  rig.run_through(2)
  expect rig.cancel(0)
  rig.finish()
  expect rig.picture_frames() == [4]
}

test "an earlier request's retry doesn't revive a canceled one" {
  var rig = Rig { link: Link { lag: 3, damaged: Set.of([2]) } }
  rig.submit([a, shot(8000, 64), c])
  rig.run_through(4)
  expect rig.cancel(1)
  rig.finish()
  expect rig.picture_frames() == [8, 9] and rig.record.outcomes[1] == :canceled
}

// The first one's gain is late, so the second one's exposure isn't sent. README.md warns of this.
test "a request pays for its own spoiled frame, if the one before it has been canceled" {
  retries = each(0, 1)
  var rig = Rig {}
  rig.chip.deliver_next([:on_time, :late(1)])
  rig.submit([a])
  rig.submit([c], retries)
  rig.run_through(1)
  expect rig.cancel(0)
  rig.finish()
  expect (rig.record.outcomes[1] == :failed(:missed_write)) == (retries == 0)
}
