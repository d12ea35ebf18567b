// Bursts in which writes are late or refused, or gaps aren't served.

import framesync { Outcome }
import ../sensor { Bus }
import ../simulator { Delivery }
import ./link { Link }
import ./rig { Rig, shot }

// Without faults, this gets frames 2, 3 and 4. Its writes are the first exposure, then the first
// gain and the second exposure, and so on.
const burst = [shot(100, 32), shot(200, 48), shot(300, 64)]

fn run(deliveries: [Delivery], retries: Size = 2) -> Rig {
  var rig = Rig {}
  rig.chip.deliver_next(deliveries)
  rig.submit(burst, retries)
  rig.finish()
  rig
}

test "a late exposure costs one frame" {
  rig = run([:late(1)])
  expect rig.record.truth[2].exposure == 1000
  expect rig.picture_frames() == [3, 4, 5]
}

test "a late gain costs one frame, and the spoiled frame's label has the old gain" {
  rig = run([:on_time, :late(1)])
  expect rig.record.truth[2].exposure == 100 and rig.record.truth[2].gain == 16
  expect rig.picture_frames() == [3, 4, 5]
}

test "a write that's later than the history is long leaves every label exact" {
  expect run([:on_time, :late(200)]).picture_frames() == [202, 203, 204]
}

test "a refused write costs nothing if the gap has room to send it again" {
  expect run([:refused, :on_time, :refused]).picture_frames() == [2, 3, 4]
}

test "a request without retries fails, and the burst goes on" {
  rig = run([:late(1)], retries: 0)
  expect rig.record.outcomes[0] == :failed(:missed_write)
  expect rig.picture_frames() == [3, 4]
}

test "a request is retried as many times as it allows, and no more" {
  retries = each(0..4)
  var rig = Rig {}
  failed_attempts = each(retries, retries + 1)
  rig.chip.deliver_next(List.filled(3 * failed_attempts, Delivery.refused))
  rig.submit([shot(100, 16)], retries)
  rig.finish()
  expect (rig.record.outcomes[0] is :captured(_)) == (failed_attempts == retries)
}

test "on a dead bus every request fails, whichever register it needs" {
  var rig = Rig {}
  rig.chip.deliver_next(List.filled(1000, Delivery.refused))
  rig.submit([shot(9000, 16), shot(1000, 32), shot(1000, 16, 1023)])
  rig.finish()
  expect rig.record.outcomes == List.filled(3, Outcome.failed(:missed_write))
}

test "a late focus holds the picture back until the lens has settled" {
  var rig = Rig {}
  rig.chip.deliver_next([:late(1)])
  rig.submit([shot(1000, 16, 600)])
  rig.finish()
  expect rig.record.truth[4].lens == :moving(512, 600)
  expect rig.picture_frames() == [5]
}

test "a long exposure stays inside its frame when its two writes land in different frames" {
  var rig = Rig {}
  rig.chip.deliver_next([:on_time, :late(1), :on_time, :late(1)])
  rig.submit([shot(9000, 16), shot(100, 16)])
  rig.finish()
  expect rig.record.truth[2..].map(image => (image.exposure, image.frame_length))
    == [(1000, 9008), (9000, 9008), (100, 9008)]
  expect rig.picture_frames() == [3, 4]
}

test "a gap that isn't served costs one frame" {
  var rig = Rig {}
  rig.submit(burst)
  rig.step()
  _ = rig.chip.run_to_gap()
  rig.finish()
  expect rig.picture_frames() == [3, 4, 5]
}

test "a gap that's repeated, or that a late write or an image shows to be over, is ignored" {
  var rig = Rig {}
  rig.submit(burst)
  rig.chip.deliver_next([:refused, :refused, :late(3)])
  rig.step()
  for frame in 0..3 { rig.serve(frame) }
  for _ in 0..2 { _ = rig.chip.run_to_gap() }
  rig.hand_over_images()
  with Bus = edit rig.chip {
    earlier = Bus.write.calls.size
    rig.driver.on_gap(3)
    expect Bus.write.calls.size == earlier
  }

  rig.step()
  rig.serve(5)
  rig.finish()
  expect rig.picture_frames() == [6, 7, 8]
}

test "writes that are sent in a later gap than their own leave it only the room that's left" {
  refusals = each(0..=3)
  gap = each(2, 3, 20)
  var rig = Rig {}
  rig.submit([shot(8000, 16), shot(100, 16, 100)])
  rig.step()
  for _ in 0..gap { _ = rig.chip.run_to_gap() }
  rig.chip.deliver_next(List.filled(refusals, Delivery.refused))
  rig.serve(1)
  rig.serve(gap)
  expect rig.chip.overruns == 0
  rig.finish()
  expect rig.picture_frames().size == 2
}

// The first request is spoiled by its late gain. The second needs a focus, a length and an
// exposure.
test "a request that needs more room than a gap has left waits, and keeps its retries" {
  var rig = Rig {}
  rig.chip.deliver_next([:late(1)])
  rig.submit([shot(1000, 32), shot(9000, 16, 100)], retries: 0)
  rig.finish()
  expect rig.record.outcomes[0] == :failed(:missed_write)
  expect rig.picture_frames() == [4]
}

// Frames that nobody has booked are put back to the full rate, and here those writes are refused.
test "on a bus that dies, a request doesn't wait forever for a whole gap" {
  var rig = Rig {}
  rig.chip.deliver_next([:on_time, :on_time, :late(1)] + List.filled(1000, Delivery.refused))
  rig.submit([shot(9000, 32), shot(20_000, 16, 100)], retries: 0)
  rig.finish()
  expect rig.record.outcomes == List.filled(2, Outcome.failed(:missed_write))
}
