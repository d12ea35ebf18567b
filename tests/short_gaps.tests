// Gaps that have less than their whole room, because writes from the gap before may be in them.

import ../sensor { Bus, Settings }
import ../simulator { Delivery }
import ./rig { Rig, shot }

type Room = Int where 0 <= it <= 2

// Returns the frames of a burst without retries that starts in gap 1, which has `room` left. Frame
// 2 is already set for an exposure of 1000. With any room at all, the registers hold one of 9000.
fn frames_with(room: Room, burst: [Settings]) -> List<Size> {
  deliveries: List<Delivery> = match room {
    0 => [:refused, :refused, :refused]
    1 => [:on_time, :refused, :late(1)]
    else => [:on_time, :late(1)]
  }

  var rig = Rig {}
  rig.chip.deliver_next(deliveries)
  rig.submit([shot(9000, 16)], retries: 0)
  rig.step()
  rig.submit(burst, retries: 0)
  rig.finish()
  expect rig.record.outcomes[0] == :failed(:missed_write)
  rig.picture_frames()
}

test "a new gain waits only if the gap has no room at all" {
  expect frames_with(0, [shot(1000, 32)]) == [3]
  expect frames_with(1, [shot(1000, 32)]) == [2]
}

test "an exposure needs room beside the gain of the picture before it" {
  burst = [shot(1000, 32), shot(100, 16)]
  expect frames_with(1, burst) == [2, 4]
  expect frames_with(2, burst) == [2, 3]
}

test "a frame that has to be stretched needs room for that, but shortening one can wait" {
  expect frames_with(1, [shot(100, 16)]) == [3]
  expect frames_with(1, [shot(20_000, 16)]) == [4]
  expect frames_with(2, [shot(20_000, 16)]) == [3]
}

test "a lens that has far to go sets off at once, since its exposure isn't due yet" {
  expect frames_with(1, [shot(100, 16, 1023)]) == [6]
  expect frames_with(1, [shot(100, 16, 100)]) == [4]
  expect frames_with(2, [shot(100, 16, 100)]) == [3]
}

fn any_shot() -> Settings {
  shot(each(1000, 9000, 20_000), each(16, 32), each(0, 100, 1023))
}

test "a short gap never spoils a request that hadn't been booked before it" {
  expect frames_with(each(0..=2), [any_shot(), any_shot()]).size == 2
}

// The second request is booked in gap 2 for frame 5. Its focus lands, and the refused writes only
// put frame 4 back to the full rate. Gap 3 then has room for its frame length but not its exposure.
test "a short gap can spoil a request that was booked before it" {
  var rig = Rig {}
  rig.submit([shot(9000, 16), shot(20_000, 16, 400)], retries: 0)
  for _ in 0..2 { rig.step() }
  rig.chip.deliver_next([:on_time, :refused, :refused])
  rig.finish()
  expect rig.picture_frames() == [2]
  expect rig.record.outcomes[1] == :failed(:missed_write)
}

// This is why README.md tells a platform to pass a gap only while it's open.
test "old gaps with three refusals overfill a gap, which falsifies no label and loses no request" {
  var rig = Rig {}
  rig.submit([shot(9000, 32), shot(100, 64), shot(20_000, 16, 400)])
  for _ in 0..3 { _ = rig.chip.run_to_gap() }
  rig.chip.deliver_next([:refused, :refused, :refused])
  with Bus = edit rig.chip {
    for frame in 0..3 { rig.driver.on_gap(frame) }
  }

  for _ in 0..20 {
    frame = rig.chip.run_to_gap()
    with Bus = edit rig.chip { rig.driver.on_gap(frame) }
    rig.hand_over_images()
  }

  expect rig.chip.overruns == 1
  expect rig.picture_frames().size == 3
}
