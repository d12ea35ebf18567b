// The preview when writes are late or refused, gaps are skipped, or its images are spoiled.

import ../simulator { Delivery }
import ./link { Link }
import ./rig { Rig, shot }

const refused_gap = [Delivery.refused, :refused, :refused]

// Returns a rig that has served gap 0 for a preview whose writes are an exposure and then a gain.
fn started(deliveries: [Delivery]) -> Rig {
  var rig = Rig {}
  rig.chip.deliver_next(deliveries)
  rig.set_preview(shot(500, 64))
  rig.step()
  rig
}

test "a preview's gain waits for a late exposure" {
  var rig = started([:late(1)])
  rig.run_through(3)
  expect rig.pairs()[2..] == [(1000, 16), (500, 64)]
}

test "a preview's gain waits for a refused exposure" {
  var rig = started(refused_gap)
  rig.run_through(4)
  expect rig.writes_in(1) == []
  expect rig.pairs()[2..] == [(1000, 16), (1000, 16), (500, 64)]
}

test "a preview outlasts a bus that refuses it for a long time" {
  var rig = started(List.filled(300, Delivery.refused))
  rig.run_through(202)
  expect rig.pairs()[..202].all(pair => pair == (1000, 16)) and rig.pairs()[202] == (500, 64)
}

test "a gain or a focus that didn't land is sent in a later gap" {
  var rig = started([Delivery.on_time] + refused_gap)
  rig.set_preview(shot(500, 64, 100))
  rig.run_through(5)
  expect rig.writes_in(3) == [:gain(64), :focus(100)]
  expect rig.pairs()[2..] == [(500, 16), (500, 16), (500, 64), (500, 64)]
}

test "a gain whose gap was skipped is sent in the next, unless the preview has been stopped" {
  is_stopped = each(false, true)
  var rig = started([])
  _ = rig.chip.run_to_gap()
  if is_stopped { rig.stop_preview() }
  rig.run_through(3)
  expect rig.pairs()[2..] == [(500, 16), (500, if is_stopped { 16 } else { 64 })]
}

test "a stopped preview's gain isn't sent for an exposure that missed its frame" {
  var rig = started([:late(1)])
  rig.stop_preview()
  rig.run_through(5)
  expect rig.record.writes == [(0, :exposure(500))]
}

test "in a short gap, a preview's focus waits for its exposure" {
  var rig = started([:late(1)])
  rig.set_preview(shot(9000, 32, 100))
  rig.run_through(4)
  expect rig.writes_in(1) == [:frame_length(9008), :exposure(9000)]
  expect rig.writes_in(2) == [:gain(32), :focus(100)]
  expect rig.pairs()[2..] == [(1000, 16), (9000, 32), (9000, 32)]
}

test "a focus that hangs past the next gap holds up the preview's gain" {
  var rig = Rig { order: :images_first }
  rig.chip.deliver_next([:on_time, :on_time, :late(2)])
  rig.set_preview(shot(8000, 64, 100))
  rig.run_through(40)
  expect rig.record.writes[2..] == [(0, :focus(100)), (2, :gain(64))]
  expect rig.pairs()[2] == (8000, 16)
  expect rig.pairs()[3..].all(pair => pair == (8000, 64))
  expect rig.record.truth[3].lens == :moving(0, 100)
}

// Gap 1 has room for the new frame length, but not for the new exposure.
test "a late exposure gets its own gain, if the one that replaced it is held up too" {
  var rig = started([:refused, :late(1)])
  rig.set_preview(shot(9000, 32, 100))
  rig.run_through(4)
  expect rig.pairs()[2..] == [(1000, 16), (500, 64), (9000, 32)]
}

test "after a picture, frames keep its gain until the preview's exposure lands" {
  var rig = started([])
  rig.submit([shot(500, 32)], retries: 0)
  rig.set_preview(shot(2000, 128))
  rig.chip.deliver_next([:on_time, :refused, :refused])
  rig.run_through(4)
  expect rig.picture_frames() == [2]
  expect rig.pairs()[2..] == [(500, 32), (500, 32), (2000, 128)]
}

test "a preview's late gain doesn't hold up a request's writes in the same gap" {
  var rig = started([])
  rig.submit([shot(9000, 32)], retries: 0)
  rig.chip.deliver_next([:on_time, :on_time, :late(1)])
  rig.finish()
  expect rig.writes_in(1) == [:frame_length(9008), :exposure(9000), :gain(64)]
  expect rig.picture_frames() == [3]
}

test "a preview write that lands late can spoil a request whose own writes were punctual" {
  var rig = Rig {}
  rig.set_preview(shot(1000, 64))
  rig.step()
  rig.submit([shot(500, 32)], retries: 0)
  rig.chip.deliver_next([:on_time, :late(2)])
  rig.finish()
  expect rig.writes_in(1) == [:exposure(500), :gain(64)]
  expect rig.record.outcomes == [:failed(:missed_write)]
}

test "a gap that's left empty for a request doesn't get the preview's gain either" {
  var rig = Rig {}
  rig.set_preview(shot(9000, 16))
  rig.step()
  rig.set_preview(shot(500, 64))
  rig.chip.deliver_next([:on_time, :late(1)])
  rig.step()
  rig.submit([shot(20_000, 32, 100)], retries: 0)
  rig.finish()
  expect rig.writes_in(2) == []
  expect rig.picture_frames() == [5]
}

fn with_a_picture(take rig: Rig) -> Rig {
  rig.set_preview(shot(8000, 32))
  rig.run_through(4)
  rig.submit([shot(500, 16)], retries: 0)
  rig.run_through(12)
  rig
}

test "a damaged or lost preview image costs nothing" {
  spoiled = Set<Size>.of([2, 3, 4, 5, 6, 8, 9])
  rig = with_a_picture(Rig { link: each(Link { damaged: spoiled }, Link { lost: spoiled }) })
  expect rig.picture_frames() == [7]
  expect rig.record.writes == with_a_picture(Rig {}).record.writes
}
