// The preview, alone and between pictures, when every write is punctual.

import ../sensor { Lens }
import ./rig { Rig, preview_until, shot }

const dim = shot(8000, 32)

test "a preview gives every frame its settings, with no more writes and no reports" {
  var rig = preview_until(dim, 0)
  expect rig.driver.outstanding() == 0
  rig.run_through(40)
  expect rig.pairs()[..2] == [(1000, 16), (1000, 16)]
  for image in rig.record.truth[2..] {
    expect (image.exposure, image.gain, image.frame_length) == (8000, 32, 8008)
  }

  expect rig.record.writes == [(0, :frame_length(8008)), (0, :exposure(8000)), (1, :gain(32))]
  expect rig.record.labels == rig.record.truth and rig.record.outcomes == []
}

test "a preview's focus is sent after its other writes" {
  var rig = Rig {}
  rig.set_preview(shot(8000, 64, 100))
  rig.run_through(5)
  expect rig.record.writes
    == [(0, :frame_length(8008)), (0, :exposure(8000)), (0, :focus(100)), (1, :gain(64))]
  expect rig.record.truth[1..=2].map(image => image.lens) == [:moving(0, 100), :settled(100)]
  expect rig.pairs()[2] == (8000, 64)
}

test "a preview can change at every gap, and only the last call before one counts" {
  var rig = Rig {}
  rig.set_preview(shot(500, 64))
  rig.step()
  rig.set_preview(shot(2000, 16))
  rig.step()
  rig.set_preview(shot(100, 256))
  rig.set_preview(shot(2000, 32))
  rig.run_through(4)
  expect rig.pairs()[1..] == [(1000, 16), (500, 64), (2000, 16), (2000, 32)]
}

test "a preview that's stopped before any gap writes nothing" {
  var rig = Rig {}
  rig.set_preview(shot(9000, 64, 100))
  rig.stop_preview()
  rig.run_through(5)
  expect rig.record.writes == []
}

test "a stopped preview finishes the frame that's set up, and then frames run at the full rate" {
  var rig = preview_until(dim, 1)
  rig.stop_preview()
  rig.run_through(20)
  expect rig.pairs()[2] == (8000, 32)
  for image in rig.record.truth[3..] {
    expect (image.exposure, image.gain, image.frame_length) == (3325, 32, 3333)
  }
}

test "a preview that needs four writes sends its gain and focus, and repeats a frame" {
  var rig = preview_until(dim, 1)
  rig.set_preview(shot(9000, 64, 100))
  rig.run_through(4)
  expect rig.writes_in(1) == [:gain(32), :focus(100)]
  expect rig.pairs()[2..] == [(8000, 32), (8000, 32), (9000, 64)]
  expect rig.record.truth[2].lens == :moving(0, 100)
  expect rig.record.truth[4].frame_length == 9008
}

test "a repeated frame is a preview frame, which stopping doesn't alter" {
  var rig = preview_until(dim, 1)
  rig.set_preview(shot(9000, 64, 100))
  rig.step()
  rig.stop_preview()
  rig.run_through(4)
  expect rig.pairs()[2..] == [(8000, 32), (8000, 32), (3325, 32)]
}

test "a burst interrupts the preview, which is back in the frame after it" {
  var rig = preview_until(dim, 5)
  rig.link.lag = each(0, 10)
  rig.submit([shot(500, 16), shot(2000, 64)])
  rig.finish()
  rig.run_through(9)
  expect rig.picture_frames() == [7, 8]
  expect rig.pairs()[6] == (8000, 32) and rig.pairs()[9] == (8000, 32)
}

test "a retry interrupts the preview like a new request" {
  var rig = preview_until(dim, 5)
  rig.link.damaged.add(7)
  rig.submit([shot(500, 16), shot(2000, 64)])
  rig.run_through(12)
  expect rig.picture_frames() == [10, 11]
  expect rig.pairs()[9] == (8000, 32) and rig.pairs()[12] == (8000, 32)
}

test "a request's lens travels at the full rate, and the preview's goes back after the picture" {
  var rig = preview_until(dim, 5)
  rig.submit([shot(500, 16, 600)])
  rig.run_through(20)
  expect rig.picture_frames() == [9]
  expect rig.pairs()[6..9] == [(8000, 32), (3325, 32), (3325, 32)]
  expect rig.record.truth[7].frame_length == 3333 and rig.record.truth[8].frame_length == 3333
  expect rig.pairs()[10..].all(pair => pair == (8000, 32))
  expect rig.record.truth[10..14].map(image => image.lens)
    == [Lens.moving(600, 344), :moving(344, 88), :moving(88, 0), :settled(0)]
}

test "a request whose writes fill the gap takes the room for the preview's gain" {
  var rig = preview_until(dim, 1)
  rig.submit([shot(9000, 64, 100)], retries: 0)
  rig.run_through(4)
  expect rig.writes_in(1) == [:focus(100), :frame_length(9008), :exposure(9000)]
  expect rig.picture_frames() == [3]
  expect rig.pairs()[2..] == [(8000, 16), (9000, 64), (8000, 32)]
}

test "the writes that put a request's wait at the full rate go before the preview's gain too" {
  var rig = preview_until(dim, 1)
  rig.submit([shot(500, 64, 600)], retries: 0)
  rig.run_through(6)
  expect rig.writes_in(1) == [:focus(600), :exposure(3325), :frame_length(3333)]
  expect rig.pairs()[2..] == [(8000, 16), (3325, 16), (3325, 16), (500, 64), (8000, 32)]
}

test "a request can take a frame that was set up for the preview" {
  var rig = preview_until(dim, 1)
  rig.submit([shot(8000, 64)], retries: 0)
  rig.run_through(3)
  expect rig.picture_frames() == [2]
  expect rig.pairs()[2..] == [(8000, 64), (8000, 32)]
}

// In the first of these, the lens isn't stopped in passing, as NOTES.md says.
test "a request that finds the lens traveling gets it from where it is" {
  (focus, frame) = each((256, 3), (0, 3), (512, 3), (513, 4), (1023, 5))
  var rig = Rig {}
  rig.set_preview(shot(1000, 16, 1023))
  rig.step()
  rig.submit([shot(1000, 32, sensor.Focus(focus))], retries: 0)
  rig.finish()
  expect rig.picture_frames() == [frame]
}
