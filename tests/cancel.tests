// Canceling requests, when every write is punctual.

import framesync { Report }
import ../sensor { Lens }
import ./link { Link }
import ./rig { Rig, shot }

const a = shot(500, 32)
const b = shot(8000, 64)
const c = shot(2000, 16)

test "a request that's canceled before any gap is reported at once, and nothing is written" {
  var rig = Rig {}
  rig.submit([a])
  expect rig.driver.cancel(0)
  expect rig.driver.outstanding() == 1
  expect not rig.driver.cancel(0)
  expect rig.driver.next_report() == Report { request: 0, outcome: :canceled }
  expect rig.driver.outstanding() == 0
  expect not rig.driver.cancel(0) and not rig.driver.cancel(1)

  rig.record.outcomes.push(:canceled)  // The rig didn't see that report.
  rig.run_through(20)
  expect rig.record.writes == []
}

test "a burst closes up around a canceled request, whose report waits its turn" {
  var rig = Rig {}
  rig.submit([a, b, c])
  expect rig.cancel(1)
  expect rig.driver.next_report() is none
  rig.run_through(20)
  expect rig.picture_frames() == [2, 3] and rig.record.outcomes[1] == :canceled
  expect rig.record.truth.all(image => image.exposure != 8000)
}

test "a canceled request's exposure stays in effect, and its gain is never written" {
  var rig = Rig {}
  rig.submit([b, c])
  rig.run_through(0)
  expect rig.cancel(0)
  rig.run_through(20)
  expect rig.record.writes.all(((_, write)) => write != :gain(64))
  expect rig.pairs()[2] == (8000, 16) and rig.record.labels[2].frame_length == 8008
  expect rig.picture_frames() == [3]
}

test "a request can be canceled after its frame, whose image then costs nothing" {
  var rig = Rig { link: each(Link { damaged: Set.of([2]) }, Link { lost: Set.of([2]) }, Link {}) }
  rig.submit([a, b])
  rig.run_through(1)
  rig.serve(rig.chip.run_to_gap())
  expect rig.cancel(0)
  rig.finish()
  expect rig.link.lost.has(2)
    or (rig.record.labels[2].exposure, rig.record.labels[2].gain) == (500, 32)
  expect rig.record.outcomes[0] == :canceled and rig.picture_frames() == [3]
}

test "a request that has its picture can't be canceled, even if its report is unread" {
  var rig = Rig {}
  rig.submit([a])
  rig.run_through(1)
  rig.serve(rig.chip.run_to_gap())
  label = rig.driver.on_image(2) else panic("frame 2 has a label")
  expect not rig.cancel(0)
  expect rig.driver.next_report() == Report { request: 0, outcome: :captured(label) }
}

test "the lens turns back from a canceled request's focus" {
  is_canceled = each(true, false)
  var rig = Rig {}
  rig.submit([shot(500, 16, 1023), c])
  rig.run_through(0)
  if is_canceled { expect rig.cancel(0) }
  rig.finish()
  expect rig.picture_frames().last() == if is_canceled { 3 } else { 10 }
  if is_canceled {
    expect rig.record.truth[1..3].map(image => image.lens) == [Lens.moving(0, 256), :moving(256, 0)]
  }
}

test "the preview is back as soon as a burst is canceled" {
  var rig = Rig {}
  rig.set_preview(shot(8000, 32))
  rig.run_through(4)
  rig.submit([shot(500, 16), c])
  rig.run_through(5)
  for request in each([0, 1], [1, 0]) { expect rig.cancel(request) }
  rig.run_through(20)
  expect rig.pairs()[7] == (500, 32) and rig.pairs()[8..].all(pair => pair == (8000, 32))
  expect rig.record.outcomes == [:canceled, :canceled]
}

test "a number that hasn't been given out can't be canceled in advance" {
  var rig = Rig {}
  expect not rig.cancel(0) and not rig.cancel(Size.largest())
  rig.submit([a])
  rig.finish()
  expect rig.picture_frames() == [2]
}

test "a waiting request takes a canceled one's frame, if that has its exposure" {
  var rig = Rig {}
  rig.submit([b, shot(8000, 128), c])
  rig.run_through(0)
  expect rig.cancel(0)
  rig.finish()
  expect rig.picture_frames() == [2, 3]
}

test "a lens that set off for a canceled request goes all the way, if nothing else needs it" {
  var rig = Rig {}
  rig.submit([shot(500, 32, 1023)])
  rig.run_through(0)
  expect rig.cancel(0)
  rig.run_through(9)
  expect rig.record.writes == [(0, :focus(1023))] and rig.record.truth[5].lens == :settled(1023)
}

test "a canceled request's lens isn't stopped in passing for the very next frame" {
  var rig = Rig {}
  rig.submit([shot(1000, 16, 1023), shot(1000, 32, 256)])
  rig.run_through(0)
  expect rig.cancel(0)
  rig.finish()
  expect rig.picture_frames() == [3]
}

test "canceled requests don't count toward the 36 that may be under way" {
  count = each(34, 35, 36, 100)
  var rig = Rig { link: Link { lag: each(0, 12) } }
  for _ in 0..40 { rig.submit([a] + List.filled(count, b)) }
  for request, settings in copy rig.record.requests {
    if settings == b { expect rig.cancel(request) }
  }

  rig.finish()
  expect rig.picture_frames() == List.filled_by(40, picture => picture + 2)
}
