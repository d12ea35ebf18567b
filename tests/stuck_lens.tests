// The preview on a bus that refuses writes of focus, and no others.

import ./rig { Rig, shot }

// Returns a rig whose lens is stuck, and that has run a preview up to a gap that it hasn't served.
fn stuck_until(gap: Size) -> Rig {
  var rig = Rig { focus_refusals: Size.largest() }
  rig.set_preview(shot(8000, 64, 100))
  for _ in 0..gap { rig.step() }
  rig
}

test "a stuck lens costs the preview only its focus" {
  rig = stuck_until(1000)
  expect rig.pairs()[..2] == [(1000, 16), (1000, 16)]
  for image in rig.truth[2..] {
    expect (image.exposure, image.gain, image.frame_length) == (8000, 64, 8008)
  }

  expect rig.truth.all(image => image.lens == :settled(0))
  expect rig.labels == rig.truth
}

test "a lens that comes free gets the preview's focus" {
  var rig = stuck_until(10)
  rig.focus_refusals = 0
  rig.run_through(40)
  expect rig.truth[10..13].map(image => image.lens) == [:settled(0), :moving(0, 100), :settled(100)]
  expect rig.writes.last() == (10, :focus(100))
}

test "a preview can be replaced while the lens is stuck" {
  var rig = stuck_until(5)
  rig.set_preview(shot(500, 32, 100))
  rig.run_through(40)
  expect rig.pairs()[2..=6].all(pair => pair == (8000, 64))
  expect rig.pairs()[7..].all(pair => pair == (500, 32))
}

test "a picture can be taken where the lens is stuck, and the preview is back after it" {
  var rig = stuck_until(6)
  rig.submit([shot(500, 32)], retries: 0)
  rig.run_through(9)
  expect rig.picture_frames() == [8]
  expect rig.pairs()[7] == (8000, 64) and rig.pairs()[9] == (8000, 64)
}
