// The preview on a bus that refuses writes of focus, and no others.

import random
import ../sensor { Settings }
import ./buses { stuck_lens }
import ./rig { Rig, preview_until, shot }

const close_up = shot(8000, 64, 100)

test "a stuck lens costs the preview only its focus" {
  rig = preview_until(close_up, 1000, stuck_lens)
  expect rig.pairs()[..2] == [(1000, 16), (1000, 16)]
  for image in rig.record.truth[2..] {
    expect (image.exposure, image.gain, image.frame_length) == (8000, 64, 8008)
  }

  expect rig.record.truth.all(image => image.lens == :settled(0))
  expect rig.record.labels == rig.record.truth
}

test "a lens that comes free gets the preview's focus" {
  var rig = preview_until(close_up, 10, stuck_lens)
  rig.lens.refusals = 0
  rig.run_through(40)
  expect rig.record.truth[10..13].map(image => image.lens)
    == [:settled(0), :moving(0, 100), :settled(100)]
  expect rig.record.writes.last() == (10, :focus(100))
}

test "a preview can be replaced while the lens is stuck" {
  var rig = preview_until(close_up, 5, stuck_lens)
  rig.set_preview(shot(500, 32, 100))
  rig.run_through(40)
  expect rig.pairs()[2..=6].all(pair => pair == (8000, 64))
  expect rig.pairs()[7..].all(pair => pair == (500, 32))
}

test "a picture can be taken where the lens is stuck, and the preview is back after it" {
  var rig = preview_until(close_up, 6, stuck_lens)
  rig.submit([shot(500, 32)], retries: 0)
  rig.run_through(9)
  expect rig.picture_frames() == [8]
  expect rig.pairs()[7] == (8000, 64) and rig.pairs()[9] == (8000, 64)
}

test "a change of gain alone shows late, if a refused focus took its room" {
  var rig = Rig { order: :images_first, lens: stuck_lens }
  rig.set_preview(shot(1000, 64, 100))
  rig.run_through(40)
  expect rig.writes_in(0) == [:focus(100), :focus(100), :focus(100)]
  expect rig.writes_in(1) == []
  expect rig.pairs()[..3].all(pair => pair == (1000, 16))
  expect rig.pairs()[3..].all(pair => pair == (1000, 64))
}

test "a stopped preview's focus isn't tried again" {
  var rig = Rig { order: :images_first, lens: stuck_lens }
  rig.set_preview(shot(2000, 64, 100))
  rig.run_through(5)
  rig.stop_preview()
  rig.run_through(40)
  expect rig.record.writes.all(((gap, _)) => gap < 6)
  expect rig.pairs()[2..].all(pair => pair == (2000, 64))
}

test "a request that needs the stuck lens to move fails, and the next gets its picture" {
  var rig = Rig { order: :images_first, lens: stuck_lens }
  rig.submit([shot(500, 32, 100), shot(2000, 64)], retries: 0)
  rig.finish()
  expect rig.writes_in(0) == [:focus(100), :focus(100), :focus(100)]
  expect rig.record.writes[3..] == [(2, :exposure(2000)), (3, :gain(64))]
  expect rig.record.outcomes[0] == :failed(:missed_write)
  expect rig.picture_frames() == [4]
}

// With few values, a new preview often finds some of its settings in place.
fn any_preview(edit rng: random.Rng) -> Settings {
  exposures: [u16] = [500, 1000, 3325, 8000, 9000]
  shot(exposures[rng.below(5)], sensor.Gain(16 + rng.below(4)), sensor.Focus(100 * rng.below(3)))
}

test "a refused focus never separates a preview's gain from its exposure" (seed: u64) {
  var rng = random.new(seed), rig = Rig {}, preview_at_gap = List<Settings?>()
  for _ in 0..300 {
    match rng.below(10) {
      0..=4 => rig.set_preview(any_preview(edit rng))
      5 => rig.stop_preview()
      else => {}
    }

    if rng.below(5) == 0 { rig.lens.refusals = rng.below(20) }
    preview_at_gap.push(rig.promises.preview)
    rig.step()
  }

  pairs = rig.pairs()
  for frame in 2..pairs.size {
    (exposure, gain) = pairs[frame]
    if exposure != pairs[frame - 1].0 and preview_at_gap[frame - 2] is some(wanted) {
      expect (exposure, gain) == (wanted.exposure, wanted.gain)
    }

    if gain != pairs[frame - 1].1 {
      expect preview_at_gap[..frame - 1].any(set => set?.exposure == exposure and set?.gain == gain)
    }
  }
}
