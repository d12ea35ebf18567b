// Bursts in which images are damaged, lost or slow.

import framesync { Outcome }
import ../sensor { Exposure, Gain }
import ./link { Link }
import ./rig { Rig, shot }

// Without faults, this gets frames 2, 3 and 4.
const burst = [shot(100, 32), shot(200, 48), shot(300, 64)]

fn run(take start: Rig, retries: Size = 2) -> Rig {
  var rig = start
  rig.submit(burst, retries)
  rig.finish()
  rig
}

test "a damaged picture is retaken, and the later ones after it" {
  expect run(Rig { link: Link { damaged: Set.of([2]) } }).picture_frames() == [5, 6, 7]
}

test "a lost picture is retaken once the next image shows that it's missing" {
  expect run(Rig { link: Link { lost: Set.of([3]) } }).picture_frames() == [2, 7, 8]
}

test "without retries, each failure says why, and the other pictures are kept" {
  rig = run(Rig { link: Link { damaged: Set.of([2]), lost: Set.of([3]) } }, retries: 0)
  expect rig.record.outcomes[..2] == [:failed(:damaged), :failed(:lost)]
  expect rig.picture_frames() == [4]
}

test "if images stop coming, every request still fails in the end" {
  expect run(Rig { link: Link { lag: 1_000_000 } }).record.outcomes
    == List.filled(3, Outcome.failed(:lost))
}

fn long_burst(lag: Size) -> Rig {
  var rig = Rig { link: Link { lag } }
  rig.submit(List.filled_by(60, i => shot(Exposure(100 + 100 * i), Gain(17 + i))), retries: 0)
  rig.finish()
  rig
}

test "images may be up to 12 frames late, and the burst keeps its rate" {
  expect long_burst(each(0..=12)).picture_frames() == List.filled_by(60, i => i + 2)
}

test "images that are later than that are given up" {
  expect long_burst(each(13, 14, 30)).record.outcomes == List.filled(60, Outcome.failed(:lost))
}

test "after a stall, a picture is kept only if the waiting images are passed before the gap" {
  are_images_first = each(true, false)
  var rig = Rig {}
  rig.submit([shot(500, 32)], retries: 0)
  rig.run_through(1)
  for _ in 2..=15 { _ = rig.chip.run_to_gap() }
  if are_images_first { rig.hand_over_images() }
  rig.serve(15)
  rig.hand_over_images()
  expect rig.record.outcomes
    == [if are_images_first { :captured(rig.record.truth[2]) } else { :failed(:lost) }]
}

// Every gap has had a write, so the history is full when the late one lands.
test "an image that's just in time is kept, however late the last write was" {
  var rig = Rig { link: Link { lag: 12 } }
  rig.submit(List.filled_by(60, i => shot(Exposure(100 + i), Gain(17 + i))), retries: 0)
  for _ in 0..30 { rig.step() }
  expect rig.picture_frames().last() == 17
  rig.chip.deliver_next([:on_time, :late(each(1, 2, 200))])
  rig.step()
  expect rig.picture_frames().has(18)
}

test "an image that's repeated gets the same label, and finishes nothing" {
  var rig = Rig {}
  rig.submit([shot(1000, 16), shot(1000, 16)])
  for _ in 0..2 { rig.step() }
  expect rig.picture_frames() == [1]
  for frame in [1, 0] { expect rig.driver.on_image(frame) == rig.record.truth[frame] }
  expect rig.driver.next_report() is none
}

test "an image that comes after a later one gets its label, but its request stays lost" {
  var rig = Rig { order: :images_first, link: Link { lost: Set.of([2]) } }
  rig.submit([shot(500, 32), shot(2000, 64)], retries: 0)
  rig.run_through(2)
  _ = rig.chip.run_to_gap()
  rig.hand_over_images()
  expect rig.record.outcomes[0] == :failed(:lost)
  expect rig.picture_frames() == [3]
  expect rig.driver.on_image(2) is some(label) and (label.exposure, label.gain) == (500, 32)
  expect rig.driver.next_report() is none
}

// A request for the reset settings gets frames 1, 3 and 5 for its three attempts.
test "a request has two retries unless it says otherwise" {
  damaged_attempts = each(2, 3)
  var rig = Rig { link: Link { damaged: Set.of(List.filled_by(damaged_attempts, i => 1 + 2 * i)) } }
  _ = rig.driver.submit(shot(1000, 16))
  rig.record.requests.push(shot(1000, 16))
  rig.finish()
  expect rig.picture_frames() == if damaged_attempts == 2 { [5] } else { [] }
}
