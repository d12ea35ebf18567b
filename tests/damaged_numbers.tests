// Damaged images whose frame numbers may be wrong too. The rig loses an image that a test passes by
// hand.

import framesync { Outcome }
import ../sensor { Bus, Frame, Label, Write }
import ./link { Link }
import ./rig { Rig, shot }

// Without faults, this gets frames 2, 3 and 4.
const burst = [shot(500, 32), shot(2000, 64), shot(3000, 16)]

// Returns the burst's run, when frame 2's image has had one bit of its number flipped.
fn run_with_flipped_bit(retries: Size) -> Rig {
  var rig = Rig { link: Link { lost: Set.of([2]) } }
  rig.submit(burst, retries)
  for _ in 0..=2 { rig.step() }
  expect rig.driver.on_image(1026, is_intact: false) is none
  rig.finish()
  rig
}

test "a damaged image whose number is far ahead costs only a retry" {
  expect run_with_flipped_bit(retries: 2).picture_frames() == [6, 7, 8]
}

test "without retries, only the request whose image was ignored is lost" {
  rig = run_with_flipped_bit(retries: 0)
  expect rig.record.outcomes[0] == :failed(:lost)
  expect rig.picture_frames() == [3, 4]
}

test "a damaged image that's just above the current frame spoils nothing" {
  var rig = Rig {}
  rig.submit(burst, retries: 0)
  for _ in 0..=1 { rig.step() }
  expect rig.driver.on_image(3, is_intact: false) is none
  rig.finish()
  expect rig.picture_frames() == [2, 3, 4]
}

test "a damaged image of the current frame counts, even before its gap" {
  var rig = Rig { link: Link { lost: Set.of([2]) } }
  rig.submit(burst, retries: 0)
  for _ in 0..=1 { rig.step() }
  expect rig.driver.on_image(2, is_intact: false)
    == Label { frame: 2, exposure: 500, frame_length: 3333, gain: 32, lens: :settled(0) }
  rig.finish()
  expect rig.record.outcomes[0] == :failed(:damaged)
  expect rig.picture_frames() == [3, 4]
}

fn reset_label(frame: Frame) -> Label {
  Label { frame, exposure: 1000, frame_length: 3333, gain: 16, lens: :settled(0) }
}

test "a late write moves the current frame to the one that it landed in" {
  var rig = Rig {}
  rig.submit([shot(500, 16)])
  rig.chip.deliver_next([:late(5)])
  rig.serve(rig.chip.run_to_gap())
  expect rig.driver.on_image(5, is_intact: false) == reset_label(5)
  expect rig.driver.on_image(6, is_intact: false) is none
}

test "a damaged image above the current frame is ignored even if its number is true" {
  var rig = Rig {}
  rig.submit([shot(500, 16)], retries: 0)
  rig.step()
  for _ in 1..=2 { _ = rig.chip.run_to_gap() }
  expect rig.driver.on_image(2, is_intact: false) is none
  rig.serve(2)
  expect rig.record.outcomes == []
  _ = rig.driver.on_image(3)
  expect rig.driver.next_report()?.outcome == :failed(:lost)
}

test "an intact image is believed, however far ahead of the gaps it is" {
  var rig = Rig { link: Link { lost: Set.of(List.filled_by(12, frame => frame)) } }
  expect rig.driver.on_image(10) == reset_label(10)
  rig.submit([shot(500, 16)])
  for _ in 0..=10 { _ = rig.chip.run_to_gap() }
  with Bus = edit rig.chip {
    rig.driver.on_gap(9)
    expect Bus.write never called
    rig.driver.on_gap(10)
    expect Bus.write.calls.map(call => call.args.write) == [Write.exposure(500)]
  }

  rig.step()
  _ = rig.chip.run_to_gap()
  rig.hand_over_images()
  expect rig.picture_frames() == [12]
}

test "a damaged image with the largest number doesn't stop the camera" {
  var rig = Rig {}
  expect rig.driver.on_image(Size.largest(), is_intact: false) is none
  rig.submit(burst)
  rig.finish()
  expect rig.picture_frames() == [2, 3, 4]
}

// Returns the burst's run with images three frames late, when frame 2's arrives as `number`. The
// current frame is then 6, so the driver can't tell that a number up to that is wrong.
fn run_with_believable(number: Frame, retries: Size) -> Rig {
  link = Link { lag: 3, damaged: Set.of([2]), wrong_numbers: Map.of_pairs([(2, number)]) }
  var rig = Rig { link }
  rig.submit(burst, retries)
  rig.finish()
  rig
}

test "a wrong number that's too low gets that frame's label, and only its own request is lost" {
  rig = run_with_believable(0, retries: 0)
  expect rig.record.labels.map(label => label.frame) == [0, 1, 0, 3, 4]
  expect rig.record.outcomes[0] == :failed(:lost)
  expect rig.picture_frames() == [3, 4]
}

test "a wrong number that's too high, but believable, spoils every booking up to it" {
  expect run_with_believable(4, retries: 0).record.outcomes
    == [:failed(:lost), :failed(:lost), :failed(:damaged)]
  expect run_with_believable(6, retries: 0).record.outcomes == List.filled(3, Outcome.failed(:lost))
}

test "one retry each is enough for any believable number" {
  expect run_with_believable(each(0..=6), retries: 1).picture_frames().size == 3
}

test "an image with a doubtful number costs nothing if it's passed as damaged" {
  var rig = Rig {}
  rig.run_through(1)
  expect rig.driver.on_image(1_000_000, is_intact: false) is none
  rig.submit([shot(500, 32)])
  rig.finish()
  expect rig.picture_frames() == [4]
}

test "an intact image whose number is far ahead loses the bookings, and stops the camera" {
  var rig = Rig {}
  rig.submit([shot(500, 32)], retries: 0)
  rig.run_through(1)
  writes = rig.record.writes
  _ = rig.driver.on_image(1_000_000)
  rig.submit([shot(2000, 64)])
  rig.set_preview(shot(8000, 16))
  rig.run_through(1001)
  expect rig.record.writes == writes and rig.record.outcomes == [:failed(:lost)]
  expect rig.record.labels == rig.record.truth
}
