// The limit of 36 requests under way, which is reached behind one that keeps being retried.

import framesync { Outcome }
import ../sensor { Bus }
import ../test/support { DeadBus }
import ./link { Link }
import ./rig { Rig, shot }

// Runs a request and those behind it on a bus that's dead for 300 gaps. The first needs no write,
// and waits in vain for its images. Each of the others fails if it's tried during that time.
fn run_behind_stuck_request(count: Size, canceled: [Size] = []) -> Rig {
  var rig = Rig { link: Link { lost: Set.of(List.filled_by(400, frame => frame)) } }
  rig.submit([shot(1000, 16)], retries: 1000)
  rig.submit(List.filled(count, shot(1000, 32)), retries: 0)
  for request in canceled { expect rig.cancel(request) }
  for _ in 0..300 {
    frame = rig.chip.run_to_gap()
    with Bus = DeadBus {} { rig.driver.on_gap(frame) }
  }

  rig.finish()
  rig
}

test "at most 35 requests are tried behind one that's stuck, and the rest wait unharmed" {
  rig = run_behind_stuck_request(100)
  expect rig.record.outcomes[1..36] == List.filled(35, Outcome.failed(:missed_write))
  expect rig.picture_frames().size == 1 + 65
}

test "35 requests are tried behind one that's stuck, however many between them are canceled" {
  rig = run_behind_stuck_request(200, canceled: List.filled_by(100, at => 2 + 2 * at))
  expect rig.record.outcomes.filter(outcome => outcome != :canceled)[1..36]
    == List.filled(35, Outcome.failed(:missed_write))
  expect rig.picture_frames().size == 1 + 65
}
