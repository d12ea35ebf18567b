// Bursts in which nothing goes wrong.

import ../sensor { Settings }
import ./rig { Rig, shot }

fn run(burst: [Settings]) -> Rig {
  var rig = Rig {}
  rig.submit(burst, retries: 0)
  rig.finish()
  rig
}

test "a burst takes a picture in every frame, each with its own exposure and gain" {
  rig = run([shot(100, 32), shot(3000, 16), shot(1, 256), shot(700, 64)])
  expect rig.picture_frames() == [2, 3, 4, 5]
}

test "a request that only needs new gain gets the very next frame" {
  expect run([shot(1000, 32), shot(50, 64)]).picture_frames() == [1, 2]
}

test "only the frames with long exposures are stretched" {
  var rig = run([shot(65_527, 16), shot(100, 32), shot(5000, 16), shot(9000, 16)])
  rig.step()
  expect rig.picture_frames() == [2, 3, 4, 5]
  expect rig.record.truth.map(image => image.frame_length)
    == [3333, 3333, 65_535, 3333, 5008, 9008, 3333]
}

test "a picture waits for the lens, and for no longer" {
  rig = run([shot(100, 32, 256), shot(200, 64, 256), shot(300, 16, 513), shot(9000, 32, 512)])
  expect rig.picture_frames() == [2, 3, 6, 8]
}

test "the frames between long exposures run at the full rate while the lens travels" {
  rig = run([shot(9000, 16, 0), shot(9000, 16, 1023)])
  expect rig.record.truth[2..].map(image => image.frame_length)
    == [9008, 3333, 3333, 3333, 3333, 9008]
}

test "a burst can go from the highest settings to the lowest" {
  var rig = Rig { order: :images_first }
  rig.submit([shot(65_527, 256, 1023), shot(1, 16, 0)], retries: 0)
  rig.run_through(20)
  expect rig.picture_frames() == [5, 10]
  expect rig.pairs()[6..=9].all(pair => pair == (3325, 256))
  for image in rig.record.truth {
    expect image.frame_length == if image.frame == 5 { 65_535 } else { 3333 }
  }
}

// Each request may keep the focus of the one before, since a generated focus seldom repeats.
test "every burst runs as fast as the sensor allows" (shots: List<(Settings, Bool)>) {
  var burst = List<Settings>(), frames = List<Size>(), frame = 0, focus = 0
  for (settings, keeps_focus) in shots {
    next = if keeps_focus { Settings { ..settings, focus: sensor.Focus(focus) } } else { settings }
    frame += 1 + (Int(next.focus) - focus).abs().ceil_div(256)
    if next.exposure != 1000 { frame = max(frame, 2) }  // Frame 1 is too soon for a new exposure.
    focus = next.focus
    burst.push(next)
    frames.push(frame)
  }

  rig = run(burst)
  expect rig.picture_frames() == frames
  for image in rig.record.truth {
    needed = if frames.has(image.frame) { Int(image.exposure) + 8 } else { 0 }
    expect image.frame_length == max(needed, 3333)
  }
}

type Pause = Int where 0 <= it <= 7

// Each request has an exposure that isn't in place yet, so it needs at least two frames' notice.
test "a request that comes while others are under way gets the earliest frame too" (
  shots: List<(Pause, Settings, Bool)>,
) {
  var rig = Rig {}, frames = List<Size>(), next_gap = 0, focus: sensor.Focus = 0
  for at, (pause, settings, keeps_focus) in shots {
    for _ in 0..pause { rig.step() }
    next_gap += pause
    wanted = if keeps_focus { focus } else { settings.focus }
    travel = (Int(wanted) - Int(focus)).abs().ceil_div(256)
    frames.push(max(max(next_gap, frames.last() else 0) + 1 + travel, next_gap + 2))
    focus = wanted
    rig.submit([shot(sensor.Exposure(100 + at % 5 * 2000), settings.gain, focus)], retries: 0)
  }

  rig.finish()
  expect rig.picture_frames() == frames
}
