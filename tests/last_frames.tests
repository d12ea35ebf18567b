// The end of the stream, where the driver plans for frames that can't be numbered.

import framesync { Driver }
import ../sensor { Bus, Frame, Write }
import ./rig { shot }

const last_frame = Size.largest()

// The simulator would take too long to get this far.
type Echo { frame: Frame }

Echo is Bus {
  fn write(self, _write: Write) -> Bus.write { :landed(@frame) }
}

test "the last gaps are served like any others" {
  first = last_frame - each(0..=8)
  focus = each(0, 1, 1023)
  var driver = Driver.new()
  _ = driver.submit(shot(9000, 32, sensor.Focus(focus)), retries: 0)
  for frame in first..=last_frame {
    with Bus = Echo { frame } { driver.on_gap(frame) }
    expect driver.on_image(frame)?.frame == frame
  }

  due = first + if focus == 1023 { 5 } else { 2 }
  report = driver.next_report()
  if due > last_frame {
    expect report is none
  } else {
    expect report?.outcome is some(:captured(label)) and label.frame == due
  }
}

test "a write may be late enough to land in the last frame" {
  var driver = Driver.new()
  _ = driver.submit(shot(1000, 16, 1023))
  with Bus = Echo { frame: last_frame } {
    for frame in [0, last_frame, last_frame] { driver.on_gap(frame) }
  }

  expect driver.on_image(last_frame)?.lens == :settled(0)
}
