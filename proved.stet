// Claims that can't go on the driver's own methods. Nothing calls these functions.

import ./framesync { Driver }
import ./core/writes
import ./sensor { Bus, Frame, Write }

// Only an answer that can't be true stops `on_gap`. On the method itself, this claim would cover
// the demo's simulated sensor too, which is meant to panic if it's misused.
pub fn serve_gap(edit driver: Driver, frame: Frame) uses Bus {
  claim never panics except [writes.bus_went_backward]
  claim before writes.bus_went_backward() {
    last Bus.write returned answer and answer is :landed(landed) and landed < frame
  }

  driver.on_gap(frame)
}

type FixedBus { answer: Bus.write }

FixedBus is Bus {
  fn write(self, _write: Write) -> Bus.write { @answer }
}

// A call of an unknown bus counts as allocating, so this gives `on_gap` one that doesn't. The check
// covers every line that `on_gap` can reach, whatever the answers are.
pub fn serve_gap_on_fixed_bus(edit driver: Driver, frame: Frame, answer: Bus.write) {
  claim never allocates

  with Bus = FixedBus { answer } { driver.on_gap(frame) }
}
