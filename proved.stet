// Claims that can't go on the driver's own methods. Nothing calls these functions.

import ./framesync { Driver }
import ./core/writes
import ./sensor { Bus, Frame }

// Only an answer that can't be true stops `on_gap`. On the method itself, this claim would cover
// the demo's simulated sensor too, which is meant to panic if it's misused.
pub fn serve_gap(edit driver: Driver, frame: Frame) uses Bus {
  claim never panics except [writes.bus_went_backward]
  claim before writes.bus_went_backward() {
    last Bus.write returned answer and answer is :landed(landed) and landed < frame
  }

  driver.on_gap(frame)
}
