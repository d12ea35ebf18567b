// Buses that the rig puts between the driver and the simulated sensor.

import ../sensor { Bus, Write }

pub data Sent { write: Write, answer: Bus.write }

// Notes one gap's writes on their way to the sensor. Reading `Bus.write.calls` at every gap would
// take more memory than a long test has.
pub data Tap { sent: List<Sent> = [] }

pub Tap is Bus {
  fn write(edit self, write: Write) -> Bus.write {
    answer = Bus.write(write)
    @sent.push(Sent { write, answer })
    answer
  }
}

// Refuses this many of the coming writes of focus at once, and passes every other write on.
pub data FaultyLens { refusals: Size = 0 }

pub const stuck_lens = FaultyLens { refusals: Size.largest() }

pub FaultyLens is Bus {
  fn write(edit self, write: Write) -> Bus.write {
    if write is not :focus(_) or @refusals == 0 { return Bus.write(write) }
    @refusals -= 1
    :refused
  }
}
