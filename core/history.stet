// A small history of what really reached the sensor, from which frames are labeled.
//
// It's fed by the sensor's acknowledgments, and knows nothing of what the driver meant to happen.
// Only a frame in which a write landed takes up room, so a stall or a quiet spell forgets nothing.

import ../sensor { Frame, Label, Write }
import ./registers { Registers }

pub const depth = 16

// What the registers held at the end of `frame`, and of each later one up to the next snapshot.
data Snapshot { frame: Int, registers: Registers }

// A ring, in which `newest` is the position of the latest snapshot.
pub type History { snapshots: [Snapshot; depth], newest: Int } where 0 <= newest < depth

pub fn History.new() -> History {
  // Frame 0 takes its exposure from the end of frame -2.
  History { snapshots: [Snapshot { frame: -2, registers: registers.at_reset }; depth], newest: 0 }
}

fn History.snapshot(self, age: Int) -> read Snapshot {
  require 0 <= age < depth

  @snapshots[if age <= @newest { @newest - age } else { @newest - age + depth }]
}

// What the registers hold now.
pub fn History.latest(self) -> Registers { @snapshot(0).registers }

// Writes have to be recorded in the order that they landed.
pub fn History.record(edit self, write: Write, landed: Frame) {
  require landed >= @snapshot(0).frame

  snapshot = Snapshot { frame: landed, registers: @latest().after(write, landed) }
  if landed > @snapshot(0).frame { @newest = (@newest + 1) % depth }
  @snapshots[@newest] = snapshot
}

// Returns what the registers held at the end of a frame, or none if that has been forgotten.
fn History.at_end_of(self, frame: Int) -> Registers? {
  for age in 0..depth {
    snapshot = @snapshot(age)
    if snapshot.frame <= frame { return snapshot.registers }
  }

  none
}

// Returns a frame's label, or none if the frame is too old. For a frame that hasn't begun, it's the
// label that the frame will have if nothing more is written.
pub fn History.label(self, frame: Frame) -> Label? {
  two_before = try @at_end_of(frame - 2)
  one_before = try @at_end_of(frame - 1)
  Label {
    frame,
    exposure: two_before.exposure,
    frame_length: two_before.frame_length,
    gain: one_before.gain,
    lens: one_before.lens.during(frame),
  }
}
