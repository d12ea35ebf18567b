// The sensor's datasheet: its registers, their delays, and the bus that reaches them.
//
// After a reset the sensor streams frames, numbered from 0. Each frame ends with a short gap, which
// is where registers should be written. A write that lands in frame n, in its gap or before it,
// takes effect like this:
//
//   exposure and frame length   from frame n + 2
//   gain                        from frame n + 1
//   focus                       the lens sets off in frame n + 1, and travels `lens_speed` a frame
//
// Times are counted in lines, and a line takes 10 microseconds.

pub module

pub const writes_per_gap = 3

// The frame length at the full rate of 30 frames a second.
pub const shortest_frame = 3333

// A frame has to be at least this many lines longer than its exposure.
pub const exposure_margin = 8

// How many focus steps the lens travels in one frame.
pub const lens_speed = 256

// A frame's number, which doesn't wrap around.
pub type Frame = Size

pub type FrameLength = u16 where it >= shortest_frame
pub type Exposure = u16 where 1 <= it <= 0xffff - exposure_margin

// In sixteenths, so from 1x to 16x.
pub type Gain = u16 where 16 <= it <= 256

// The lens's position in steps, where 0 is infinity.
pub type Focus = u16 where it <= 1023

// What a picture is asked to be taken with.
pub data Settings { exposure: Exposure, gain: Gain, focus: Focus }

// What the registers hold after a reset. The frame length is then `shortest_frame`.
pub const reset_settings: Settings = Settings { exposure: 1000, gain: 16, focus: 0 }

// Where the lens was during a frame. If it moved, these are its positions at the start and the end.
pub type Lens = settled(Focus) | moving(Focus, Focus)

// What a frame was really taken with.
pub data Label {
  frame: Frame,
  exposure: Exposure,
  frame_length: FrameLength,
  gain: Gain,
  lens: Lens,
}

pub type Write = exposure(Exposure) | frame_length(FrameLength) | gain(Gain) | focus(Focus)

pub fn Write.address(self) -> u16 {
  match self {
    :exposure(_) => 0x0202
    :gain(_) => 0x0204
    :frame_length(_) => 0x0340
    :focus(_) => 0x0d80
  }
}

pub fn Write.value(self) -> u16 {
  match self {
    :exposure(lines) => lines
    :gain(sixteenths) => sixteenths
    :frame_length(lines) => lines
    :focus(position) => position
  }
}

// The platform provides this. Labels are only as truthful as its answers.
pub port Bus {
  // Sends one write, and returns once it's over. `landed` has the frame that the sensor was in when
  // it took the value. `refused` means that the register wasn't changed. It can't sleep or wait, so
  // poll for the acknowledgment, or block in C.
  write(write: Write) -> landed(Frame) | refused
}
