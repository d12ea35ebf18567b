// What the sensor holds at one moment, and how a write changes that.

import ../rules/truth
import ../sensor { Exposure, Focus, Frame, FrameLength, Gain, Lens, Write }

// The frames that the lens needs to cross its whole range.
const longest_travel = 4

// A request is booked at most this many frames ahead, which is when the lens has furthest to go.
pub const longest_lead = longest_travel + 1

// The driver looks ahead, so near the end of the stream it plans for frames that will never come.
pub type PlannedFrame = Int where 0 <= it <= Size.largest() + longest_lead

// The lens's latest move, which sets off as frame `start` begins.
pub data Travel { from: Focus, to: Focus, start: PlannedFrame }

pub spec fn Travel.exact_position(self, frame: Int) -> Int {
  truth.toward(@from, @to, max(frame - @start, 0) * sensor.lens_speed)
}

// Returns where the lens is as a frame begins.
fn Travel.position(self, frame: Int) -> Focus {
  require frame >= 0
  claim result == @exact_position(frame)

  reach = (frame - @start).clamp(0, longest_travel) * sensor.lens_speed
  Focus(Int(@to).clamp(Int(@from) - reach, Int(@from) + reach))
}

pub fn Travel.during(self, frame: PlannedFrame) -> Lens {
  position = @position(frame)
  if position == @to { :settled(position) } else { :moving(position, @position(frame + 1)) }
}

// Returns the first frame that the lens is still for.
pub fn Travel.first_settled_frame(self) -> Int {
  @start + (Int(@to) - Int(@from)).abs().ceil_div(sensor.lens_speed)
}

// Returns the move that follows if a write of `focus` lands in the given frame.
pub fn Travel.redirected(self, focus: Focus, landed: Frame) -> Travel {
  Travel { from: @position(landed + 1), to: focus, start: landed + 1 }
}

pub data Registers { exposure: Exposure, frame_length: FrameLength, gain: Gain, lens: Travel }

pub const at_reset = Registers {
  exposure: sensor.reset_settings.exposure,
  frame_length: sensor.shortest_frame,
  gain: sensor.reset_settings.gain,
  lens: Travel { from: sensor.reset_settings.focus, to: sensor.reset_settings.focus, start: 0 },
}

pub fn Registers.after(self, write: Write, landed: Frame) -> Registers {
  match write {
    :exposure(exposure) => Registers { ..self, exposure }
    :frame_length(frame_length) => Registers { ..self, frame_length }
    :gain(gain) => Registers { ..self, gain }
    :focus(focus) => Registers { ..self, lens: @lens.redirected(focus, landed) }
  }
}

// Whether the exposure would fit in the frame if this write were the last to land.
pub spec fn Registers.has_room_after(self, write: Write) -> Bool {
  exposure = if write is :exposure(lines) { lines } else { @exposure }
  frame_length = if write is :frame_length(lines) { lines } else { @frame_length }
  exposure + sensor.exposure_margin <= frame_length
}
