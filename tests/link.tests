// What happens to images on their way from the simulated sensor to the driver.

import ../sensor { Frame }

// The lags at which no image is given up.
pub type Lag = Int where 0 <= it <= 12

pub data Link {
  // In frames.
  lag: Size = 0,
  lost: Set<Frame> = Set(),
  damaged: Set<Frame> = Set(),

  // The numbers that damaged images arrive with, where those aren't their own.
  wrong_numbers: Map<Frame, Frame> = Map(),

  // The images of earlier frames have arrived or been lost.
  next_frame: Frame = 0,
}

pub data Arrival { number: Frame, is_intact: Bool }

// Returns the next image to arrive, if one has by the time that this many frames have ended.
pub fn Link.next_arrival(edit self, frames_ended: Size) -> Arrival? {
  while @next_frame < frames_ended - @lag {
    frame = @next_frame
    @next_frame += 1
    if @lost.has(frame) { continue }
    number = @wrong_numbers.get(frame) else frame
    return Arrival { number, is_intact: not @damaged.has(frame) }
  }

  none
}

pub fn Link.spoils(self, frame: Frame) -> Bool { @lost.has(frame) or @damaged.has(frame) }
