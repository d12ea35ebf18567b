// A simulated sensor, for trying a program without the hardware.
//
// It runs a frame at a time, through latches as the hardware does, and shares no logic with the
// driver. So its images say what really exposed them, and a label can be checked against that.

pub module

import ./sensor { Bus, Exposure, Focus, Frame, FrameLength, Gain, Label, Write }

// What happens to one write. `late(n)` holds it up until n more frames have begun.
pub type Delivery = on_time | late(u8) | refused

pub type Sensor {
  // The registers, as they were last written.
  exposure: Exposure = sensor.reset_settings.exposure,
  frame_length: FrameLength = sensor.shortest_frame,
  gain: Gain = sensor.reset_settings.gain,
  focus: Focus = sensor.reset_settings.focus,

  // These two wait here for a frame, which is why they take effect later than gain.
  latched_exposure: Exposure = sensor.reset_settings.exposure,
  latched_length: FrameLength = sensor.shortest_frame,

  lens_position: Focus = sensor.reset_settings.focus,
  current: Label,
  is_in_gap: Bool = false,
  room_in_gap: Int = 0,
  deliveries: Deque<Delivery> = Deque(),
  images: Deque<Label> = Deque(),

  // Counts the writes that were sent with no room left in a gap, or outside one.
  pub readonly overruns: Int = 0,
}

// Returns a sensor that has just been reset, and is exposing frame 0.
pub fn Sensor.new() -> Sensor {
  Sensor {
    current: Label {
      frame: 0,
      exposure: sensor.reset_settings.exposure,
      frame_length: sensor.shortest_frame,
      gain: sensor.reset_settings.gain,
      lens: :settled(sensor.reset_settings.focus),
    },
  }
}

// Decides what happens to the coming writes, in order. Any after those are on time.
pub fn Sensor.deliver_next(edit self, deliveries: [Delivery]) {
  for delivery in deliveries { @deliveries.push_back(delivery) }
}

// Runs until the next gap opens, and returns the frame that it ends.
pub fn Sensor.run_to_gap(edit self) -> Frame {
  if @is_in_gap { @begin_frame() }
  @open_gap()
  @current.frame
}

// Returns the oldest image that hasn't been collected, as the settings that really exposed it.
pub fn Sensor.next_image(edit self) -> Label? { @images.pop_front() }

fn Sensor.open_gap(edit self) {
  @images.push_back(@current)
  @is_in_gap = true
  @room_in_gap = sensor.writes_per_gap
}

fn Sensor.begin_frame(edit self) {
  if not @is_in_gap { @open_gap() }
  if Int(@latched_exposure) + sensor.exposure_margin > @latched_length {
    panic("the exposure doesn't fit in its frame")
  }

  start = @lens_position
  @lens_position =
    Focus(Int(@focus).clamp(Int(start) - sensor.lens_speed, Int(start) + sensor.lens_speed))
  @current = Label {
    frame: @current.frame + 1,
    exposure: @latched_exposure,
    frame_length: @latched_length,
    gain: @gain,
    lens: if start == @lens_position { :settled(start) } else { :moving(start, @lens_position) },
  }

  @latched_exposure = @exposure
  @latched_length = @frame_length
  @is_in_gap = false
  @room_in_gap = 0
}

pub Sensor is Bus {
  fn write(edit self, write: Write) -> Bus.write {
    if @room_in_gap > 0 {
      @room_in_gap -= 1
    } else {
      @overruns += 1
      if @is_in_gap { @begin_frame() }
    }

    match @deliveries.pop_front() else :on_time {
      :on_time => {}
      :late(frames) => for _ in 0..frames { @begin_frame() }
      :refused => return :refused
    }

    match write.address() {
      0x0202 => @exposure = write.value()
      0x0204 => @gain = write.value()
      0x0340 => @frame_length = write.value()
      0x0d80 => @focus = write.value()
      else => panic("there's no such register")
    }

    :landed(@current.frame)
  }
}
