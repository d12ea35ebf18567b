// Turns the settings that the registers should hold into the writes of one gap.

import ../rules/truth
import ../sensor { Bus, Exposure, Frame, FrameLength, Label, Settings, Write }
import ./history { History }
import ./registers { PlannedFrame, Registers }

// How many more writes fit in a gap.
pub type Room = Int where 0 <= it <= sensor.writes_per_gap

// The writes at the end of a gap that may have gone into a later one, and so take up room there.
// Only a punctual acknowledgment shows that the writes up to it didn't. `landed` is the frame that
// the last of them landed in, or none if it was refused, since a refusal doesn't say when it was.
pub data Spill { writes: Room = 0, landed: Frame? = none }

// Returns the room that a gap is sure to have, if it's the next one to be served.
pub fn Spill.room_in(self, frame: PlannedFrame) -> Room {
  is_over = @landed is some(landed) and landed < frame
  if is_over { sensor.writes_per_gap } else { sensor.writes_per_gap - @writes }
}

// The order of a gap's writes, in which the frame length goes with the exposure. If the room runs
// out, the last ones miss the gap.
pub type Order = gain_exposure_focus | focus_exposure_gain

// Returns the shortest frame that has room for an exposure.
pub fn frame_length_for(exposure: Exposure) -> FrameLength {
  max(exposure + sensor.exposure_margin, sensor.shortest_frame)
}

// Returns the most urgent write that's still needed, if any is.
fn next_write(held: Registers, target: Settings, order: Order) -> Write? {
  match order {
    :gain_exposure_focus =>
      gain_write(held, target) else exposure_write(held, target) else focus_write(held, target)
    :focus_exposure_gain =>
      focus_write(held, target) else exposure_write(held, target) else gain_write(held, target)
  }
}

fn gain_write(held: Registers, target: Settings) -> Write? {
  if held.gain == target.gain { none } else { :gain(target.gain) }
}

fn focus_write(held: Registers, target: Settings) -> Write? {
  if held.lens.to == target.focus { none } else { :focus(target.focus) }
}

// Any write may be the last to land in its gap, so each has to leave the exposure inside the frame.
// That's why a frame is stretched before its exposure is written, and shortened afterward.
fn exposure_write(held: Registers, target: Settings) -> Write? {
  frame_length = frame_length_for(target.exposure)
  if held.frame_length < frame_length { return :frame_length(frame_length) }
  if held.exposure != target.exposure { return :exposure(target.exposure) }
  if held.frame_length > frame_length { return :frame_length(frame_length) }
  none
}

// Counts the registers that differ from the target.
pub spec fn needed(held: Registers, target: Settings) -> Int {
  (if held.gain == target.gain { 0 } else { 1 })
    + (if held.lens.to == target.focus { 0 } else { 1 })
    + (if held.exposure == target.exposure { 0 } else { 1 })
    + (if held.frame_length == frame_length_for(target.exposure) { 0 } else { 1 })
}

// Whether the registers other than the focus got all of `room` that they needed, starting with the
// gain, and only the room that they left can have spilled.
pub spec fn serves_the_rest(
  before: Registers,
  after: Registers,
  target: Settings,
  room: Int,
  spilled: Int,
) -> Bool {
  wanted = needed(before, Settings { ..target, focus: before.lens.to })
  needed(after, Settings { ..target, focus: after.lens.to }) == max(wanted - room, 0)
    and spilled <= max(room - wanted, 0)
    and after.gain == (if room > 0 { target.gain } else { before.gain })
    and (after.exposure == before.exposure or after.exposure == target.exposure)
    and (after.frame_length == before.frame_length
      or after.frame_length == frame_length_for(target.exposure))
}

// Whether a whole gap has room for the writes that a target needs. It has for any three of the
// four.
pub fn fit_in_a_gap(held: Registers, target: Settings) -> Bool {
  held.gain == target.gain
    or held.lens.to == target.focus
    or held.exposure == target.exposure
    or held.frame_length == frame_length_for(target.exposure)
}

// Brings the registers as near to `target` as the gap that ends `frame` allows, and records what
// lands. A refused write is sent again while there's room. A late one means that the gap is over.
pub fn send(
  edit history: History,
  target: Settings,
  frame: Frame,
  room: Room,
  order: Order,
) -> Spill uses Bus {
  proved require history.last_landing() <= frame
  claim history.log == old history.log + truth.landings(Bus.write.calls)
  claim history.last_landing() <= max(old history.last_landing(), result.landed else frame)
  claim history.first_remembered() <= max(frame - 12, 0)
  claim if result.landed is some(landed) {
    landed > frame and last Bus.write returned answer and answer == :landed(landed)
  }

  claim every label: Label {
    if label.frame <= frame and truth.is_true_label(label, old history.log) {
      truth.is_true_label(label, history.log)
    }
  }

  claim Bus.write.calls.size <= room and result.writes == truth.unplaced(Bus.write.calls, frame)
  claim result.writes <= room
  claim if result.landed is not none { result.writes > 0 }
  claim every other: Frame {
    truth.writes_in(history.log, other)
      <= truth.writes_in(old history.log, other)
        + if other == frame { room } else if result.landed == other { 1 } else { 0 }
  }

  claim history.latest().exposure == target.exposure
    or history.latest().exposure == (old history).latest().exposure

  claim truth.same_before(old history.log, history.log, frame)
  claim if truth.were_punctual(frame) {
    result == Spill {}
      and needed(history.latest(), target) <= max(needed(old history.latest(), target) - room, 0)
  }

  // A focus that goes last can't use up the others' room, however often it's refused.
  spec start = old history.latest()
  claim if order == :gain_exposure_focus and truth.were_punctual_but_for_focus(frame) {
    result.landed is none and serves_the_rest(start, history.latest(), target, room, result.writes)
  }

  var spilled = 0
  for sent in 0..room {
    // The log gains only what landed.
    invariant history.log == old history.log + truth.landings(Bus.write.calls)

    // That changes no earlier frame, which is why labels stay true.
    invariant every label: Label {
      if label.frame <= frame and truth.is_true_label(label, old history.log) {
        truth.is_true_label(label, history.log)
      }
    }

    invariant spilled == truth.unplaced(Bus.write.calls, frame) and 0 <= spilled <= sent

    invariant if truth.were_punctual(frame) {
      spilled == 0
        and needed(history.latest(), target) + sent <= needed(old history.latest(), target)
    }

    invariant if order == :gain_exposure_focus and truth.were_punctual_but_for_focus(frame) {
      serves_the_rest(start, history.latest(), target, sent, spilled)
    }

    write = next_write(history.latest(), target, order) else break
    spilled += 1
    :landed(landed) = Bus.write(write) else continue
    if landed < frame { bus_went_backward() }

    proof truth.past_is_final(history.log, truth.Landing { write, frame: landed })
    history.record(write, landed)
    if landed > frame { return Spill { writes: spilled, landed } }
    spilled = 0
  }

  Spill { writes: spilled }
}

// No label could be trusted after this.
pub fn bus_went_backward() -> never { panic("the bus says that a write landed before it was sent") }
