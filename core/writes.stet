// Turns the settings that the registers should hold into the writes of one gap.

import ../sensor { Bus, Exposure, Frame, FrameLength, Label, Settings, Write }
import ./history { History }
import ./registers { Registers }
import ./truth

// How many more writes fit in a gap.
pub type Room = Int where 0 <= it <= sensor.writes_per_gap

// The writes at the end of a gap that may have gone into a later one, and so take up room there.
// Only a punctual acknowledgment shows that the writes up to it didn't. `landed` is the frame that
// the last of them landed in, or none if it was refused, since a refusal doesn't say when it was.
pub data Spill { writes: Room = 0, landed: Frame? = none }

// Returns the room that a gap is sure to have, if it's the next one to be served.
pub fn Spill.room_in(self, frame: Frame) -> Room {
  is_over = @landed is some(landed) and landed < frame
  if is_over { sensor.writes_per_gap } else { sensor.writes_per_gap - @writes }
}

// Gain is normally the most urgent write, as it's for the very next frame. A preview frame's gain
// goes last if the other writes are for a request. The preview's focus goes last, so that a lens
// that refuses it can't use up the room that the others need.
pub type Order = gain_first | gain_last | focus_last

// Returns the shortest frame that has room for an exposure.
pub fn frame_length_for(exposure: Exposure) -> FrameLength {
  max(exposure + sensor.exposure_margin, sensor.shortest_frame)
}

// Returns the most urgent write that's still needed, if any is.
//
// Any write may be the last to land in its gap, so each has to leave the exposure inside the frame.
// That's why a frame is stretched before its exposure is written, and shortened afterward.
fn next_write(now: Registers, target: Settings, order: Order) -> Write? {
  frame_length = frame_length_for(target.exposure)
  if now.gain != target.gain and order != :gain_last { return :gain(target.gain) }
  if now.lens.to != target.focus and order != :focus_last { return :focus(target.focus) }
  if now.frame_length < frame_length { return :frame_length(frame_length) }
  if now.exposure != target.exposure { return :exposure(target.exposure) }
  if now.frame_length > frame_length { return :frame_length(frame_length) }
  if now.gain != target.gain { return :gain(target.gain) }
  if now.lens.to != target.focus { return :focus(target.focus) }
  none
}

// Counts the registers that differ from the target.
pub spec fn needed(held: Registers, target: Settings) -> Int {
  (if held.gain == target.gain { 0 } else { 1 })
    + (if held.lens.to == target.focus { 0 } else { 1 })
    + (if held.exposure == target.exposure { 0 } else { 1 })
    + (if held.frame_length == frame_length_for(target.exposure) { 0 } else { 1 })
}

// Whether the registers other than the focus got all of `room` that they needed, starting with the
// gain, and only the room that they left can have spilled.
pub spec fn serves_the_rest(
  before: Registers,
  after: Registers,
  target: Settings,
  room: Int,
  spilled: Int,
) -> Bool {
  wanted = needed(before, Settings { ..target, focus: before.lens.to })
  needed(after, Settings { ..target, focus: after.lens.to }) == max(wanted - room, 0)
    and spilled <= max(room - wanted, 0)
    and after.gain == (if room > 0 { target.gain } else { before.gain })
    and (after.exposure == before.exposure or after.exposure == target.exposure)
    and (after.frame_length == before.frame_length
      or after.frame_length == frame_length_for(target.exposure))
}

// Whether a whole gap has room for the writes that a target needs. It has for any three of the
// four.
pub fn fit_in_a_gap(held: Registers, target: Settings) -> Bool {
  held.gain == target.gain
    or held.lens.to == target.focus
    or held.exposure == target.exposure
    or held.frame_length == frame_length_for(target.exposure)
}

// Brings the registers as near to `target` as the gap that ends `frame` allows, and records what
// lands. A refused write is sent again while there's room. A late one means that the gap is over.
pub fn send(
  edit history: History,
  target: Settings,
  frame: Frame,
  room: Room,
  order: Order = :gain_first,
) -> Spill uses Bus {
  proved require history.last_landing() <= frame
  claim history.log == old history.log + truth.landings(Bus.write.calls)
  claim history.last_landing() <= max(old history.last_landing(), result.landed else frame)
  claim history.first_remembered() <= max(frame - 12, 0)
  claim if result.landed is some(landed) {
    landed > frame and last Bus.write returned answer and answer == :landed(landed)
  }

  claim every label: Label {
    if label.frame <= frame and truth.is_true_label(label, old history.log) {
      truth.is_true_label(label, history.log)
    }
  }

  claim Bus.write.calls.size <= room and result.writes == truth.unplaced(Bus.write.calls, frame)
  claim if result.landed is not none { result.writes > 0 }
  claim every other: Frame {
    truth.writes_in(history.log, other)
      <= truth.writes_in(old history.log, other)
        + if other == frame { room } else if result.landed == other { 1 } else { 0 }
  }

  claim history.latest().exposure == target.exposure
    or history.latest().exposure == (old history).latest().exposure

  claim truth.same_before(old history.log, history.log, frame)
  claim if truth.were_punctual(frame) {
    result == Spill {}
      and needed(history.latest(), target) <= max(needed(old history.latest(), target) - room, 0)
  }

  spec start = old history.latest()
  spec is_focus_last =
    order == :focus_last or (order == :gain_first and start.lens.to == target.focus)
  claim if is_focus_last and truth.were_punctual_but_for_focus(frame) {
    result.landed is none and serves_the_rest(start, history.latest(), target, room, result.writes)
  }

  var spilled = 0
  for sent in 0..room {
    // The log gains only what landed.
    invariant history.log == old history.log + truth.landings(Bus.write.calls)

    // That changes no earlier frame, which is why labels stay true.
    invariant every label: Label {
      if label.frame <= frame and truth.is_true_label(label, old history.log) {
        truth.is_true_label(label, history.log)
      }
    }

    invariant spilled == truth.unplaced(Bus.write.calls, frame) and 0 <= spilled <= sent

    invariant if truth.were_punctual(frame) {
      spilled == 0
        and needed(history.latest(), target) + sent <= needed(old history.latest(), target)
    }

    invariant if is_focus_last and truth.were_punctual_but_for_focus(frame) {
      serves_the_rest(start, history.latest(), target, sent, spilled)
    }

    invariant if start.lens.to == target.focus { history.latest().lens.to == target.focus }

    write = next_write(history.latest(), target, order) else break
    spilled += 1
    :landed(landed) = Bus.write(write) else continue
    if landed < frame { bus_went_backward() }

    proof truth.past_is_final(history.log, truth.Landing { write, frame: landed })
    history.record(write, landed)
    if landed > frame { return Spill { writes: spilled, landed } }
    spilled = 0
  }

  Spill { writes: spilled }
}

// No label could be trusted after this.
pub fn bus_went_backward() -> never { panic("the bus says that a write landed before it was sent") }
