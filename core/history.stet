// A small history of what really reached the sensor, from which frames are labeled.
//
// It's fed by the sensor's acknowledgments, and knows nothing of what the driver meant to happen.
// Only a frame in which a write landed takes up room, so a stall or a quiet spell forgets nothing.

import ../rules/truth { Landing }
import ../sensor { Frame, Label, Write }
import ./registers { Registers }

pub const depth = 16

// What the registers held at the end of `frame`, and of each later one up to the next snapshot.
data Snapshot { frame: Int, registers: Registers }

// A ring, in which `newest` is the position of the latest snapshot.
pub type History {
  snapshots: [Snapshot; depth],
  newest: Int,

  // Every write that was recorded, which only proofs can see.
  pub readonly log: ProofOnly<List<Landing>>,
} where 0 <= newest < depth
  // Each snapshot is for a different frame, so the ring reaches at least `depth` frames back.
  claim every slot in 0..depth {
    @snapshots[slot].frame <= max(@snapshots[@newest].frame - age_of(slot, @newest), -2)
  }

  claim @snapshots[@newest].frame >= -2
  claim truth.exposures_fit(@log)

  // Each snapshot is right for all the frames that it stands for.
  claim every slot in 0..depth {
    every frame: Int {
      if covers(@snapshots, @newest, slot, frame) {
        agrees(@snapshots[slot].registers, @log, frame)
      }
    }
  }

spec fn age_of(slot: Int, newest: Int) -> Int {
  if slot <= newest { newest - slot } else { newest - slot + depth }
}

spec fn covers(snapshots: [Snapshot; depth], newest: Int, slot: Int, frame: Int) -> Bool {
  require 0 <= slot < depth

  next = if slot == depth - 1 { 0 } else { slot + 1 }
  snapshots[slot].frame <= frame and (slot == newest or frame < snapshots[next].frame)
}

// Whether these are the registers that the datasheet gives for the end of a frame.
pub spec fn agrees(held: Registers, log: [Landing], frame: Int) -> Bool {
  held.exposure == truth.exposure_by(log, frame)
    and held.frame_length == truth.frame_length_by(log, frame)
    and held.gain == truth.gain_by(log, frame)
    and held.lens.to == truth.focus_by(log, frame)
    and held.lens.exact_position(frame + 1) == truth.lens_by(log, frame)
    and (held.lens.start <= frame + 1 or held.lens.from == held.lens.to)
}

// The latest frame that a write has landed in, or less than 0 if none has.
pub spec fn History.last_landing(self) -> Int { @snapshots[@newest].frame }

// Every frame from this one on can be labeled. A label looks two frames back.
pub spec fn History.first_remembered(self) -> Int {
  @snapshots[if @newest == depth - 1 { 0 } else { @newest + 1 }].frame + 2
}

pub fn History.new() -> History {
  claim result.log == [] and result.last_landing() < 0

  prove every frame: Int { agrees(registers.at_reset, [], frame) } by { lens_starts_at_rest(frame) }

  // Frame 0 takes its exposure from the end of frame -2.
  History {
    snapshots: [Snapshot { frame: -2, registers: registers.at_reset }; depth],
    newest: 0,
    log: proof_only([]),
  }
}

fn History.snapshot(self, age: Int) -> read Snapshot {
  require 0 <= age < depth

  @snapshots[if age <= @newest { @newest - age } else { @newest - age + depth }]
}

// What the registers hold now.
pub fn History.latest(self) -> Registers {
  claim result.exposure + sensor.exposure_margin <= result.frame_length
  claim every frame: Int {
    if frame >= @last_landing() { agrees(result, @log, frame) }
  }

  prove covers(@snapshots, @newest, @newest, @last_landing())

  @snapshot(0).registers
}

// What the registers held as a frame began, if no write has landed in a later one.
pub fn History.at_start_of(self, frame: Frame) -> Registers {
  proved require @last_landing() <= frame
  claim agrees(result, @log, frame - 1)

  @snapshot(if @snapshot(0).frame == frame { 1 } else { 0 }).registers
}

// Writes have to be recorded in the order that they landed.
pub fn History.record(edit self, write: Write, landed: Frame) {
  require landed >= @snapshot(0).frame
  proved require @latest().has_room_after(write)
  claim @log == old @log + [Landing { write, frame: landed }] and @last_landing() == landed
  claim @latest() == (old self).latest().after(write, landed)

  // However late a write is, it pushes out only one snapshot.
  claim @first_remembered() <= max((old self).last_landing() - (depth - 4), 0)
  claim never allocates

  held = @latest()
  snapshot = Snapshot { frame: landed, registers: held.after(write, landed) }
  spec landing = Landing { write, frame: landed }

  // The new snapshot is right from this frame on, and the older ones are still right before it.
  prove every frame: Int {
    if frame >= landed { agrees(snapshot.registers, @log + [landing], frame) }
  } by {
    if frame >= landed {
      write_changes_later_frames(held, snapshot.registers, @log, landing, frame)
    }
  }

  prove every slot in 0..depth {
    every frame: Int {
      if frame < landed and covers(@snapshots, @newest, slot, frame) {
        agrees(@snapshots[slot].registers, @log + [landing], frame)
      }
    }
  }

  @log = proof_only(@log + [landing])
  if landed > @snapshots[@newest].frame { @newest = (@newest + 1) % depth }
  @snapshots[@newest] = snapshot
}

// Returns what the registers held at the end of a frame, or none if that has been forgotten.
pub fn History.at_end_of(self, frame: Int) -> Registers? {
  claim if result is some(held) { agrees(held, @log, frame) }
  claim if frame >= max(@last_landing() - (depth - 1), -2) { result is not none }
  claim if frame >= @first_remembered() - 2 { result is not none }

  for age in 0..depth {
    snapshot = @snapshot(age)
    if snapshot.frame <= frame { return snapshot.registers }
  }

  none
}

// Returns a frame's label, or none if the frame is too old. For a frame that hasn't begun, it's the
// label that the frame will have if nothing more is written.
pub fn History.label(self, frame: Frame) -> Label? {
  claim if result is some(label) { label.frame == frame and truth.is_true_label(label, @log) }
  claim if frame >= @last_landing() - (depth - 3) { result is not none }
  claim if frame >= @first_remembered() { result is not none }

  two_before = try @at_end_of(frame - 2)
  one_before = try @at_end_of(frame - 1)
  Label {
    frame,
    exposure: two_before.exposure,
    frame_length: two_before.frame_length,
    gain: one_before.gain,
    lens: one_before.lens.during(frame),
  }
}

proof fn lens_starts_at_rest(frame: Int) {
  claim truth.lens_by([], frame) == sensor.reset_settings.focus
  decreases max(frame + 1, 0)

  if frame >= 0 { lens_starts_at_rest(frame - 1) }
}

proof fn write_changes_later_frames(
  before: Registers,
  after: Registers,
  log: [Landing],
  landing: Landing,
  frame: Int,
) {
  require landing.frame <= frame <= Int.max_value(),
    after == before.after(landing.write, landing.frame)
  require every later: Int {
    if later >= landing.frame { agrees(before, log, later) }
  }

  claim agrees(after, log + [landing], frame)
  decreases frame - landing.frame

  prove agrees(before, log, frame)

  if frame > landing.frame {
    write_changes_later_frames(before, after, log, landing, frame - 1)
  }
}
