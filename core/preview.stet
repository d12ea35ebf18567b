// Gives the preview the frames and the room that requests leave.
//
// A preview frame takes two gaps: one for its exposure, and the next for its gain. As in
// schedule.stet, `now` is the frame whose gap is being served.

import ../sensor { Frame, Gain, Settings }
import ./history { History }
import ./registers { PlannedFrame, Registers }
import ./schedule { Demand }
import ./writes { Order }

// A preview frame whose exposure has landed, perhaps too late for it, and the settings that it came
// from.
pub data SetUp { frame: PlannedFrame, settings: Settings }

// `wanted` is none while the preview is off. `set_up` is from the last gap that was served.
pub data Preview { wanted: Settings? = none, set_up: SetUp? = none }

// What the registers should hold when a gap ends, and how to get there.
pub data Plan { target: Settings, order: Order }

// Adds the preview's writes to `base`, which is the target that the requests have for this gap. The
// gain is for the next frame and the exposure for the one after, so a request decides whichever its
// frame needs. The lens is only the preview's while no request needs a frame.
pub fn Preview.plan(self, base: Settings, demand: Demand, history: History, now: Frame) -> Plan {
  proved require history.last_landing() <= now
  proved require writes.needed(history.latest(), base) <= sensor.writes_per_gap
  proved require demand == :later_frame or base.focus == history.latest().lens.to

  // The preview never takes what a request needs, or asks for more than a gap can hold.
  claim if demand.has_next_frame {
    result.target.gain == base.gain and result.order == :gain_exposure_focus
  }

  claim if demand.has_next_frame or demand.needs_later_frame { result.target.focus == base.focus }
  claim if demand.needs_later_frame { result.target.exposure == base.exposure }
  claim writes.needed(history.latest(), result.target) <= sensor.writes_per_gap

  held = history.latest()
  wanted = @wanted else base
  gain = @due_gain(history, now) else base.gain
  match demand {
    :next_and_later => Plan { target: base, order: :gain_exposure_focus }
    :next_frame => Plan {
      target: Settings { ..base, exposure: wanted.exposure },
      order: :gain_exposure_focus,
    }
    :later_frame => {
      // The preview's gain goes after the request's writes, if they leave room for it.
      var target = Settings { ..base, gain }
      if not writes.fit_in_a_gap(held, target) { target.gain = base.gain }
      Plan { target, order: :focus_exposure_gain }
    }
    :no_frame => {
      // Putting off the exposure just repeats a frame, where putting off the gain would flash. The
      // focus goes last, so that a lens that refuses it can't use up the others' room.
      var target = Settings { ..wanted, gain }
      if not writes.fit_in_a_gap(held, target) { target.exposure = held.exposure }
      Plan { target, order: :gain_exposure_focus }
    }
  }
}

// Returns the gain that the preview needs for the next frame, if that has the exposure to go with
// it. After skipped gaps the gain is overdue, and is only wanted if the preview is still on.
fn Preview.due_gain(self, history: History, now: Frame) -> Gain? {
  proved require history.last_landing() <= now

  set_up = try @set_up
  if set_up.frame <= now and @wanted is none { return none }
  exposure = history.at_start_of(now).exposure
  if exposure == set_up.settings.exposure { set_up.settings.gain } else { none }
}

// Returns the preview frame that a gap has set up, given what the registers hold after it.
pub fn Preview.set_up_by(self, demand: Demand, held: Registers, now: Frame) -> SetUp? {
  wanted = try @wanted
  if demand.needs_later_frame { return none }
  if held.exposure == wanted.exposure { return SetUp { frame: now + 2, settings: wanted } }

  // The new exposure hasn't landed, so this frame repeats the one before. If that's a picture, its
  // gain is already in place.
  if demand.has_next_frame { return none }
  SetUp { frame: now + 2, settings: (try @set_up).settings }
}
