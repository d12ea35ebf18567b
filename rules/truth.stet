// What the datasheet says a frame is exposed with, given every write that has landed since the
// reset. The claims about labels are stated in these terms, and none of this is compiled.

import ../sensor { Bus, Frame, Label, Settings, Write }

pub data Landing { write: Write, frame: Frame }

// The writes that the sensor acknowledged, out of some calls of the bus.
pub spec fn landings(calls: [CallOf<Bus.write>]) -> [Landing] {
  last = calls.last() else return []
  earlier = landings(calls[..calls.size - 1])
  some(:landed(frame)) = last.result else return earlier
  earlier + [Landing { write: last.args.write, frame }]
}

// Whether every write so far was acknowledged in `frame`.
pub spec fn were_punctual(frame: Int) -> Bool {
  every Bus.write(_) returned answer { answer is :landed(landed) and landed == frame }
}

// Whether every write so far was acknowledged in `frame`, or was a focus that was refused.
pub spec fn were_punctual_but_for_focus(frame: Int) -> Bool {
  every Bus.write(write) returned answer {
    if answer is :landed(landed) { landed == frame } else { write is :focus(_) }
  }
}

// Counts the calls since the last write that was acknowledged in `frame`. For all that the answers
// show, these may have gone into a later gap.
pub spec fn unplaced(calls: [CallOf<Bus.write>], frame: Int) -> Int {
  last = calls.last() else return 0
  if last.result is some(:landed(landed)) and landed == frame { return 0 }
  unplaced(calls[..calls.size - 1], frame) + 1
}

// Counts the writes that landed in a frame, in its gap or before it.
pub spec fn writes_in(log: [Landing], frame: Int) -> Int {
  log.count(landing => landing.frame == frame)
}

// Each of these four is a register's value at the end of a frame.

pub spec fn exposure_by(log: [Landing], frame: Int) -> Int {
  last = log.last() else return sensor.reset_settings.exposure
  if last.frame <= frame and last.write is :exposure(value) { return value }
  exposure_by(log[..log.size - 1], frame)
}

pub spec fn frame_length_by(log: [Landing], frame: Int) -> Int {
  last = log.last() else return sensor.shortest_frame
  if last.frame <= frame and last.write is :frame_length(value) { return value }
  frame_length_by(log[..log.size - 1], frame)
}

pub spec fn gain_by(log: [Landing], frame: Int) -> Int {
  last = log.last() else return sensor.reset_settings.gain
  if last.frame <= frame and last.write is :gain(value) { return value }
  gain_by(log[..log.size - 1], frame)
}

pub spec fn focus_by(log: [Landing], frame: Int) -> Int {
  last = log.last() else return sensor.reset_settings.focus
  if last.frame <= frame and last.write is :focus(value) { return value }
  focus_by(log[..log.size - 1], frame)
}

// Where the lens is at the end of a frame. In each frame it heads for the focus that was last
// written before that frame began.
pub spec fn lens_by(log: [Landing], frame: Int) -> Int {
  decreases max(frame + 1, 0)

  if frame < 0 { return sensor.reset_settings.focus }
  toward(lens_by(log, frame - 1), focus_by(log, frame - 1), sensor.lens_speed)
}

pub spec fn toward(from: Int, to: Int, reach: Int) -> Int {
  max(from - reach, min(to, from + reach))
}

pub spec fn is_true_label(label: Label, log: [Landing]) -> Bool {
  start = lens_by(log, label.frame - 1)
  end = lens_by(log, label.frame)
  label.exposure == exposure_by(log, label.frame - 2)
    and label.frame_length == frame_length_by(log, label.frame - 2)
    and label.gain == gain_by(log, label.frame - 1)
    and match label.lens {
      :settled(position) => position == start and position == end
      :moving(from, to) => from == start and to == end and from != to
    }
}

pub spec fn has_settings(label: Label, wanted: Settings) -> Bool {
  label.exposure == wanted.exposure
    and label.gain == wanted.gain
    and label.lens is :settled(position)
    and position == wanted.focus
}

// Whether a frame can have these settings, as the gap of frame `now` opens. For a later frame, the
// lens has to be able to get there in time. For the next frame, only the gain may still be wrong.
pub spec fn can_have(frame: Int, wanted: Settings, log: [Landing], now: Int) -> Bool {
  if frame >= now + 2 {
    return toward(lens_by(log, now), wanted.focus, (frame - now - 1) * sensor.lens_speed)
      == wanted.focus
  }

  exposure_by(log, frame - 2) == wanted.exposure
    and (frame == now + 1 or gain_by(log, frame - 1) == wanted.gain)
    and lens_by(log, frame - 1) == wanted.focus
    and lens_by(log, frame) == wanted.focus
}

// This is about every frame, past or future, whether or not anyone asks for its label.
pub spec fn exposures_fit(log: [Landing]) -> Bool {
  every frame: Int {
    exposure_by(log, frame) + sensor.exposure_margin <= frame_length_by(log, frame)
  }
}

// Whether two logs give the same frames, as far as a write that lands in `frame` can't reach.
pub spec fn same_before(a: [Landing], b: [Landing], frame: Int) -> Bool {
  every earlier: Int {
    if earlier <= frame {
      lens_by(a, earlier) == lens_by(b, earlier)
        and if earlier < frame {
          exposure_by(a, earlier) == exposure_by(b, earlier)
            and gain_by(a, earlier) == gain_by(b, earlier)
        }
    }
  }
}

// A write doesn't change the frames before it, so their labels stay true.
pub proof fn past_is_final(log: [Landing], later: Landing) {
  claim same_before(log, log + [later], later.frame)
}
