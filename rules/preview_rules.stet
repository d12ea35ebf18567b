// What a gap owes the preview, and what follows from several gaps in a row. A clean gap owes the
// most. A stuck lens, which refuses its writes, can leave any gap short of room, and so owing less.
// The claims about the preview are stated in these terms, and none of this is compiled.

import ../core/history { History }
import ../core/preview { Preview }
import ../core/queue { Queue }
import ../core/schedule
import ../core/writes { Room }
import ../sensor { Frame, Settings }
import ./attempts { is_booked, leaves_free }
import ./truth { Landing }

// The preview and the writes that have landed as a gap opens, and the room that the gap has. Below,
// `before` is the start of the gap of frame `now`, and `after` is the start of the next.
pub spec data GapStart { preview: Preview, log: [Landing], room: Int }

// Whether a frame has the exposure and the gain of these settings.
spec fn shows(log: [Landing], frame: Int, settings: Settings) -> Bool {
  truth.exposure_by(log, frame - 2) == settings.exposure
    and truth.gain_by(log, frame - 1) == settings.gain
}

// Whether frame now + 1 gets its gain, if it was set up and has its exposure. That's owed even if
// the preview has been replaced or stopped.
spec fn completes_a_frame(before: GapStart, after: GapStart, now: Int) -> Bool {
  set_up = before.preview.set_up else return true
  if set_up.frame == now + 1
      and truth.exposure_by(before.log, now - 1) == set_up.settings.exposure {
    shows(after.log, now + 1, set_up.settings)
  }
}

// Whether a clean gap did all that it should. `queue` has the bookings after it.
pub spec fn hold_in_clean_gap(before: GapStart, after: GapStart, queue: Queue, now: Int) -> Bool {
  sets_up_a_frame(before, after, queue, now)
    and (completes_a_frame(before, after, now) or is_displaced(before, after, queue, now))
    and if before.preview.wanted is some(wanted) and leaves_free(queue, now + 1) {
      truth.focus_by(after.log, now) == wanted.focus
        and truth.focus_by(after.log, now + 1) == wanted.focus
    }
}

// Unless requests need it, frame now + 2 gets the preview's exposure, and is due its gain. If that
// would take a fourth write, the frame repeats the one before.
spec fn sets_up_a_frame(before: GapStart, after: GapStart, queue: Queue, now: Int) -> Bool {
  wanted = before.preview.wanted else return after.preview.set_up is none
  set_up = after.preview.set_up else return not leaves_free(queue, now + 2)
  needs_four_writes = truth.gain_by(after.log, now) != truth.gain_by(before.log, now)
    and truth.focus_by(after.log, now) != truth.focus_by(before.log, now)
    and wanted.exposure != truth.exposure_by(before.log, now)
    and max(wanted.exposure + sensor.exposure_margin, sensor.shortest_frame)
      != truth.frame_length_by(before.log, now)

  leaves_free(queue, now + 2)
    and set_up.frame == now + 2
    and truth.exposure_by(after.log, now) == set_up.settings.exposure
    and if needs_four_writes {
      shows(after.log, now + 1, set_up.settings)
    } else {
      set_up.settings == wanted
    }
}

// Whether a request took frame now + 1, or took the room for its gain with three writes of its own.
spec fn is_displaced(before: GapStart, after: GapStart, queue: Queue, now: Int) -> Bool {
  is_gap_filled = not leaves_free(queue, now + 2)
    and truth.focus_by(after.log, now) != truth.focus_by(before.log, now)
    and truth.exposure_by(after.log, now) != truth.exposure_by(before.log, now)
    and truth.frame_length_by(after.log, now) != truth.frame_length_by(before.log, now)

  is_booked(queue, now + 1) or is_gap_filled
}

// Whether a gap that no request needed did all that it should, though its focus may have been
// refused.
pub spec fn hold_with_stuck_lens(before: GapStart, after: GapStart, now: Int) -> Bool {
  leaves_room_for_gain(before, after, now)
    and (completes_a_frame(before, after, now) or before.room == 0)
    and if before.preview.wanted is some(wanted) {
      left = gaps_to_recover(before, wanted, now)
      gaps_to_recover(after, wanted, now + 1) <= max(left - 1, 1)
        and if left == 1 { shows(after.log, now + 1, wanted) }
    }
}

// A gap that gives the preview a new exposure sets up its frame, and leaves room for its gain.
spec fn leaves_room_for_gain(before: GapStart, after: GapStart, now: Int) -> Bool {
  exposure = truth.exposure_by(after.log, now)
  if before.preview.wanted is some(wanted) and exposure != truth.exposure_by(before.log, now) {
    after.room > 0
      and exposure == wanted.exposure
      and after.preview.set_up is some(set_up)
      and set_up.frame == now + 2
      and set_up.settings == wanted
  }
}

// A limit on the gaps, from that of frame `now` on, before every frame has the wanted exposure and
// gain. Each gap uses one up.
spec fn gaps_to_recover(start: GapStart, wanted: Settings, now: Int) -> Int {
  room = start.room
  gain = truth.gain_by(start.log, now)
  set_up = start.preview.set_up
  if set_up?.settings == wanted and truth.exposure_by(start.log, now - 1) == wanted.exposure {
    return if room > 0 or gain == wanted.gain { 1 } else { 2 }
  }

  owes_a_gain = set_up is some(owed) and owed.settings.gain != gain
  has_length = truth.frame_length_by(start.log, now) == writes.frame_length_for(wanted.exposure)
  gets_exposure = truth.exposure_by(start.log, now) == wanted.exposure
    or (room >= 2 and not owes_a_gain)
    or (room == 3 and has_length)
  if gets_exposure { return 3 }

  // A gap with no room is followed by a whole one. That may need four writes, and so put off the
  // exposure, and then its refusals leave a short one.
  if room == 0 { 6 } else if room == 3 { 5 } else { 4 }
}

// The preview's plan keeps the rules of a clean gap if its writes all land, and those of a stuck
// lens if only the focus can have missed out.
pub proof fn plan_keeps_them(
  preview: Preview,
  base: Settings,
  queue: Queue,
  before: History,
  after: History,
  room: Room,
  spilled: Room,
  now: Frame,
) {
  require before.last_landing() <= now, truth.same_before(before.log, after.log, now)
  require schedule.is_target(base, queue, before.latest(), now)
  require writes.needed(before.latest(), base) <= sensor.writes_per_gap
  require if preview.set_up is some(set_up) { set_up.settings.exposure == before.latest().exposure }

  spec demand = schedule.demand(queue, now)
  spec target = preview.plan(base, demand, before, now).target
  spec next = Preview { ..preview, set_up: preview.set_up_by(demand, after.latest(), now) }
  spec start = GapStart { preview, log: before.log, room }
  spec end = GapStart { preview: next, log: after.log, room: sensor.writes_per_gap - spilled }
  claim if after.last_landing() <= now and writes.needed(after.latest(), target) == 0 {
    hold_in_clean_gap(start, end, queue, now)
  }

  claim if after.last_landing() <= now
      and demand == :no_frame
      and writes.serves_the_rest(before.latest(), after.latest(), target, room, spilled) {
    hold_with_stuck_lens(start, end, now)
  }
}

// The rest is about gaps in a row, of which `gaps[0]` is the start of that of frame n.

// The preview frame that the first gap made has both halves of one setting, unless a request
// displaced it.
pub proof fn clean_gaps_keep_a_pair(gaps: [GapStart; 3], first: Queue, second: Queue, n: Int) {
  require gaps[0].preview.wanted is not none, leaves_free(first, n + 2)
  require hold_in_clean_gap(gaps[0], gaps[1], first, n)
  require hold_in_clean_gap(gaps[1], gaps[2], second, n + 1)
  claim gaps[1].preview.set_up is some(set_up)
    and (shows(gaps[2].log, n + 2, set_up.settings)
      or is_displaced(gaps[1], gaps[2], second, n + 1))
}

// A new exposure from the first gap has its own gain, even if the preview was replaced or stopped
// in between.
pub proof fn stuck_lens_keeps_a_pair(gaps: [GapStart; 3], n: Int) {
  require truth.exposure_by(gaps[1].log, n) != truth.exposure_by(gaps[0].log, n)
  require hold_with_stuck_lens(gaps[0], gaps[1], n)
  require hold_with_stuck_lens(gaps[1], gaps[2], n + 1)
  claim if gaps[0].preview.wanted is some(wanted) { shows(gaps[2].log, n + 2, wanted) }
}

// From any start, three clean gaps with no requests give the next frame the preview's exposure and
// gain. So does each gap after them, as it's the last of three too.
pub proof fn clean_gaps_recover_in_three(
  gaps: [GapStart; 4],
  idle: Queue,
  n: Int,
  wanted: Settings,
) {
  require idle.requests.size == 0
  require every at in 0..3 {
    gaps[at].preview.wanted == wanted and hold_in_clean_gap(gaps[at], gaps[at + 1], idle, n + at)
  }

  claim shows(gaps[3].log, n + 3, wanted)
}

// With a stuck lens that takes six gaps, whatever room the first has.
pub proof fn stuck_lens_recovers_in_six(gaps: [GapStart; 7], n: Int, wanted: Settings) {
  require every at in 0..6 {
    gaps[at].preview.wanted == wanted and hold_with_stuck_lens(gaps[at], gaps[at + 1], n + at)
  }

  claim shows(gaps[6].log, n + 6, wanted)
}
