// What a whole gap with punctual writes owes the preview, and what follows from several such gaps.
// The claims about the preview are stated in these terms, and none of this is compiled.

import ../core/history { History }
import ../core/preview { Preview }
import ../core/queue { Queue }
import ../core/schedule
import ../core/writes
import ../sensor { Frame, Settings }
import ./truth { Landing }

// Whether no request is waiting, or has this frame or a later one.
pub spec fn leaves_free(queue: Queue, frame: Int) -> Bool {
  every request in queue.requests.items() {
    request.state != :waiting and if request.state is :booked(due) { due < frame }
  }
}

pub spec fn is_booked(queue: Queue, frame: Int) -> Bool {
  any request in queue.requests.items() { request.state is :booked(due) and due == frame }
}

// The preview, and the writes that have landed, on one side of a gap.
pub spec data State { preview: Preview, log: [Landing] }

// Whether the gap of frame `now` did all that it should. `queue` has the bookings after it.
pub spec fn is_served(before: State, after: State, queue: Queue, now: Int) -> Bool {
  sets_up_a_frame(before, after, queue, now)
    and completes_a_frame(before, after, queue, now)
    and if before.preview.wanted is some(wanted) and leaves_free(queue, now + 1) {
      truth.focus_by(after.log, now) == wanted.focus
        and truth.focus_by(after.log, now + 1) == wanted.focus
    }
}

// Unless requests need it, frame now + 2 gets the preview's exposure, and is due its gain. If that
// would take a fourth write, the frame repeats the one before.
spec fn sets_up_a_frame(before: State, after: State, queue: Queue, now: Int) -> Bool {
  wanted = before.preview.wanted else return after.preview.set_up is none
  set_up = after.preview.set_up else return not leaves_free(queue, now + 2)
  needs_four_writes = truth.gain_by(after.log, now) != truth.gain_by(before.log, now)
    and truth.focus_by(after.log, now) != truth.focus_by(before.log, now)
    and wanted.exposure != truth.exposure_by(before.log, now)
    and max(wanted.exposure + sensor.exposure_margin, sensor.shortest_frame)
      != truth.frame_length_by(before.log, now)

  leaves_free(queue, now + 2)
    and set_up.frame == now + 2
    and truth.exposure_by(after.log, now) == set_up.settings.exposure
    and if needs_four_writes {
      shows(after.log, now + 1, set_up.settings)
    } else {
      set_up.settings == wanted
    }
}

// If frame now + 1 was set up and has its exposure, it gets its gain, even if the preview has been
// replaced or stopped. Only a request can take that frame, or fill the gap with its own writes.
spec fn completes_a_frame(before: State, after: State, queue: Queue, now: Int) -> Bool {
  set_up = before.preview.set_up else return true
  if set_up.frame == now + 1
      and truth.exposure_by(before.log, now - 1) == set_up.settings.exposure {
    shows(after.log, now + 1, set_up.settings) or is_displaced(before, after, queue, now)
  }
}

// Whether a request took frame now + 1, or took the room for its gain with three writes of its own.
spec fn is_displaced(before: State, after: State, queue: Queue, now: Int) -> Bool {
  is_gap_filled = not leaves_free(queue, now + 2)
    and truth.focus_by(after.log, now) != truth.focus_by(before.log, now)
    and truth.exposure_by(after.log, now) != truth.exposure_by(before.log, now)
    and truth.frame_length_by(after.log, now) != truth.frame_length_by(before.log, now)

  is_booked(queue, now + 1) or is_gap_filled
}

// Whether a frame has the exposure and the gain of these settings.
pub spec fn shows(log: [Landing], frame: Int, settings: Settings) -> Bool {
  truth.exposure_by(log, frame - 2) == settings.exposure
    and truth.gain_by(log, frame - 1) == settings.gain
}

// The gap of frame `now` does all that it should, if the plan's writes all land in it.
pub proof fn plan_serves(
  preview: Preview,
  base: Settings,
  queue: Queue,
  before: History,
  after: History,
  now: Frame,
) {
  require before.last_landing() <= now, truth.same_before(before.log, after.log, now)
  require schedule.is_target(base, queue, before.latest(), now)
  require writes.needed(before.latest(), base) <= sensor.writes_per_gap
  require if preview.set_up is some(set_up) { set_up.settings.exposure == before.latest().exposure }

  spec demand = schedule.demand(queue, now)
  spec target = preview.plan(base, demand, before, now).target
  spec next = Preview { ..preview, set_up: preview.set_up_by(demand, after.latest(), now) }
  claim if after.last_landing() <= now and writes.needed(after.latest(), target) == 0 {
    is_served(
      State { preview, log: before.log },
      State { preview: next, log: after.log },
      queue,
      now,
    )
  }
}

// After two such gaps, the preview frame that the first one made has both halves of one setting,
// unless a request displaced it.
pub proof fn arrives_together(a: State, b: State, c: State, first: Queue, second: Queue, n: Int) {
  require a.preview.wanted is not none, leaves_free(first, n + 2)
  require is_served(a, b, first, n), is_served(b, c, second, n + 1)
  claim b.preview.set_up is some(set_up)
    and (shows(c.log, n + 2, set_up.settings) or is_displaced(b, c, second, n + 1))
}

// From any state, three such gaps with no requests give the next frame the preview's exposure and
// gain. So does each gap after them, as it's the last of three too.
pub proof fn recovers(
  a: State,
  b: State,
  c: State,
  d: State,
  idle: Queue,
  n: Int,
  wanted: Settings,
) {
  require idle.requests.size == 0
  require a.preview.wanted == wanted, b.preview.wanted == wanted, c.preview.wanted == wanted
  require is_served(a, b, idle, n), is_served(b, c, idle, n + 1), is_served(c, d, idle, n + 2)
  claim shows(d.log, n + 3, wanted)
}
