// What a gap owes the preview if the lens refuses its writes, which can leave any gap short of
// room. The claims about that are stated in these terms, and none of this is compiled.

import ../core/history { History }
import ../core/preview { Preview }
import ../core/schedule { Demand }
import ../core/writes { Room }
import ../sensor { Frame, Settings }
import ./truth
import ./viewfinder { State }

// Whether the gap of frame `now`, which no request needed, did all that it should. It had `room`
// for its writes, and left `next_room` for the gap after it.
pub spec fn is_served(before: State, after: State, room: Int, next_room: Int, now: Int) -> Bool {
  keeps_a_pair(before, after, room, next_room, now)
    and if before.preview.wanted is some(wanted) {
      left = gaps_left(before, wanted, room, now)
      gaps_left(after, wanted, next_room, now + 1) <= max(left - 1, 1)
        and if left == 1 { viewfinder.shows(after.log, now + 1, wanted) }
    }
}

// A limit on the gaps, from that of frame `now` on, before every frame has the wanted exposure and
// gain. Each gap uses one up.
spec fn gaps_left(state: State, wanted: Settings, room: Int, now: Int) -> Int {
  gain = truth.gain_by(state.log, now)
  set_up = state.preview.set_up
  if set_up?.settings == wanted and truth.exposure_by(state.log, now - 1) == wanted.exposure {
    return if room > 0 or gain == wanted.gain { 1 } else { 2 }
  }

  owes_a_gain = set_up is some(owed) and owed.settings.gain != gain
  has_length = truth.frame_length_by(state.log, now) == writes.frame_length_for(wanted.exposure)
  gets_exposure = truth.exposure_by(state.log, now) == wanted.exposure
    or (room >= 2 and not owes_a_gain)
    or (room == 3 and has_length)
  if gets_exposure { return 3 }

  // A gap with no room is followed by a whole one. That may need four writes, and so put off the
  // exposure, and then its refusals leave a short one.
  if room == 0 { 6 } else if room == 3 { 5 } else { 4 }
}

// A gap that gives the preview a new exposure leaves room for its gain, and a gap with any room
// sends the gain that's due.
spec fn keeps_a_pair(before: State, after: State, room: Int, next_room: Int, now: Int) -> Bool {
  exposure = truth.exposure_by(after.log, now)
  leaves_room = if before.preview.wanted is some(wanted)
      and exposure != truth.exposure_by(before.log, now) {
    next_room > 0
      and exposure == wanted.exposure
      and after.preview.set_up is some(set_up)
      and set_up.frame == now + 2
      and set_up.settings == wanted
  }

  sends_gain = if room > 0
      and before.preview.set_up is some(due)
      and due.frame == now + 1
      and truth.exposure_by(before.log, now - 1) == due.settings.exposure {
    viewfinder.shows(after.log, now + 1, due.settings)
  }

  leaves_room and sends_gain
}

// After two such gaps, a new exposure from the first has its own gain, even if the preview was
// replaced or stopped in between.
pub proof fn arrives_together(a: State, b: State, c: State, rooms: [Int; 3], n: Int) {
  require is_served(a, b, rooms[0], rooms[1], n), is_served(b, c, rooms[1], rooms[2], n + 1)
  require truth.exposure_by(b.log, n) != truth.exposure_by(a.log, n)
  claim if a.preview.wanted is some(wanted) { viewfinder.shows(c.log, n + 2, wanted) }
}

// From any state and any room, six such gaps give the next frame the preview's exposure and gain.
// So does each gap after them, as it's the last of six too.
pub proof fn recovers(states: [State; 7], rooms: [Int; 7], n: Int, wanted: Settings) {
  require every gap in 0..6 {
    states[gap].preview.wanted == wanted
      and is_served(states[gap], states[gap + 1], rooms[gap], rooms[gap + 1], n + gap)
  }

  claim viewfinder.shows(states[6].log, n + 6, wanted)
}

// The gap of frame `now` does all that it should, if only the focus can have missed out.
pub proof fn plan_serves(
  preview: Preview,
  base: Settings,
  before: History,
  after: History,
  room: Room,
  spilled: Room,
  now: Frame,
) {
  require before.last_landing() <= now, truth.same_before(before.log, after.log, now)
  require if preview.set_up is some(set_up) { set_up.settings.exposure == before.latest().exposure }

  spec demand = Demand.no_frame
  spec target = preview.plan(base, demand, before, now).target
  spec next = Preview { ..preview, set_up: preview.set_up_by(demand, after.latest(), now) }
  claim if after.last_landing() <= now
      and base.gain == before.latest().gain
      and base.focus == before.latest().lens.to
      and writes.serves_the_rest(before.latest(), after.latest(), target, room, spilled) {
    is_served(
      State { preview, log: before.log },
      State { preview: next, log: after.log },
      room,
      sensor.writes_per_gap - spilled,
      now,
    )
  }
}
