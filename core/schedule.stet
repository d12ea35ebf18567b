// Decides which frame each request gets, and so what the registers should hold after a gap.
//
// Everywhere here, `now` is the frame whose gap is being served. In a steady burst, that gap has
// the gain of one request, for frame now + 1, and the exposure of the next, for frame now + 2.

import ../rules/attempts
import ../rules/truth
import ../sensor { Focus, Frame, Settings }
import ./history { History }
import ./queue { Booking, Queue }
import ./registers { PlannedFrame, Registers }
import ./writes { Room }

// The longest exposure that doesn't stretch its frame.
const full_rate_exposure = sensor.shortest_frame - sensor.exposure_margin

// An image is given up once this many more frames have ended. The history still has the label of
// any frame that recent, even if each frame since has had a write, and one more write was late.
const image_deadline = history.depth - 3

// Returns the first frame that can have any exposure and gain, with the lens settled at `focus`.
fn first_free_frame(history: History, focus: Focus, now: Frame) -> PlannedFrame {
  proved require history.last_landing() <= now
  claim now + 2 <= result <= now + 5

  max(now + 2, history.latest().lens.redirected(focus, now).first_settled_frame())
}

// Whether a frame has the given settings, or will if the writes from now on are punctual.
fn is_reachable(history: History, frame: PlannedFrame, settings: Settings, now: Frame) -> Bool {
  proved require history.last_landing() <= now
  claim result == truth.can_have(frame, settings, history.log, now)

  if frame >= now + 2 {
    return frame >= first_free_frame(history, settings.focus, now)
  }

  one_before = held_at_end_of(history, frame - 1)
  held_at_end_of(history, frame - 2).exposure == settings.exposure
    and one_before.lens.during(frame) == :settled(settings.focus)
    and (frame == now + 1 or one_before.gain == settings.gain)
}

fn held_at_end_of(history: History, frame: Int) -> Registers {
  history.at_end_of(frame) else panic("a booking is given up before its frame is forgotten")
}

// Retries or fails each request whose frame can no longer be right. Doing that now, and not when
// the image arrives, saves the frames in between.
pub fn review(edit queue: Queue, history: History, now: Frame) {
  proved require history.last_landing() <= now
  claim queue.requests.size == old queue.requests.size
  claim attempts.oldest_keeps_its_place(old queue, queue)
  claim every at, was in (old queue.requests).items() {
    fault = attempts.fault_at_gap(was, history.log, now)
    attempts.is_fair(was, queue.requests[at], fault)
      and if queue.requests[at].state is :booked(_) { queue.requests[at] == was and fault is none }
  }

  claim never allocates
  claim never panics

  var at = queue.first_unfinished
  while at < queue.first_waiting {
    invariant at == queue.requests.size
      or (at < queue.requests.size and not queue.requests[at].is_canceled())
    invariant every other, was in (old queue.requests).items() {
      fault = attempts.fault_at_gap(was, history.log, now)
      attempts.is_fair(was, queue.requests[other], fault)
        and if queue.requests[other].state is :booked(_) {
          queue.requests[other] == was and (other >= at or fault is none)
        }
    }

    decreases queue.requests.size - at

    if queue.booking(at) is some(booking) {
      if now >= booking.frame + image_deadline {
        queue.spoil(at, :lost)
      } else if not is_reachable(history, booking.frame, booking.settings, now) {
        queue.spoil(at, :missed_write)
      }
    }

    at = queue.after(at)
  }
}

// Books each waiting request whose first write can go in this gap, for the earliest frame that it
// can have. That's at most two requests, and all bookings after `now` have the same focus.
//
// If the gap has too little room for a request, that waits for the next one and keeps its retries.
pub fn book(edit queue: Queue, history: History, now: Frame, room: Room) {
  proved require history.last_landing() <= now and queue.has_no_picture_after(now)
  proved require attempts.are_on_track(queue, history.log, now)
    and attempts.share_a_focus(queue, now)
  claim attempts.are_on_track(queue, history.log, now) and attempts.share_a_focus(queue, now)
  claim has_only_booked(old queue, queue, now)
  claim if room == sensor.writes_per_gap { not queue.is_stalled() }
  claim never allocates
  claim never panics

  for booked in 0..2 {
    invariant has_only_booked(old queue, queue, now)
    invariant attempts.are_on_track(queue, history.log, now) and attempts.share_a_focus(queue, now)
    invariant booked == 0 or not queue.is_stalled()

    settings = queue.next_waiting() else return
    frame = earliest_frame(queue, history, settings, now) else return
    if room < sensor.writes_per_gap
        and urgent_writes(queue, history, Booking { frame, settings }, now) > room {
      return
    }

    queue.book(frame)
  }
}

spec fn has_only_booked(before: Queue, after: Queue, now: Int) -> Bool {
  after.first_unfinished == before.first_unfinished
    and after.requests.size == before.requests.size
    and every at, was in before.requests.items() {
      request = after.requests[at]
      request == was
        or (was.state == :waiting
          and request.retries_left == was.retries_left
          and request.state is :booked(frame)
          and now < frame <= now + 5)
    }
}

// Returns the first frame that a waiting request can have, or none if it's too soon to book it.
fn earliest_frame(queue: Queue, history: History, settings: Settings, now: Frame) -> PlannedFrame? {
  proved require history.last_landing() <= now
  claim if result is some(frame) { truth.can_have(frame, settings, history.log, now) }

  if upcoming(queue, now) is some(last) {
    // The lens has to stay where it is until that picture has been taken.
    if last.frame > now + 1 or last.settings.focus != settings.focus { return none }
  } else if is_reachable(history, now + 1, settings, now) {
    return now + 1
  }

  first_free_frame(history, settings.focus, now)
}

// Counts the writes that couldn't wait for a later gap, if this booking were added.
fn urgent_writes(queue: Queue, history: History, added: Booking, now: Frame) -> Int {
  held = history.latest()
  wanted = added.settings
  next_picture = if added.frame == now + 1 { wanted } else { booked_for(queue, now + 1) }
  is_exposure_due = added.frame == now + 2
  [
    next_picture is some(next) and next.gain != held.gain,
    wanted.focus != held.lens.to,
    is_exposure_due and writes.frame_length_for(wanted.exposure) > held.frame_length,
    is_exposure_due and wanted.exposure != held.exposure,
  ].count(is_needed => is_needed)
}

// Returns what the registers should hold when this gap ends, if there's no preview.
//
// That takes at most three writes. Gain only changes for a booking of the next frame, and then the
// lens is already in place.
pub fn target(queue: Queue, history: History, now: Frame) -> Settings {
  proved require history.last_landing() <= now
  proved require attempts.are_on_track(queue, history.log, now)
    and attempts.share_a_focus(queue, now)
  claim writes.needed(history.latest(), result) <= sensor.writes_per_gap
  claim every request in queue.requests.items() {
    if request.state is :booked(frame) { attempts.is_met_by(result, frame, request.settings, now) }
  }

  claim is_target(result, queue, history.latest(), now)
  claim never allocates

  held = history.latest()
  Settings {
    // A frame that nobody has booked runs at the full rate, so that the next request starts sooner.
    exposure: booked_for(queue, now + 2)?.exposure else min(held.exposure, full_rate_exposure),
    gain: booked_for(queue, now + 1)?.gain else held.gain,
    focus: upcoming(queue, now)?.settings.focus else held.lens.to,
  }
}

// Whether a target leaves alone the gain and the focus that no request needs, and keeps the lens
// still for a picture in the next frame.
pub spec fn is_target(target: Settings, queue: Queue, held: Registers, now: Int) -> Bool {
  if attempts.is_booked(queue, now + 1) { return target.focus == held.lens.to }
  target.gain == held.gain
    and if attempts.leaves_free(queue, now + 2) { target.focus == held.lens.to }
}

// What the requests need of a gap: whether one has frame now + 1, and whether one has a later frame
// or is waiting for one.
pub table Demand | has_next_frame: Bool | needs_later_frame: Bool {
  no_frame       | false                | false
  next_frame     | true                 | false
  later_frame    | false                | true
  next_and_later | true                 | true
}

pub fn demand(queue: Queue, now: Frame) -> Demand {
  claim result.has_next_frame == attempts.is_booked(queue, now + 1)
  claim result.needs_later_frame == not attempts.leaves_free(queue, now + 2)
  claim (result.has_next_frame or result.needs_later_frame)
    == not attempts.leaves_free(queue, now + 1)

  has_next_frame = booked_for(queue, now + 1) is not none
  needs_later_frame = queue.has_waiting() or upcoming(queue, now + 1) is not none
  match (has_next_frame, needs_later_frame) {
    (false, false) => :no_frame
    (true, false) => :next_frame
    (false, true) => :later_frame
    (true, true) => :next_and_later
  }
}

// Returns the last booking, if its frame hasn't begun.
fn upcoming(queue: Queue, now: PlannedFrame) -> Booking? {
  last = try queue.last_booking()
  if last.frame > now { last } else { none }
}

fn booked_for(queue: Queue, frame: PlannedFrame) -> Settings? {
  booking = try queue.last_booking(frame)
  if booking.frame == frame { booking.settings } else { none }
}
