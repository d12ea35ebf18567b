// What an attempt to take a picture needs, when it's spoiled, and what that may cost its request.
// The claims about bookings and retries are stated in these terms, and none of this is compiled.

import ../core/queue { Fault, Queue, Request }
import ../core/registers { PlannedFrame }
import ../sensor { Frame, Label, Settings }
import ./truth { Landing }

// Whether one call treated a request fairly, given the fault that the call showed in its booking.
// Only a fault uses up a retry, and only one. A request fails only by a fault that comes when it
// has no retries left, and that's the reason it's given. After that, nothing changes it.
pub spec fn is_fair(was: Request, now: Request, fault: Fault?) -> Bool {
  if was.state is :finished(_) { return now == was }
  if now.state is :finished(:failed(reason)) { return was.retries_left == 0 and fault == reason }
  now.retries_left == was.retries_left
    or (fault is not none and now.retries_left == was.retries_left - 1)
}

// What an image shows to be wrong with a request's booking. Images come in order.
pub spec fn fault_in_image(request: Request, label: Label, is_intact: Bool) -> Fault? {
  :booked(frame) = request.state else return none
  if frame > label.frame { return none }
  if frame < label.frame { return :lost }
  if not truth.has_settings(label, request.settings) { return :missed_write }
  if is_intact { none } else { :damaged }
}

// What's wrong with a request's booking as the gap of frame `now` opens.
pub spec fn fault_at_gap(request: Request, log: [Landing], now: Int) -> Fault? {
  :booked(frame) = request.state else return none
  if now - frame > 12 { return :lost }
  if truth.can_have(frame, request.settings, log, now) { none } else { :missed_write }
}

// Whether no request is waiting, or has this frame or a later one.
pub spec fn leaves_free(queue: Queue, frame: Int) -> Bool {
  every request in queue.requests.items() {
    request.state != :waiting and if request.state is :booked(due) { due < frame }
  }
}

pub spec fn is_booked(queue: Queue, frame: Int) -> Bool {
  any request in queue.requests.items() { request.state is :booked(due) and due == frame }
}

// Whether every booking can still have its settings, as the gap of frame `now` opens.
pub spec fn are_on_track(queue: Queue, log: [Landing], now: Int) -> Bool {
  every request in queue.requests.items() {
    if request.state is :booked(frame) { truth.can_have(frame, request.settings, log, now) }
  }
}

// Whether the bookings after `now` agree on where the lens should be.
pub spec fn share_a_focus(queue: Queue, now: Int) -> Bool {
  every a in queue.requests.items() {
    every b in queue.requests.items() {
      if a.state is :booked(first) and b.state is :booked(second) and first > now and second > now {
        a.settings.focus == b.settings.focus
      }
    }
  }
}

// Whether a booking needs nothing more from the gap of frame `now` than these settings.
pub spec fn is_met_by(target: Settings, frame: Int, wanted: Settings, now: Int) -> Bool {
  (frame <= now or target.focus == wanted.focus)
    and (frame != now + 1 or target.gain == wanted.gain)
    and (frame != now + 2 or target.exposure == wanted.exposure)
}

// Bookings that were on track as a gap opened still are after it, if the target's writes all
// landed.
pub proof fn gap_keeps_on_track(
  queue: Queue,
  target: Settings,
  before: [Landing],
  after: [Landing],
  now: Frame,
) {
  require are_on_track(queue, before, now), truth.same_before(before, after, now)
  require every request in queue.requests.items() {
    if request.state is :booked(frame) { is_met_by(target, frame, request.settings, now) }
  }

  claim if has_landed(target, after, now) { are_on_track(queue, after, now + 1) }
}

spec fn has_landed(target: Settings, log: [Landing], now: Int) -> Bool {
  truth.exposure_by(log, now) == target.exposure
    and truth.gain_by(log, now) == target.gain
    and truth.focus_by(log, now) == target.focus
    and truth.focus_by(log, now + 1) == target.focus
}

// A limit on the gaps that a request needs, once it's the oldest unfinished one. An attempt waits
// for at most one gap, is booked in the next for at most 5 frames on, and is given up 13 after
// that.
pub spec fn gaps_to_finish(request: Request, current_frame: Int, is_gap_whole: Bool) -> Int {
  this_attempt = if request.state is :booked(frame) {
    max(frame + 13 - current_frame, 0) + 1
  } else if is_gap_whole {
    19
  } else {
    20
  }

  this_attempt + 20 * request.retries_left
}

// Whether the oldest unfinished request has kept its booking, unless it finished or used a retry.
pub spec fn oldest_keeps_its_place(before: Queue, after: Queue) -> Bool {
  if after.first_unfinished != before.first_unfinished {
    return after.first_unfinished > before.first_unfinished
  }

  was = before.requests.items().get(before.first_unfinished) else return true
  now = after.requests.items().get(before.first_unfinished) else return false
  now == was or (now.state == :waiting and now.retries_left < was.retries_left)
}
