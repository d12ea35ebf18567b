// Decides which frame each request gets, and so what the registers should hold after a gap.
//
// Everywhere here, `now` is the frame whose gap is being served. In a steady burst, that gap has
// the gain of one request, for frame now + 1, and the exposure of the next, for frame now + 2.

import ../sensor { Frame, Settings }
import ./history { History }
import ./queue { Queue }

// The longest exposure that doesn't stretch its frame.
const full_rate_exposure = sensor.shortest_frame - sensor.exposure_margin

// An image is given up once this many more frames have ended. The history still has the label of
// any frame that recent, even if each frame since has had a write, and one more write was late.
const image_deadline = history.depth - 3

// Whether a frame has the given settings, or will if the writes from now on are punctual.
fn is_reachable(history: History, frame: Frame, settings: Settings, now: Frame) -> Bool {
  if frame >= now + 2 {
    lens = history.latest().lens.redirected(settings.focus, now)
    return lens.during(frame) is :settled(_)
  }

  label = history.label(frame) else return false
  label.exposure == settings.exposure
    and label.lens == :settled(settings.focus)
    and (frame == now + 1 or label.gain == settings.gain)
}

// Retries or fails each request whose frame can no longer be right. Doing that now, and not when
// the image arrives, saves the frames in between.
pub fn review(edit queue: Queue, history: History, now: Frame) {
  for at in queue.first_open..queue.first_waiting {
    booking = queue.booking(at) else continue
    if now >= booking.frame + image_deadline {
      queue.spoil(at, :lost)
    } else if not is_reachable(history, booking.frame, booking.settings, now) {
      queue.spoil(at, :missed_write)
    }
  }
}

// Books each waiting request whose first write can go in this gap, for the earliest frame that it
// can have. That's at most two requests, and all bookings after `now` have the same focus.
pub fn book(edit queue: Queue, history: History, now: Frame) {
  while queue.next_waiting() is some(settings) {
    var frame = now + 1
    if queue.last_booking() is some(last) and last.frame > now {
      // The lens has to stay where it is until that picture has been taken.
      if last.frame > now + 1 or last.settings.focus != settings.focus { return }
      frame += 1
    }

    while not is_reachable(history, frame, settings, now) { frame += 1 }
    queue.book(frame)
  }
}

// Returns what the registers should hold when this gap ends.
//
// That takes at most three writes. Gain only changes for a booking of the next frame, and then the
// lens is already in place.
pub fn target(queue: Queue, history: History, now: Frame) -> Settings {
  held = history.latest()
  Settings {
    // A frame that nobody has booked runs at the full rate, so that the next request starts sooner.
    exposure: booked_for(queue, now + 2)?.exposure else min(held.exposure, full_rate_exposure),
    gain: booked_for(queue, now + 1)?.gain else held.gain,
    focus: if queue.last_booking() is some(last) and last.frame > now {
      last.settings.focus
    } else {
      held.lens.to
    },
  }
}

fn booked_for(queue: Queue, frame: Frame) -> Settings? {
  booking = try queue.last_booking(frame)
  if booking.frame == frame { booking.settings } else { none }
}
