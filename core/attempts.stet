// When an attempt to take a picture is spoiled, and what that may cost its request. The claims
// about retries and failures are stated in these terms, and none of this is compiled.

import ../sensor { Label }
import ./queue { Fault, Request }
import ./truth { Landing }

// Whether one call treated a request fairly, given the fault that the call showed in its booking.
// Only a fault uses up a retry, and only one. A request fails only by a fault that comes when it
// has no retries left, and that's the reason it's given. After that, nothing changes it.
pub spec fn is_fair(was: Request, now: Request, fault: Fault?) -> Bool {
  if was.state is :finished(_) { return now == was }
  if now.state is :finished(:failed(reason)) { return was.retries_left == 0 and fault == reason }
  now.retries_left == was.retries_left
    or (fault is not none and now.retries_left == was.retries_left - 1)
}

// What an image shows to be wrong with a request's booking. Images come in order.
pub spec fn fault_in_image(request: Request, label: Label, is_intact: Bool) -> Fault? {
  :booked(frame) = request.state else return none
  if frame > label.frame { return none }
  if frame < label.frame { return :lost }
  if not truth.has_settings(label, request.settings) { return :missed_write }
  if is_intact { none } else { :damaged }
}

// What's wrong with a request's booking as the gap of frame `now` opens.
pub spec fn fault_at_gap(request: Request, log: [Landing], now: Int) -> Fault? {
  :booked(frame) = request.state else return none
  if now - frame > 12 { return :lost }
  if truth.can_have(frame, request.settings, log, now) { none } else { :missed_write }
}
