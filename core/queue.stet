// Follows each request from its submission to its report.
//
// A request waits, is booked for a frame, and then finishes or goes back to waiting. Requests are
// booked in order, for later and later frames. Canceling one finishes it at once.

import ../rules/attempts
import ../rules/truth
import ../rules/under_way
import ../sensor { Label, Settings }
import ./registers { PlannedFrame }
import ./runs { Runs }

// Requests are numbered from 0, in the order that they were submitted.
pub type RequestId = Size

// How many requests may be under way, from the oldest unfinished one on. The handlers visit them
// all, including those that have failed and can't be reported yet, so this limits their work.
// It's two bookings for each of the 18 gaps that one can last, so it's only reached after a retry.
// Canceled requests don't count, since the handlers step over them.
const window = 36

// Why a frame was no good for the request that it was booked for.
pub type Fault =
  | missed_write  // A write was late or refused, or its gap wasn't served.
  | damaged       // The image arrived, but not intact.
  | lost          // The image didn't arrive in time.

// A failure has the fault of the last attempt.
pub type Outcome = captured(Label) | failed(Fault) | canceled

pub data Report { request: RequestId, outcome: Outcome }
pub data Booking { frame: PlannedFrame, settings: Settings }

pub type State = waiting | booked(PlannedFrame) | finished(Outcome)
pub data Request { settings: Settings, retries_left: Size, state: State }

// The frame that a request is booked for, or that its picture was taken in.
pub spec fn Request.frame(self) -> Int? {
  match @state {
    :booked(frame) => frame
    :finished(:captured(label)) => label.frame
    :waiting | :finished(:failed(_) | :canceled) => none
  }
}

pub spec fn Request.is_canceled(self) -> Bool { @state is :finished(:canceled) }

// The requests that haven't been reported. Those before `first_unfinished` have finished, and the
// bookings are between there and `first_waiting`. A request can fail or be canceled before an
// earlier one has finished, so there may be finished ones anywhere.
pub type Queue {
  pub readonly requests: Deque<Request>,
  pub readonly reported: Size,
  pub readonly first_unfinished: Size,
  pub readonly first_waiting: Size,
  runs: Runs,

  // Only proofs can see these: every request, every cancel that was answered yes, every image, and
  // the frame of the last picture that was reported.
  pub readonly submitted: ProofOnly<List<Settings>>,
  pub readonly canceled: ProofOnly<List<RequestId>>,
  pub readonly received: ProofOnly<List<Image>>,
  pub readonly last_picture: ProofOnly<Int>,
} where first_unfinished <= first_waiting <= requests.size
  claim @submitted.size == @reported + @requests.size <= Size.largest()
  claim every at in 0..@requests.size { @requests[at].settings == @submitted[@reported + at] }
  claim every at in 0..@first_unfinished { @requests[at].state is :finished(_) }
  claim every at in 0..@requests.size {
    match @requests[at].state {
      :waiting => at >= @first_waiting
      :booked(_) => at < @first_waiting
      :finished(_) => at != @first_unfinished and at != @first_waiting
    }
  }

  claim every at in 0..@requests.size {
    if @requests[at].state is :finished(:captured(label)) {
      at < @first_unfinished and is_picture_for(label, @requests[at].settings, @received)
    }
  }

  // A request ends as canceled exactly if its cancel was answered yes.
  claim every request in @canceled { request < @submitted.size }
  claim @runs.count() == @requests.size
  claim every at in 0..@requests.size {
    @requests[at].is_canceled() == under_way.was_canceled(@canceled, @reported + at)
      and @requests[at].is_canceled() == @runs.has(at)
  }

  // Nothing past the window has been started.
  claim @under_way_before(@first_waiting) <= window
  claim every at in 0..@requests.size {
    if @under_way_before(at) >= window { @requests[at].state is :waiting | :finished(:canceled) }
  }

  // Later requests have later frames.
  claim every at in 0..@requests.size {
    if @requests[at].frame() is some(frame) { frame > @last_picture }
  }

  claim every at in 0..@requests.size {
    every earlier in 0..at {
      if @requests[earlier].frame() is some(first) and @requests[at].frame() is some(second) {
        first < second
      }
    }
  }

// Counts the requests that are under way once all those before a position have been started. They
// begin at the oldest unfinished one, and include failed ones but not canceled ones.
pub spec fn Queue.under_way_before(self, at: Int) -> Int {
  under_way.count(@canceled, @reported + @first_unfinished, @reported + at)
}

// Whether every picture so far, reported or not, was taken in this frame or before it.
pub spec fn Queue.has_no_picture_after(self, frame: Int) -> Bool {
  @last_picture <= frame and every image in @received { image.label.frame <= frame }
}

pub data Image { label: Label, is_intact: Bool }

// Whether an intact image arrived with this label, and the label has the wanted settings.
pub spec fn is_picture_for(label: Label, wanted: Settings, received: [Image]) -> Bool {
  received.has(Image { label, is_intact: true }) and truth.has_settings(label, wanted)
}

pub fn Queue.new() -> Queue {
  claim result.submitted == [] and result.received == [] and result.reported == 0
  claim result.last_picture == -1 and result.canceled == []

  Queue {
    requests: Deque(),
    reported: 0,
    first_unfinished: 0,
    first_waiting: 0,
    runs: Runs.new(),
    submitted: proof_only([]),
    canceled: proof_only([]),
    received: proof_only([]),
    last_picture: proof_only(-1),
  }
}

pub fn Queue.size(self) -> Size { @requests.size }

pub fn Queue.submit(edit self, settings: Settings, retries: Size) -> RequestId {
  claim result == old @submitted.size and @submitted == old @submitted + [settings]

  request = @reported + @requests.size
  if request == Size.largest() { out_of_request_numbers() }
  @submitted = proof_only(@submitted + [settings])
  @requests.push_back(Request { settings, retries_left: retries, state: :waiting })
  @runs.push_back()
  request
}

pub fn out_of_request_numbers() -> never { panic("there have been 2^56 requests") }

// Finishes a request as canceled, and returns whether it was still unfinished.
pub fn Queue.cancel(edit self, request: RequestId) -> Bool {
  spec position = request - old @reported
  spec was = (old @requests).items().get(position)
  claim result == (was is some(before) and before.state is not :finished(_))
  claim if result and was is some(before) {
    @canceled == old @canceled + [request]
      and @requests.items() == (old @requests).items()
        .with_item_at(position, Request { ..before, state: :finished(:canceled) })
      and if position == old @first_unfinished {
        @first_unfinished > position
      } else {
        @first_unfinished == old @first_unfinished
      }
  } else {
    identical(self, old self)
  }

  at = request - @reported
  if @requests.get(at)?.state is none | some(:finished(_)) { return false }
  next = @next_unfinished(at)
  @requests[at].state = :finished(:canceled)
  @runs.cancel(at)
  @canceled = proof_only(@canceled + [request])
  if at == @first_unfinished { @first_unfinished = next }
  if at == @first_waiting { @first_waiting = next }

  // This can't push a request out of the window.
  prove every to in 0..=@requests.size { @under_way_before(to) <= (old self).under_way_before(to) }
  proof window_holds(@canceled, @reported, @first_unfinished, @first_waiting)
  true
}

// Returns the position of the next request that isn't canceled, or the queue's size.
pub fn Queue.after(self, at: Size) -> Size {
  proved require at < @requests.size and not @requests[at].is_canceled()
  claim at < result <= @requests.size
  claim every between in at + 1..result { @requests[between].is_canceled() }
  claim result == @requests.size or not @requests[result].is_canceled()

  @runs.after(at)
}

// Returns the position of the next request that hasn't finished, or the queue's size.
fn Queue.next_unfinished(self, at: Size) -> Size {
  proved require at < @requests.size and not @requests[at].is_canceled()
  claim at < result <= @requests.size
  claim every between in at + 1..result { @requests[between].state is :finished(_) }
  claim result == @requests.size or @requests[result].state is not :finished(_)

  var next = @after(at)
  while @requests.get(next)?.state is some(:finished(_)) {
    decreases @requests.size - next

    next = @after(next)
  }

  next
}

// Removes the oldest request and reports on it, if it has finished.
pub fn Queue.next_report(edit self) -> Report? {
  claim @reported == old @reported + if result is none { 0 } else { 1 }
  claim if result is some(report) {
    report.request == old @reported
      and report.request < @submitted.size
      and if report.outcome is :captured(label) {
        is_picture_for(label, @submitted[report.request], @received)
      }
  }

  claim if result is some(report) {
    (report.outcome == :canceled) == @canceled.has(report.request)
  }

  claim if result is some(report) and report.outcome is :captured(label) {
    label.frame > old @last_picture and @last_picture == label.frame
  } else {
    @last_picture == old @last_picture
  }

  if @first_unfinished == 0 { return none }
  :finished(outcome) =
    @requests[0].state else panic("requests before first_unfinished have finished")
  @last_picture = proof_only(@requests[0].frame() else @last_picture)
  @first_unfinished -= 1
  @first_waiting -= 1
  @requests.pop_front()
  @runs.pop_front()
  @reported += 1
  Report { request: @reported - 1, outcome }
}

// Returns the settings of the request that's to be booked next, if there's one in the window.
pub fn Queue.next_waiting(self) -> Settings? {
  // Canceled requests take up none of the window.
  claim result
    == if @has_waiting() and @under_way_before(@first_waiting) < window {
      @requests[@first_waiting].settings
    } else {
      none
    }

  request = try @requests.get(@first_waiting)
  if @is_window_full() { none } else { request.settings }
}

fn Queue.is_window_full(self) -> Bool {
  claim result == (@under_way_before(@first_waiting) >= window)

  if @first_waiting - @first_unfinished < window { return false }
  if @runs.is_clear() { return true }

  var at = @first_unfinished, count = 0
  while at < @first_waiting {
    invariant @first_unfinished <= at <= @first_waiting and count == @under_way_before(at)
    invariant at == @requests.size or not @requests[at].is_canceled()
    decreases @first_waiting - at

    next = @after(at)
    proof under_way.ignores_a_run(
      @canceled,
      @reported + @first_unfinished,
      @reported + at + 1,
      @reported + next,
    )
    count += 1
    at = next
  }

  count >= window
}

// Whether any request is waiting for a frame, in the window or past it.
pub fn Queue.has_waiting(self) -> Bool { @first_waiting < @requests.size }

// Whether the oldest unfinished request is waiting, in which case nothing is booked.
pub fn Queue.is_stalled(self) -> Bool { @first_unfinished == @first_waiting < @requests.size }

// Books the request that `next_waiting` gave.
pub fn Queue.book(edit self, frame: PlannedFrame) {
  require @first_waiting < @requests.size
  proved require @under_way_before(@first_waiting) < window
  proved require @has_no_picture_after(frame - 1)
  proved require every at in 0..@requests.size {
    if @requests[at].state is :booked(earlier) { earlier < frame }
  }

  claim @first_unfinished == old @first_unfinished and @first_waiting > old @first_waiting
  claim @requests.items() == (old @requests).items().with_item_at(old @first_waiting, Request {
    ..old @requests[@first_waiting],
    state: :booked(frame),
  })

  next = @next_unfinished(@first_waiting)
  @requests[@first_waiting].state = :booked(frame)
  @first_waiting = next
  proof window_holds(@canceled, @reported, @first_unfinished, @first_waiting)
}

// Returns the booking of the request at a position, if it has one.
pub fn Queue.booking(self, at: Size) -> Booking? {
  claim if result is not none { @first_unfinished <= at < @first_waiting }

  request = try @requests.get(at)
  :booked(frame) = request.state else return none
  Booking { frame, settings: request.settings }
}

// Returns the latest booking for a frame that isn't after `limit`.
pub fn Queue.last_booking(self, limit: Int = Int.max_value()) -> Booking? {
  claim if result is some(last) {
    last.frame <= limit and any at in 0..@requests.size { @booking(at) == last }
  }

  claim every at in 0..@requests.size {
    if @requests[at].state is :booked(frame) and frame <= limit {
      result is some(last) and frame <= last.frame
    }
  }

  var at = @first_waiting
  while at > @first_unfinished {
    invariant at == @requests.size or not @requests[at].is_canceled() or not @runs.has(at - 1)
    invariant every later in at..@requests.size {
      if @requests[later].state is :booked(frame) { frame > limit }
    }

    decreases at

    at -= 1
    request = @requests[at]
    match request.state {
      :booked(frame) if frame <= limit => return Booking { frame, settings: request.settings }
      :finished(:canceled) => at = @runs.before(at + 1) + 1
      else => {}
    }
  }

  none
}

// Settles the bookings up to an image's frame. Images come in order, so earlier ones were lost.
pub fn Queue.receive(edit self, label: Label, is_intact: Bool) {
  claim @received == old @received + [Image { label, is_intact }]
  claim @requests.size == old @requests.size and attempts.oldest_keeps_its_place(old self, self)
  claim every at, was in (old @requests).items() {
    attempts.is_fair(was, @requests[at], attempts.fault_in_image(was, label, is_intact))
      and if @requests[at].state is :booked(frame) { @requests[at] == was and frame > label.frame }
  }

  @received = proof_only(@received + [Image { label, is_intact }])
  while @booking(@first_unfinished) is some(booking) {
    invariant attempts.oldest_keeps_its_place(old self, self)
    invariant @requests.size == old @requests.size
    invariant every other, was in (old @requests).items() {
      attempts.is_fair(was, @requests[other], attempts.fault_in_image(was, label, is_intact))
        and if @requests[other].state is :booked(_) { @requests[other] == was }
    }

    decreases @first_waiting - @first_unfinished

    at = @first_unfinished

    // This step keeps the proof quick.
    prove @requests[at] == (old @requests)[at]
    if booking.frame > label.frame { return }
    if booking.frame < label.frame {
      @spoil(at, :lost)
    } else if not fulfills(label, booking.settings) {
      @spoil(at, :missed_write)
    } else if not is_intact {
      @spoil(at, :damaged)
    } else {
      @finish(at, :captured(label))
    }
  }
}

// The frame's length isn't compared, since it doesn't change the picture.
fn fulfills(label: Label, settings: Settings) -> Bool {
  label.exposure == settings.exposure
    and label.gain == settings.gain
    and label.lens == :settled(settings.focus)
}

// Retries or fails a booked request. So that pictures stay in order, a retry undoes the later
// bookings too, which doesn't use up their retries.
pub fn Queue.spoil(edit self, at: Size, fault: Fault) {
  require @first_unfinished <= at < @first_waiting
  proved require @requests[at].state is :booked(_)
  spec has_retry = old @requests[at].retries_left > 0
  claim @requests.size == old @requests.size
  claim @first_unfinished >= old @first_unfinished
    and (has_retry or at > old @first_unfinished) == (@first_unfinished == old @first_unfinished)
  claim @first_waiting == if has_retry { at } else { old @first_waiting }
  claim every other, was in (old @requests).items() {
    now = @requests[other]
    if other == at and has_retry {
      now.state == :waiting and now.retries_left == was.retries_left - 1
    } else if other == at {
      now.state == :finished(:failed(fault))
    } else if other > at and has_retry and was.state is :booked(_) {
      now == Request { ..was, state: :waiting }
    } else {
      now == was
    }
  }

  if @requests[at].retries_left == 0 { return @finish(at, :failed(fault)) }
  @requests[at].retries_left -= 1
  spec before = @requests.items()
  var later = at
  while later < @first_waiting {
    invariant at <= later <= @first_waiting and (later == before.size or not @runs.has(later))
    invariant every other in 0..before.size {
      @requests[other]
        == if at <= other < later and before[other].state is :booked(_) {
          Request { ..before[other], state: :waiting }
        } else {
          before[other]
        }
    }

    decreases @first_waiting - later

    if @requests[later].state is :booked(_) { @requests[later].state = :waiting }
    later = @runs.after(later)
  }

  @first_waiting = at
}

fn Queue.finish(edit self, at: Size, outcome: Outcome) {
  require at < @first_waiting
  proved require @requests[at].state is :booked(_)
  proved require outcome != :canceled
  proved require if outcome is :captured(label) {
    at == @first_unfinished
      and @requests[at].state == :booked(label.frame)
      and is_picture_for(label, @requests[at].settings, @received)
  }

  claim if at == old @first_unfinished {
    @first_unfinished > at
  } else {
    @first_unfinished == old @first_unfinished
  }

  claim @first_waiting == old @first_waiting
  claim @requests.items() == (old @requests).items()
    .with_item_at(at, Request { ..old @requests[at], state: :finished(outcome) })

  next = @next_unfinished(at)
  @requests[at].state = :finished(outcome)
  if at == @first_unfinished { @first_unfinished = next }

  // This can't push a request out of the window.
  prove every to in 0..=@requests.size { @under_way_before(to) <= (old self).under_way_before(to) }
}

// If no request before `end` was started past the window, then those requests fit in it.
proof fn window_holds(canceled: [Size], reported: Int, first: Int, end: Int) {
  require first <= end
  require every at in first..end {
    under_way.was_canceled(canceled, reported + at)
      or under_way.count(canceled, reported + first, reported + at) < window
  }

  claim under_way.count(canceled, reported + first, reported + end) <= window
  decreases end - first

  if end > first { window_holds(canceled, reported, first, end - 1) }
}
