// A camera sensor driver that gives each frame of a burst its own settings, and labels each image
// with the settings that really exposed it. A preview can run in the frames between pictures.
// sensor.stet describes the sensor.
//
// The driver has no thread or clock. Its owner tells it of each gap and each image, one call at a
// time, and collects the reports.

pub module

// The driver runs in the gap's interrupt. Its claims, and proved.stet, limit the explicit panics
// too.
must only panic explicitly

import ./core/history { History }
import ./core/preview { Preview }
import ./core/queue { Queue }
import ./core/registers { PlannedFrame }
import ./core/schedule
import ./core/writes { Spill }
import ./rules/attempts
import ./rules/preview_rules { GapStart }
import ./rules/truth
import ./sensor { Bus, Frame, Label, Settings }

pub type RequestId = queue.RequestId
pub type Report = queue.Report
pub type Outcome = queue.Outcome
pub type Fault = queue.Fault

// It's unique because a copy would miss the writes that the original made, and give false labels.
pub unique type Driver {
  history: History,
  queue: Queue,
  preview: Preview,

  // The gaps of earlier frames have been served, or are known to be over.
  current_frame: PlannedFrame,
  spill: Spill,

  // Every setting that the preview has been given, which only proofs can see.
  previews: ProofOnly<List<Settings>>,
}
  // The claims below refer to these values, so no other method may change them.
  claim every pub method except [submit] { @queue.submitted == old @queue.submitted }
  claim every pub method except [cancel] { @queue.canceled == old @queue.canceled }
  claim every pub method except [next_report] { @queue.reported == old @queue.reported }
  claim every pub method except [next_report] { @queue.last_picture == old @queue.last_picture }
  claim every pub method except [on_gap] { @history.log == old @history.log }
  claim every pub method except [on_gap] { @spill == old @spill }
  claim every pub method except [on_image] { @queue.received == old @queue.received }
  claim every pub method except [on_gap, on_image] { @current_frame == old @current_frame }
  claim every pub method except [on_gap] { @preview.set_up == old @preview.set_up }
  claim every pub method except [set_preview, stop_preview] {
    @preview.wanted == old @preview.wanted
  }

  claim every pub method except [set_preview] { @previews == old @previews }

  // A write that went around `on_gap` wouldn't be in the log, and would make labels false.
  claim every pub method except [on_gap] { Bus.write never called }

  // No exposure is longer than its frame.
  claim truth.exposures_fit(@history.log)

  // Every label that has been given out is still true, whatever has been written since.
  claim every image in @queue.received {
    image.label.frame <= @current_frame and truth.is_true_label(image.label, @history.log)
  }

  // No frame takes more writes than fit in its gap, however many calls they came from.
  claim every frame: Frame {
    truth.writes_in(@history.log, frame) <= sensor.writes_per_gap
  }

  // A gap that's still to come has had at most one write land in it, which the spill accounts for.
  claim if @spill.landed is some(landed) { landed <= @current_frame and @spill.writes > 0 }
  claim every frame: Frame {
    if frame >= @current_frame {
      truth.writes_in(@history.log, frame) <= if @spill.landed == frame { 1 } else { 0 }
    }
  }

  // No request waits for an image that has already been labeled, so none is called lost by mistake.
  claim every request in @queue.requests.items() {
    every image in @queue.received {
      if request.state is :booked(frame) { image.label.frame < frame }
    }
  }

  // Nor does one wait for an image that couldn't be labeled if it came.
  claim every request in @queue.requests.items() {
    if request.state is :booked(frame) { frame >= @history.first_remembered() }
  }

  // A preview frame is only set up with an exposure and a gain that were set together. That
  // exposure is the one that was written last.
  claim if @preview.wanted is some(wanted) { @previews.has(wanted) }
  claim if @preview.set_up is some(set_up) {
    @previews.has(set_up.settings)
      and set_up.settings.exposure == truth.exposure_by(@history.log, @current_frame)
  }

  claim @history.last_landing() <= @current_frame and @queue.last_picture <= @current_frame
  claim attempts.share_a_focus(@queue, @current_frame - 1)
  claim every pub method except [on_gap, on_image] {
    if (old self).is_on_track() { @is_on_track() }
  }

  // Every request finishes. The oldest unfinished one has at most 20 gaps for each attempt, each
  // gap that's served uses one up, and no call gives any back.
  claim if @queue.requests.items().get(@queue.first_unfinished) is some(oldest) {
    1 <= @gaps_to_finish_oldest() <= 20 * (oldest.retries_left + 1)
  }

  claim every pub method {
    @finished() >= (old self).finished()
      and if @finished() == (old self).finished() < old @queue.submitted.size {
        @gaps_to_finish_oldest() <= (old self).gaps_to_finish_oldest()
      }
  }

  claim every request in @queue.requests.items() {
    if request.state is :booked(frame) { frame < @current_frame + registers.longest_lead }
  }

// How many requests have finished, up to the oldest that hasn't.
spec fn Driver.finished(self) -> Int { @queue.reported + @queue.first_unfinished }

// A limit on the gaps that can be served before the oldest unfinished request finishes.
spec fn Driver.gaps_to_finish_oldest(self) -> Int {
  oldest = @queue.requests.items().get(@queue.first_unfinished) else return 0
  attempts.gaps_to_finish(oldest, @current_frame, @is_whole(@current_frame))
}

// Whether every booking will get its settings, if the gaps from here on are served punctually. Then
// neither the next gap nor an image from before it can show a `missed_write`.
spec fn Driver.is_on_track(self) -> Bool {
  attempts.are_on_track(@queue, @history.log, @current_frame)
}

// Whether a gap has room for three writes, if it's the next one to be served.
spec fn Driver.is_whole(self, frame: Int) -> Bool {
  @spill.writes == 0 or (@spill.landed is some(landed) and landed < frame)
}

// Whether the gap that this driver goes on to serve is whole, and has only punctual writes.
spec fn Driver.is_clean(self, frame: Int) -> Bool {
  @is_whole(frame) and truth.were_punctual(frame)
}

// What a gap starts with, if it's the next one to be served.
spec fn Driver.gap_start(self, frame: PlannedFrame) -> GapStart {
  GapStart { preview: @preview, log: @history.log, room: @spill.room_in(frame) }
}

// Returns a driver for a sensor that has just been reset. Nothing else may write its registers.
pub fn Driver.new() -> Driver {
  claim result.history.log == [] and result.queue.submitted == [] and result.queue.reported == 0
  claim result.queue.received == [] and result.current_frame == 0 and result.spill == Spill {}
  claim result.preview == Preview {} and result.previews == [] and result.queue.canceled == []

  Driver {
    history: History.new(),
    queue: Queue.new(),
    preview: Preview {},
    current_frame: 0,
    spill: Spill {},
    previews: proof_only([]),
  }
}

// Asks for one picture. If its frame is spoiled, it's tried up to `retries` more times.
pub fn Driver.submit(edit self, settings: Settings, retries: Size = 2) -> RequestId {
  claim result == old @queue.submitted.size
    and @queue.submitted == old @queue.submitted + [settings]

  claim @queue.requests.items()
    == old @queue.requests.items()
      + [queue.Request { settings, retries_left: retries, state: :waiting }]

  claim never panics except [queue.out_of_request_numbers]
  claim before queue.out_of_request_numbers() { old @queue.submitted.size == Size.largest() }

  @queue.submit(settings, retries)
}

// Cancels a request, and returns whether it was still unfinished. If so, it gets no picture,
// nothing more is written for it, and it's reported in its turn as `canceled`. If not, or if
// there's no such request, nothing changes.
pub fn Driver.cancel(edit self, request: RequestId) -> Bool {
  spec at = request - old @queue.reported
  spec requests = old @queue.requests.items()

  // It's yes for just the unfinished requests, and a no changes nothing.
  claim result == (0 <= at < requests.size and requests[at].state is not :finished(_))
  claim if not result { identical(self, old self) }
  claim @queue.canceled == old @queue.canceled + if result { [request] } else { [] }

  // The request gives up its frame, and every other keeps its own frame and its retries.
  claim @queue.requests.size == requests.size
  claim if result { @queue.requests[at].is_canceled() }
  claim every other, was in requests { other == at or @queue.requests[other] == was }

  claim never allocates
  claim never panics
  claim terminates

  @queue.cancel(request)
}

// Starts the preview, or replaces its settings. It runs in the frames that requests don't need,
// from two frames after the next gap. Only the last call of this or `stop_preview` before a gap
// counts.
pub fn Driver.set_preview(edit self, settings: Settings) {
  claim @preview.wanted == settings and identical(@queue, old @queue)
  claim @previews == old @previews + [settings]
  claim never allocates
  claim never panics

  @previews = proof_only(@previews + [settings])
  @preview.wanted = settings
}

// Stops the preview. A frame that's already set up for it still gets its gain.
pub fn Driver.stop_preview(edit self) {
  claim @preview.wanted is none and identical(@queue, old @queue)
  claim never allocates
  claim never panics

  @preview.wanted = none
}

// The number of requests that have been submitted and not yet reported.
pub fn Driver.outstanding(self) -> Size {
  claim result == @queue.submitted.size - @queue.reported

  @queue.size()
}

// Writes the registers for the coming frames. Call it as the gap at the end of `frame` opens.
// Pass the images that have already arrived first, or one that's overdue is given up as lost.
//
// Only pass a gap while it's still open, or refused writes can overfill a later one. A gap may be
// skipped, and one that's repeated or known to be over is ignored.
pub fn Driver.on_gap(edit self, frame: Frame) uses Bus {
  // A gap is served unless it's repeated or known to be over.
  spec is_served = frame >= old @current_frame
  spec start = (old self).gap_start(frame)

  // The log, which labels are proved against, gains exactly what the sensor acknowledged.
  claim @history.log == old @history.log + truth.landings(Bus.write.calls)

  // The writes fit in the gap: there are few enough, and none follows a late one.
  claim Bus.write.calls.size <= sensor.writes_per_gap
  claim before Bus.write(_) {
    every Bus.write(_) returned answer {
      if answer is :landed(landed) { landed == frame }
    }
  }

  // They also fit beside the writes of the last gap that may have gone into this one. Those count
  // even if they were refused, unless a late write's answer shows that they were over sooner.
  claim if is_served and (old @spill.landed is none or old @spill.landed == frame) {
    old @spill.writes + Bus.write.calls.size <= sensor.writes_per_gap
  }

  // The spill counts the writes of this gap that may have gone into a later one.
  claim if is_served {
    @spill.writes == truth.unplaced(Bus.write.calls, frame)
      and if @spill.landed is some(landed) {
        last Bus.write returned answer and answer == :landed(landed)
      }
  }

  // No gap is served twice.
  claim @current_frame >= max(old @current_frame, frame + 1)
    and if not is_served { Bus.write never called and identical(self, old self) }

  // The driver never takes the sensor to be further on than it has been told.
  claim @current_frame == max(old @current_frame, frame + 1)
    or last Bus.write returned answer and answer == :landed(@current_frame)

  // A request is only retried or failed for a real fault.
  claim @queue.requests.size == old @queue.requests.size
  claim every at, was in (old @queue.requests).items() {
    now = @queue.requests[at]
    fault = attempts.fault_at_gap(was, old @history.log, frame)
    if is_served {
      attempts.is_fair(was, now, fault)
        and if now.state is :booked(due) { due > frame or (now == was and fault is none) }
    }
  }

  // A clean gap leaves every booking on track, whatever went wrong before, and the frame that it
  // sets up is no longer than its exposure needs.
  claim if is_served and (old self).is_clean(frame) {
    @is_on_track()
      and @current_frame == frame + 1
      and @spill.writes == 0
      and truth.frame_length_by(@history.log, frame) == max(
        truth.exposure_by(@history.log, frame) + sensor.exposure_margin,
        sensor.shortest_frame,
      )
  }

  // It also does all that it should for the preview.
  claim if is_served and (old self).is_clean(frame) {
    preview_rules.hold_in_clean_gap(start, @gap_start(frame + 1), @queue, frame)
  }

  // If no request needs the gap, a lens that refuses its writes doesn't stop the preview's exposure
  // and gain, or separate them, however little room there is.
  claim if is_served
      and attempts.leaves_free(@queue, frame + 1)
      and truth.were_punctual_but_for_focus(frame) {
    @spill.landed is none
      and preview_rules.hold_with_stuck_lens(start, @gap_start(frame + 1), frame)
  }

  // Each gap that's served brings the oldest unfinished request nearer to its end.
  claim if is_served and (old self).finished() < @queue.submitted.size {
    @finished() > (old self).finished()
      or @gaps_to_finish_oldest() < (old self).gaps_to_finish_oldest()
  }

  claim terminates

  if frame < @current_frame { return }
  var room = @spill.room_in(frame)
  schedule.review(edit @queue, @history, frame)
  schedule.book(edit @queue, @history, frame, room)

  // A request that's still waiting now will have a whole gap next.
  spec oldest = @queue.first_unfinished
  prove if oldest == old @queue.first_unfinished and oldest < @queue.requests.size {
    @queue.is_stalled() == (@queue.requests[oldest].state == :waiting)
      and attempts.gaps_to_finish(@queue.requests[oldest], frame + 1, true)
        < (old self).gaps_to_finish_oldest()
  }

  // If a request is waiting for a whole gap, any write now could take room from the next one too.
  if @queue.is_stalled() { room = 0 }
  demand = schedule.demand(@queue, frame)
  base = schedule.target(@queue, @history, frame)
  plan = @preview.plan(base, demand, @history, frame)
  spec before = @history
  @spill = writes.send(edit @history, plan.target, frame, room, plan.order)

  proof attempts.gap_keeps_on_track(@queue, plan.target, before.log, @history.log, frame)
  proof preview_rules.plan_keeps_them(
    @preview, base, @queue, before, @history, room, @spill.writes, frame,
  )
  @preview.set_up = @preview.set_up_by(demand, @history.latest(), frame)
  @current_frame = @spill.landed else (frame + 1)

  // This step keeps the proof quick.
  prove if @preview.set_up is some(set_up) {
    set_up.settings.exposure == @history.latest().exposure
  }
}

// Returns the label for a frame's image, and settles the request that the frame was booked for.
// It returns none if the image is so late that the history no longer reaches its frame.
//
// Call it for each image, in order. An image that's skipped counts as lost. `is_intact` is false if
// the image was damaged on its way from the sensor. Its number may then be wrong too, so if that's
// above the current frame, the image gets no label and counts as skipped. The current frame is the
// latest that the gaps, the writes and the intact images show the sensor to have reached.
//
// If you doubt an image's number, pass it as damaged. An intact image's number is believed, and
// every gap before it is ignored from then on.
pub fn Driver.on_image(edit self, frame: Frame, is_intact: Bool = true) -> Label? {
  spec is_ignored = not is_intact and frame > old @current_frame

  // A label is true. Unless its image is ignored, any frame that's recent or that a request is
  // waiting for gets one.
  claim if result is some(label) {
    label.frame == frame and truth.is_true_label(label, @history.log)
  }

  claim if frame >= old @current_frame - 13 and not is_ignored { result is not none }
  claim every was in (old @queue.requests).items() {
    if was.state is :booked(due) and due == frame and not is_ignored { result is not none }
  }

  // Only an intact image can show that a gap is over, so no damaged one gets a gap ignored.
  claim @current_frame
    == if is_intact { max(old @current_frame, frame) } else { old @current_frame }

  // An image that's ignored might as well not have been passed.
  claim if is_ignored { result is none and identical(self, old self) }

  claim @queue.received
    == old @queue.received
      + if result is some(label) { [queue.Image { label, is_intact }] } else { [] }

  // A request is only retried or failed for a real fault.
  claim @queue.requests.size == old @queue.requests.size
  claim every at, was in (old @queue.requests).items() {
    now = @queue.requests[at]
    if result is some(label) {
      attempts.is_fair(was, now, attempts.fault_in_image(was, label, is_intact))
        and if now.state is :booked(_) { now == was }
    } else {
      now == was
    }
  }

  // Unless it shows that a gap was skipped, an image finds every write in place.
  claim if (old self).is_on_track() and frame <= old @current_frame {
    @is_on_track() and every was in (old @queue.requests).items() {
      if result is some(label) {
        attempts.fault_in_image(was, label, is_intact) != :missed_write
      }
    }
  }

  claim never allocates
  claim never panics
  claim terminates

  if not is_intact and frame > @current_frame { return none }
  @current_frame = max(@current_frame, frame)
  label = try @history.label(frame)
  @queue.receive(label, is_intact)
  label
}

// Returns the report on the oldest request, once that has finished.
pub fn Driver.next_report(edit self) -> Report? {
  // Reports come in order, and none is skipped or repeated.
  claim @queue.reported == old @queue.reported + if result is none { 0 } else { 1 }
  claim if result is some(report) {
    report.request == old @queue.reported and report.request < @queue.submitted.size
  }

  // A report is ready as soon as the oldest request has finished, and says how it did.
  spec requests = old @queue.requests.items()
  claim if requests.first() is some(oldest) and oldest.state is :finished(outcome) {
    result?.outcome == outcome and @queue.requests.items() == requests[1..]
  } else {
    result is none and @queue.requests.items() == requests
  }

  // It says `canceled` exactly if a cancel of the request was answered yes. None can be after this.
  claim if result is some(report) {
    (report.outcome == :canceled) == @queue.canceled.has(report.request)
  }

  // A picture is an intact image that was really exposed with its request's settings.
  claim if result is some(report) and report.outcome is :captured(label) {
    queue.is_picture_for(label, @queue.submitted[report.request], @queue.received)
      and truth.is_true_label(label, @history.log)
  }

  // Each picture is from a later frame than the one before, so no two requests share a frame.
  claim if result is some(report) and report.outcome is :captured(label) {
    label.frame > old @queue.last_picture and @queue.last_picture == label.frame
  } else {
    @queue.last_picture == old @queue.last_picture
  }

  claim never allocates
  claim never panics

  @queue.next_report()
}
