// A driver that's wired to a simulated sensor. It checks the rules in NOTES.md as it runs, against
// what the sensor really did, so every test that uses it checks them too.

import framesync { Driver, Outcome }
import ../sensor { Bus, Exposure, Focus, Frame, Gain, Label, Settings, Write }
import ../simulator { Sensor }
import ./buses { FaultyLens, Tap }
import ./promises { Promises }

// Whether a frame's gap or its images are passed first. README.md tells users to pass the images
// that have arrived first, but an image can also arrive just after the gap. Most tests take that
// order because it's the harder one: the driver books frames before it hears of a spoiled picture.
pub type CallOrder = gap_first | images_first

pub data Rig {
  chip: Sensor = Sensor.new(),
  lens: FaultyLens = FaultyLens {},
  driver: Driver = Driver.new(),
  order: CallOrder = :gap_first,
  requests: List<Settings> = [],
  outcomes: List<Outcome> = [],

  // The requests whose cancel was answered yes.
  canceled: Set<Size> = Set(),

  // What really exposed each frame that has ended.
  truth: List<Label> = [],

  // What happens to images on their way to the driver. The lag is in frames.
  image_lag: Size = 0,
  lost: Set<Frame> = Set(),
  damaged: Set<Frame> = Set(),
  images_handled: Size = 0,

  // The numbers that damaged images arrive with, where those aren't their own.
  wrong_numbers: Map<Frame, Frame> = Map(),

  // The README's current frame, worked out from what the driver has been told.
  current_frame: Frame = 0,

  // Each write with the gap that it was sent for, and each label that was given out.
  writes: List<(Frame, Write)> = [],
  labels: List<Label> = [],

  // All the settings that the preview has had.
  previews: List<Settings> = [],
  promises: Promises = Promises {},
}

pub fn shot(exposure: Exposure, gain: Gain, focus: Focus = 0) -> Settings {
  Settings { exposure, gain, focus }
}

pub fn Rig.submit(edit self, burst: [Settings], retries: Size = 2) {
  for settings in burst {
    expect @driver.submit(settings, retries) == @requests.size
    @requests.push(settings)
  }
}

pub fn Rig.cancel(edit self, request: Size) -> Bool {
  is_canceled = @driver.cancel(request)
  if is_canceled {
    expect @outcomes.size <= request < @requests.size and not @canceled.has(request)
    @canceled.add(request)
  }

  expect @driver.outstanding() == @requests.size - @outcomes.size
  is_canceled
}

pub fn Rig.set_preview(edit self, settings: Settings) {
  @driver.set_preview(settings)
  @previews.push(settings)
  @promises.set_preview(settings)
}

pub fn Rig.stop_preview(edit self) {
  @driver.stop_preview()
  @promises.set_preview(none)
}

// Runs to the next gap, and passes it and the images that have arrived.
pub fn Rig.step(edit self) { @step_in(@order) }

pub fn Rig.step_in(edit self, order: CallOrder) {
  frame = @chip.run_to_gap()
  if order == :images_first { @hand_over_images() }
  @serve(frame)
  if order == :gap_first { @hand_over_images() }
}

// Steps until a frame's gap has been served.
pub fn Rig.run_through(edit self, frame: Frame) {
  while @truth.size <= frame { @step() }
}

pub fn Rig.serve(edit self, frame: Frame) {
  var tap = Tap {}
  with Bus = edit @chip {
    with Bus = edit @lens {
      with Bus = edit tap { @driver.on_gap(frame) }
    }
  }

  if frame >= @current_frame {
    @promises.note_gap(frame, tap.sent, has_requests: @outcomes.size < @requests.size)
  }

  @current_frame = max(@current_frame, frame + 1)
  for sent in tap.sent {
    @writes.push((frame, sent.write))
    if sent.answer is :landed(landed) { @current_frame = max(@current_frame, landed) }
  }

  expect @chip.overruns == 0
  @collect_reports()
}

pub fn Rig.hand_over_images(edit self) {
  while @chip.next_image() is some(image) {
    @truth.push(image)
    @promises.expect_kept(image)
  }

  while @images_handled < @truth.size - @image_lag {
    frame = @images_handled
    @images_handled += 1
    if @lost.has(frame) { continue }
    @pass_image(@wrong_numbers.get(frame) else frame, not @damaged.has(frame))
  }

  @collect_reports()
}

pub fn Rig.pass_image(edit self, frame: Frame, is_intact: Bool) {
  if is_intact { @current_frame = max(@current_frame, frame) }
  label = @driver.on_image(frame, is_intact)
  if label is some(given) { @labels.push(given) }

  if frame > @current_frame {
    expect label is none
  } else if frame < @truth.size {
    // A label is never wrong, and is only missing for an image that's very late.
    expect label == @truth[frame] or (label is none and @truth.size - frame > 13)
  } else {
    // Only a wrong number can name the current frame before that has ended.
    expect label?.frame == frame
  }
}

fn Rig.collect_reports(edit self) {
  while @driver.next_report() is some(report) {
    expect report.request == @outcomes.size
    expect (report.outcome == :canceled) == @canceled.has(report.request)
    if report.outcome is :captured(label) {
      wanted = @requests[report.request]
      expect label == @truth[label.frame]
      expect label.exposure == wanted.exposure and label.gain == wanted.gain
      expect label.lens == :settled(wanted.focus)
      expect not @lost.has(label.frame) and not @damaged.has(label.frame)
      expect @picture_frames().all(earlier => earlier < label.frame)
    }

    @outcomes.push(report.outcome)
  }

  expect @driver.outstanding() == @requests.size - @outcomes.size
}

// Runs until every request has been reported.
pub fn Rig.finish(edit self) {
  for _ in 0..100 * (@requests.size + 1) {
    if @driver.outstanding() > 0 { @step() }
  }

  expect @driver.outstanding() == 0
}

// The exposure and gain of each frame that has ended.
pub fn Rig.pairs(self) -> List<(Exposure, Gain)> {
  @truth.map(image => (image.exposure, image.gain))
}

pub fn Rig.writes_in(self, gap: Frame) -> List<Write> {
  @writes.filter_map(((frame, write)) => if frame == gap { write } else { none })
}

// The frames of the pictures that have been reported.
pub fn Rig.picture_frames(self) -> List<Frame> {
  @outcomes.filter_map(outcome => if outcome is :captured(label) { label.frame } else { none })
}
