// A driver that's wired to a simulated sensor. It checks the rules in NOTES.md as it runs, against
// what the sensor really did, so every test that uses it checks them too.

import framesync { Driver, Outcome }
import ../sensor { Bus, Exposure, Focus, Frame, Gain, Label, Settings, Write }
import ../simulator { Sensor }

// Whether a frame's gap or its images are passed first. README.md tells users to pass the images
// that have arrived first, but an image can also arrive just after the gap. Most tests take that
// order because it's the harder one: the driver books frames before it hears of a spoiled picture.
pub type CallOrder = gap_first | images_first

pub data Rig {
  chip: Sensor = Sensor.new(),
  driver: Driver = Driver.new(),
  order: CallOrder = :gap_first,
  requests: List<Settings> = [],
  outcomes: List<Outcome> = [],

  // The requests whose cancel was answered yes.
  canceled: Set<Size> = Set(),

  // What really exposed each frame that has ended.
  truth: List<Label> = [],

  // What happens to images on their way to the driver. The lag is in frames.
  image_lag: Size = 0,
  lost: Set<Frame> = Set(),
  damaged: Set<Frame> = Set(),
  images_handled: Size = 0,

  // The numbers that damaged images arrive with, where those aren't their own.
  wrong_numbers: Map<Frame, Frame> = Map(),

  // How many of the coming writes of focus the lens refuses, at once and on its own.
  focus_refusals: Size = 0,

  // The README's current frame, worked out from what the driver has been told.
  current_frame: Frame = 0,

  // Each write with the gap that it was sent for, and each label that was given out.
  writes: List<(Frame, Write)> = [],
  labels: List<Label> = [],

  // The preview, and all the settings that it has had.
  preview: Settings? = none,
  previews: List<Settings> = [],

  // The whole, punctual gaps in a row in which the preview was left alone with no request
  // outstanding, and the frames that those promise it. A fair gap is the same, except that it may
  // be short of room, and its focus may be refused.
  calm_gaps: Size = 0,
  fair_gaps: Size = 0,
  promised: Map<Int, Settings> = Map(),

  // The last gap that was served, and the last one that its writes may have taken room from.
  last_gap: Int = -1,
  spilled_into: Int = -1,
}

pub fn shot(exposure: Exposure, gain: Gain, focus: Focus = 0) -> Settings {
  Settings { exposure, gain, focus }
}

pub fn Rig.submit(edit self, burst: [Settings], retries: Size = 2) {
  for settings in burst {
    expect @driver.submit(settings, retries) == @requests.size
    @requests.push(settings)
  }
}

pub fn Rig.cancel(edit self, request: Size) -> Bool {
  is_canceled = @driver.cancel(request)
  if is_canceled {
    expect @outcomes.size <= request < @requests.size and not @canceled.has(request)
    @canceled.add(request)
  }

  expect @driver.outstanding() == @requests.size - @outcomes.size
  is_canceled
}

pub fn Rig.set_preview(edit self, settings: Settings) {
  @driver.set_preview(settings)
  @preview = settings
  @previews.push(settings)
  @calm_gaps = 0
  @fair_gaps = 0
}

pub fn Rig.stop_preview(edit self) {
  @driver.stop_preview()
  @preview = none
}

// Runs to the next gap, and passes it and the images that have arrived.
pub fn Rig.step(edit self) { @step_in(@order) }

pub fn Rig.step_in(edit self, order: CallOrder) {
  frame = @chip.run_to_gap()
  if order == :images_first { @hand_over_images() }
  @serve(frame)
  if order == :gap_first { @hand_over_images() }
}

// Steps until a frame's gap has been served.
pub fn Rig.run_through(edit self, frame: Frame) {
  while @truth.size <= frame { @step() }
}

// Notes one gap's writes on their way to the sensor. Reading `Bus.write.calls` at every gap would
// take more memory than a long test has.
type Tap {
  focus_refusals: Size,
  writes: List<Write> = [],
  answers: List<Bus.write> = [],
  last_landing: Frame = 0,
}

Tap is Bus {
  fn write(edit self, write: Write) -> Bus.write {
    is_refused = write is :focus(_) and @focus_refusals > 0
    if is_refused { @focus_refusals -= 1 }
    answer: Bus.write = if is_refused { :refused } else { Bus.write(write) }
    @writes.push(write)
    @answers.push(answer)
    if answer is :landed(frame) { @last_landing = frame }
    answer
  }
}

pub fn Rig.serve(edit self, frame: Frame) {
  var tap = Tap { focus_refusals: @focus_refusals }
  with Bus = edit @chip {
    with Bus = edit tap { @driver.on_gap(frame) }
  }

  @focus_refusals = tap.focus_refusals
  for write in tap.writes { @writes.push((frame, write)) }
  if frame >= @current_frame {
    @count_fair_gaps(frame, tap)
    @count_calm_gaps(frame, tap.answers)
  }

  @current_frame = max(@current_frame, max(frame + 1, tap.last_landing))
  expect @chip.overruns == 0
  @collect_reports()
}

fn Rig.count_fair_gaps(edit self, frame: Frame, tap: Tap) {
  if frame != @last_gap + 1 { @fair_gaps = 0 }
  var is_fair = @outcomes.size == @requests.size
  for at, answer in tap.answers {
    is_refused_focus = answer == :refused and tap.writes[at] is :focus(_)
    if answer != :landed(frame) and not is_refused_focus { is_fair = false }
  }

  @fair_gaps = if is_fair { @fair_gaps + 1 } else { 0 }
  if @fair_gaps >= 6 and @preview is some(settings) { @promised[frame + 1] = settings }
}

fn Rig.count_calm_gaps(edit self, frame: Frame, answers: [Bus.write]) {
  if frame != @last_gap + 1 { @calm_gaps = 0 }
  is_calm = frame > @spilled_into
    and answers.all(answer => answer == :landed(frame))
    and @outcomes.size == @requests.size
  @calm_gaps = if is_calm { @calm_gaps + 1 } else { 0 }
  if @calm_gaps >= 3 and @preview is some(settings) { @promised[frame + 1] = settings }

  @last_gap = frame
  @spilled_into = match answers.last() {
    none => frame
    some(:landed(landed)) => landed
    some(:refused) => Int.max_value()
  }
}

pub fn Rig.hand_over_images(edit self) {
  while @chip.next_image() is some(image) {
    @truth.push(image)
    if @promised.get(image.frame) is some(settings) {
      expect image.exposure == settings.exposure and image.gain == settings.gain
    }
  }

  while @images_handled < @truth.size - @image_lag {
    frame = @images_handled
    @images_handled += 1
    if @lost.has(frame) { continue }
    @pass_image(@wrong_numbers.get(frame) else frame, not @damaged.has(frame))
  }

  @collect_reports()
}

pub fn Rig.pass_image(edit self, frame: Frame, is_intact: Bool) {
  if is_intact { @current_frame = max(@current_frame, frame) }
  label = @driver.on_image(frame, is_intact)
  if label is some(given) { @labels.push(given) }

  if frame > @current_frame {
    expect label is none
  } else if frame < @truth.size {
    // A label is never wrong, and is only missing for an image that's very late.
    expect label == @truth[frame] or (label is none and @truth.size - frame > 13)
  } else {
    // Only a wrong number can name the current frame before that has ended.
    expect label?.frame == frame
  }
}

fn Rig.collect_reports(edit self) {
  while @driver.next_report() is some(report) {
    expect report.request == @outcomes.size
    expect (report.outcome == :canceled) == @canceled.has(report.request)
    if report.outcome is :captured(label) {
      wanted = @requests[report.request]
      expect label == @truth[label.frame]
      expect label.exposure == wanted.exposure and label.gain == wanted.gain
      expect label.lens == :settled(wanted.focus)
      expect not @lost.has(label.frame) and not @damaged.has(label.frame)
      expect @picture_frames().all(earlier => earlier < label.frame)
    }

    @outcomes.push(report.outcome)
  }

  expect @driver.outstanding() == @requests.size - @outcomes.size
}

// Runs until every request has been reported.
pub fn Rig.finish(edit self) {
  for _ in 0..100 * (@requests.size + 1) {
    if @driver.outstanding() > 0 { @step() }
  }

  expect @driver.outstanding() == 0
}

// The exposure and gain of each frame that has ended.
pub fn Rig.pairs(self) -> List<(Exposure, Gain)> {
  @truth.map(image => (image.exposure, image.gain))
}

pub fn Rig.writes_in(self, gap: Frame) -> List<Write> {
  @writes.filter_map(((frame, write)) => if frame == gap { write } else { none })
}

// The frames of the pictures that have been reported.
pub fn Rig.picture_frames(self) -> List<Frame> {
  @outcomes.filter_map(outcome => if outcome is :captured(label) { label.frame } else { none })
}
