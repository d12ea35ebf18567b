// A driver that's wired to a simulated sensor. It checks the rules in NOTES.md as it runs, against
// what the sensor really did, so every test that uses it checks them too.

import framesync { Driver }
import ../sensor { Bus, Exposure, Focus, Frame, Gain, Settings, Write }
import ../simulator { Sensor }
import ./buses { FaultyLens, Tap }
import ./link { Link }
import ./promises { Promises }
import ./record { Record }

// Whether a frame's gap or its images are passed first. README.md tells users to pass the images
// that have arrived first, but an image can also arrive just after the gap. Most tests take that
// order because it's the harder one: the driver books frames before it hears of a spoiled picture.
pub type CallOrder = gap_first | images_first

pub data Rig {
  chip: Sensor = Sensor.new(),
  lens: FaultyLens = FaultyLens {},
  link: Link = Link {},
  driver: Driver = Driver.new(),
  order: CallOrder = :gap_first,
  record: Record = Record {},
  promises: Promises = Promises {},
}

pub fn shot(exposure: Exposure, gain: Gain, focus: Focus = 0) -> Settings {
  Settings { exposure, gain, focus }
}

// Returns a rig that has run a preview up to a gap, which it hasn't served yet.
pub fn preview_until(preview: Settings, gap: Frame, lens: FaultyLens = FaultyLens {}) -> Rig {
  var rig = Rig { lens }
  rig.set_preview(preview)
  for _ in 0..gap { rig.step() }
  rig
}

pub fn Rig.submit(edit self, burst: [Settings], retries: Size = 2) {
  for settings in burst {
    expect @driver.submit(settings, retries) == @record.requests.size
    @record.requests.push(settings)
  }
}

pub fn Rig.cancel(edit self, request: Size) -> Bool {
  is_canceled = @driver.cancel(request)
  if is_canceled { @record.note_cancel(request) }
  expect @driver.outstanding() == @record.outstanding()
  is_canceled
}

pub fn Rig.set_preview(edit self, settings: Settings) {
  @driver.set_preview(settings)
  @record.previews.push(settings)
  @promises.set_preview(settings)
}

pub fn Rig.stop_preview(edit self) {
  @driver.stop_preview()
  @promises.set_preview(none)
}

// Runs to the next gap, and passes it and the images that have arrived.
pub fn Rig.step(edit self) { @step_in(@order) }

pub fn Rig.step_in(edit self, order: CallOrder) {
  frame = @chip.run_to_gap()
  if order == :images_first { @hand_over_images() }
  @serve(frame)
  if order == :gap_first { @hand_over_images() }
}

// Steps until a frame's gap has been served.
pub fn Rig.run_through(edit self, frame: Frame) {
  while @record.truth.size <= frame { @step() }
}

pub fn Rig.serve(edit self, frame: Frame) {
  var tap = Tap {}
  with Bus = edit @chip {
    with Bus = edit @lens {
      with Bus = edit tap { @driver.on_gap(frame) }
    }
  }

  if frame >= @record.current_frame {
    @promises.note_gap(frame, tap.sent, has_requests: @record.outstanding() > 0)
  }

  @record.note_gap(frame, tap.sent)
  expect @chip.overruns == 0
  @collect_reports()
}

pub fn Rig.hand_over_images(edit self) {
  while @chip.next_image() is some(image) {
    @record.truth.push(image)
    @promises.expect_kept(image)
  }

  while @link.next_arrival(@record.truth.size) is some(image) {
    @pass_image(image.number, image.is_intact)
  }

  @collect_reports()
}

pub fn Rig.pass_image(edit self, frame: Frame, is_intact: Bool) {
  @record.note_image(frame, is_intact, @driver.on_image(frame, is_intact))
}

fn Rig.collect_reports(edit self) {
  while @driver.next_report() is some(report) {
    @record.note_report(report)
    if report.outcome is :captured(label) { expect not @link.spoils(label.frame) }
  }

  expect @driver.outstanding() == @record.outstanding()
}

// Runs until every request has been reported.
pub fn Rig.finish(edit self) {
  for _ in 0..100 * (@record.requests.size + 1) {
    if @driver.outstanding() > 0 { @step() }
  }

  expect @driver.outstanding() == 0
}

// The exposure and gain of each frame that has ended.
pub fn Rig.pairs(self) -> List<(Exposure, Gain)> {
  @record.truth.map(image => (image.exposure, image.gain))
}

pub fn Rig.writes_in(self, gap: Frame) -> List<Write> {
  @record.writes.filter_map(((frame, write)) => if frame == gap { write } else { none })
}

// The frames of the pictures that have been reported.
pub fn Rig.picture_frames(self) -> List<Frame> {
  @record.outcomes.filter_map(outcome => if outcome is :captured(label) {
    label.frame
  } else {
    none
  })
}
