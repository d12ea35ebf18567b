// What the rig's driver was told, what it answered and what the sensor really did. Each label and
// report is checked as it's noted.

import framesync { Outcome, Report }
import ../sensor { Exposure, Frame, Gain, Label, Settings, Write }
import ./buses { Sent }

pub data Record {
  // Every request, those whose cancel was answered yes, and every setting of the preview.
  requests: List<Settings> = [],
  canceled: Set<Size> = Set(),
  previews: List<Settings> = [],

  // The README's current frame, worked out from what the driver has been told.
  current_frame: Frame = 0,

  // Each write with the gap that it was sent for, and each label and outcome that was given out.
  writes: List<(Frame, Write)> = [],
  labels: List<Label> = [],
  outcomes: List<Outcome> = [],

  // What really exposed each frame that has ended.
  truth: List<Label> = [],
}

pub fn Record.note_cancel(edit self, request: Size) {
  expect @outcomes.size <= request < @requests.size and not @canceled.has(request)
  @canceled.add(request)
}

pub fn Record.note_gap(edit self, frame: Frame, writes: [Sent]) {
  @current_frame = max(@current_frame, frame + 1)
  for sent in writes {
    @writes.push((frame, sent.write))
    if sent.answer is :landed(landed) { @current_frame = max(@current_frame, landed) }
  }
}

pub fn Record.note_image(edit self, frame: Frame, is_intact: Bool, label: Label?) {
  if is_intact { @current_frame = max(@current_frame, frame) }
  if label is some(given) { @labels.push(given) }

  if frame > @current_frame {
    expect label is none
  } else if frame < @truth.size {
    // A label is never wrong, and is only missing for an image that's very late.
    expect label == @truth[frame] or (label is none and @truth.size - frame > 13)
  } else {
    // Only a wrong number can name the current frame before that has ended.
    expect label?.frame == frame
  }
}

pub fn Record.note_report(edit self, report: Report) {
  expect report.request == @outcomes.size
  expect (report.outcome == :canceled) == @canceled.has(report.request)
  if report.outcome is :captured(label) {
    wanted = @requests[report.request]
    expect label == @truth[label.frame]
    expect label.exposure == wanted.exposure and label.gain == wanted.gain
    expect label.lens == :settled(wanted.focus)
    expect not @outcomes.any(earlier => earlier is :captured(other) and other.frame >= label.frame)
  }

  @outcomes.push(report.outcome)
}

pub fn Record.outstanding(self) -> Int { @requests.size - @outcomes.size }

// A generated cancel counts back from the first number that hasn't been given out.
pub type Age = Int where 0 <= it < 8

pub fn Record.number_at(self, age: Age) -> Size { max(@requests.size - age, 0) }
