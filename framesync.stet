// A camera sensor driver that gives each frame of a burst its own settings, and labels each image
// with the settings that really exposed it. sensor.stet describes the sensor.
//
// The driver has no thread or clock. Its owner tells it of each gap and each image, one call at a
// time, and collects the reports.

pub module

import ./core/history { History }
import ./core/queue { Queue }
import ./core/schedule
import ./core/writes
import ./sensor { Bus, Frame, Label, Settings }

pub type RequestId = queue.RequestId
pub type Report = queue.Report
pub type Outcome = queue.Outcome
pub type Fault = queue.Fault

// It's unique because a copy would miss the writes that the original made, and give false labels.
pub unique type Driver {
  history: History,
  queue: Queue,

  // The gaps of earlier frames have been served, or are known to be over.
  next_gap: Frame,
}

// Returns a driver for a sensor that has just been reset. Nothing else may write its registers.
pub fn Driver.new() -> Driver {
  Driver { history: History.new(), queue: Queue.new(), next_gap: 0 }
}

// Asks for one picture. If its frame is spoiled, it's tried up to `retries` more times.
pub fn Driver.submit(edit self, settings: Settings, retries: Size = 2) -> RequestId {
  @queue.submit(settings, retries)
}

// The number of requests that have been submitted and not yet reported.
pub fn Driver.outstanding(self) -> Size { @queue.size() }

// Writes the registers for the coming frames. Call it as the gap at the end of `frame` opens.
// A gap may be skipped, and one that's repeated or known to be over is ignored.
pub fn Driver.on_gap(edit self, frame: Frame) uses Bus {
  if frame < @next_gap { return }
  schedule.review(edit @queue, @history, frame)
  schedule.book(edit @queue, @history, frame)
  @next_gap = writes.send(edit @history, schedule.target(@queue, @history, frame), frame)
}

// Returns the label for a frame's image, and settles the request that the frame was booked for.
// It returns none if the image is so late that the history no longer reaches its frame.
//
// Call it for each image, in order. An image that's skipped counts as lost. `is_intact` is false if
// the image was damaged on its way from the sensor.
pub fn Driver.on_image(edit self, frame: Frame, is_intact: Bool = true) -> Label? {
  @next_gap = max(@next_gap, frame)
  label = try @history.label(frame)
  @queue.receive(label, is_intact)
  label
}

// Returns the report on the oldest request, once that has finished.
pub fn Driver.next_report(edit self) -> Report? { @queue.next_report() }
