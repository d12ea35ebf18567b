// Takes a bracketed burst on the simulated sensor, with one late write and one damaged image, and
// prints each frame's label. On real hardware, `Bus` would be your own provider, and the two `on_`
// calls would come from the gap's interrupt and from the image receiver.

import framesync { Driver, Report }
import ../sensor { Bus, Label, Settings }
import ../simulator { Sensor }

const burst = [
  Settings { exposure: 250, gain: 16, focus: 0 },
  Settings { exposure: 1000, gain: 32, focus: 0 },
  Settings { exposure: 4000, gain: 64, focus: 0 },
  Settings { exposure: 16_000, gain: 16, focus: 0 },
  Settings { exposure: 500, gain: 128, focus: 400 },
]

const damaged_frame = 9

fn describe(label: Label) -> Text {
  lens = match label.lens {
    :settled(position) => "{position}"
    :moving(from, to) => "{from} > {to}"
  }

  row("{label.frame}", "{label.exposure}", "{label.frame_length}", "{label.gain}", lens)
}

fn row(frame: Str, exposure: Str, length: Str, gain: Str, lens: Str) -> Text {
  "{frame.pad_start(5)}{exposure.pad_start(10)}{length.pad_start(8)}{gain.pad_start(6)}{lens.pad_start(11)}"
}

fn summary(report: Report) -> Text {
  match report.outcome {
    :captured(_) => "request {report.request}"
    :failed(fault) => "request {report.request} failed: {fault}"
    :canceled => "request {report.request} was canceled"
  }
}

fn main() {
  var chip = Sensor.new(), driver = Driver.new()
  chip.deliver_next([:on_time, :on_time, :late(1)])
  for settings in burst { _ = driver.submit(settings) }

  Console.print(row("frame", "exposure", "length", "gain", "lens"))
  while driver.outstanding() > 0 {
    frame = chip.run_to_gap()

    // Images go first, since a gap gives up on those that are overdue.
    while chip.next_image() is some(image) {
      is_intact = image.frame != damaged_frame
      label = driver.on_image(image.frame, is_intact)
      var line = if label is some(known) { describe(known) } else { "{image.frame} has no label" }
      if not is_intact { line.add("  damaged") }
      while driver.next_report() is some(report) { line.add("  {summary(report)}") }
      Console.print(line)
    }

    with Bus = edit chip { driver.on_gap(frame) }
  }
}
