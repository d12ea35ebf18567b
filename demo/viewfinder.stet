// The README's viewfinder, with a burst of two pictures in the middle.

import framesync { Driver }
import ../sensor { Bus, Settings }
import ../simulator { Sensor }

fn main() {
  var chip = Sensor.new(), driver = Driver.new()
  driver.set_preview(Settings { exposure: 8000, gain: 32, focus: 0 })

  for _ in 0..8 {
    frame = chip.run_to_gap()
    if frame == 2 {
      _ = driver.submit(Settings { exposure: 500, gain: 16, focus: 0 })
      _ = driver.submit(Settings { exposure: 2000, gain: 64, focus: 0 })
    }

    // Images go first, since a gap gives up on those that are overdue.
    while chip.next_image() is some(image) {
      label = driver.on_image(image.frame) else continue
      Console.print("frame {label.frame}: exposure {label.exposure}, gain {label.gain}")
    }

    with Bus = edit chip { driver.on_gap(frame) }

    while driver.next_report() is some(report) {
      match report.outcome {
        :captured(_) => Console.print("  that's request {report.request}")
        :failed(fault) => Console.print("  request {report.request} failed: {fault}")
        :canceled => Console.print("  request {report.request} was canceled")
      }
    }
  }
}
