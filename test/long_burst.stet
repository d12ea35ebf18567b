// Submits a million requests at once, which is over nine hours of pictures, and takes them with a
// fault in about one frame of fifty. It checks every label and report, and prints how long it took.

import framesync { Driver }
import random
import ../sensor { Bus, Exposure, Focus, Gain, Settings }
import ../simulator { Delivery, Sensor }
import ./support { check }

const requests = 1_000_000

fn settings_of(request: Size) -> Settings {
  Settings {
    exposure: Exposure(1 + request * 7919 % 9000),
    gain: Gain(16 + request * 31 % 241),
    focus: Focus(request / 50 * 333 % 1024),
  }
}

fn take_burst(are_images_first: Bool) {
  var chip = Sensor.new(), driver = Driver.new(), rng = random.new(1)
  var reports = 0, pictures = 0, frames = 0
  start = Clock.monotonic()
  for request in 0..requests { _ = driver.submit(settings_of(request)) }

  while driver.outstanding() > 0 {
    check(frames < 2 * requests, "the burst keeps moving")
    if rng.below(100) == 0 { chip.deliver_next([Delivery.late(1)]) }
    frame = chip.run_to_gap()
    if not are_images_first {
      with Bus = edit chip { driver.on_gap(frame) }
    }

    while chip.next_image() is some(image) {
      frames += 1
      check(driver.on_image(image.frame, rng.below(100) != 0) == image, "labels are exact")
      while driver.next_report() is some(report) {
        check(report.request == reports, "reports are in order")
        reports += 1
        :captured(label) = report.outcome else continue
        wanted = settings_of(report.request)
        check(label == image, "a picture is reported with its image")
        check(
          (label.exposure, label.gain, label.lens)
            == (wanted.exposure, wanted.gain, :settled(wanted.focus)),
          "a picture has its request's settings",
        )
        pictures += 1
      }
    }

    if are_images_first {
      with Bus = edit chip { driver.on_gap(frame) }
    }
  }

  check(chip.overruns == 0, "writes fit in the gap")
  check(reports == requests and pictures > requests - 100, "nearly every request is captured")
  Console.print("{pictures} pictures in {frames} frames took {Clock.monotonic() - start}")
}

// README.md tells users to pass images before the gap, but one can also arrive just after it. That
// changes when a spoiled picture is retaken, so this runs both ways.
fn main() {
  take_burst(are_images_first: true)
  take_burst(are_images_first: false)
}
