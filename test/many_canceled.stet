// Submits a million requests and cancels all but one in a thousand, oldest first, newest first and
// in a random order. The rest get consecutive frames, while the million lie between them.

import framesync { Driver }
import random
import ../sensor { Bus, Settings }
import ../simulator { Sensor }
import ./support { check }

const requests = 1_000_000
const kept = Settings { exposure: 500, gain: 32, focus: 0 }
const unwanted = Settings { exposure: 65_527, gain: 256, focus: 1023 }

// The run needs about a second. If a cancel or a gap visited the canceled requests, it would need
// minutes.
const time_limit = 30s

// For this many frames no image comes, so the oldest request keeps being retried.
const frames_without_images = 200_000

fn is_kept(request: Size) -> Bool { request % 1000 == 0 }

fn cancel_in(order: [Size], start: MonotonicTime) {
  var chip = Sensor.new(), driver = Driver.new(), reports = 0, last_picture: Size? = none
  for request in 0..requests {
    _ = driver.submit(if is_kept(request) { kept } else { unwanted }, retries: Size.largest())
  }

  for request in order {
    if not is_kept(request) {
      check(driver.cancel(request), "a waiting request can be canceled")
    }

    check(Clock.monotonic() - start < time_limit, "a cancel's work doesn't grow")
  }

  while driver.outstanding() > 0 {
    frame = chip.run_to_gap()
    image = chip.next_image() else panic("every frame has an image")
    check(image.exposure != unwanted.exposure, "nothing is written for a canceled request")
    if frame >= frames_without_images { _ = driver.on_image(frame) }
    with Bus = edit chip { driver.on_gap(frame) }

    while driver.next_report() is some(report) {
      check(report.request == reports, "reports are in order")
      check((report.outcome == :canceled) != is_kept(reports), "just the canceled ones say so")
      reports += 1
      :captured(label) = report.outcome else continue
      check(last_picture is none or last_picture == label.frame - 1, "no frame is wasted")
      last_picture = label.frame
    }

    check(Clock.monotonic() - start < time_limit, "a gap's work doesn't grow")
  }

  check(reports == requests and last_picture is not none, "every request is reported")
}

fn main() {
  var order: List<Size> = List.filled_by(requests, request => request), rng = random.new(1)
  start = Clock.monotonic()
  cancel_in(order, start)
  order.reverse()
  cancel_in(order, start)
  rng.shuffle(edit order)
  cancel_in(order, start)
  Console.print("three rounds of {requests} requests took {Clock.monotonic() - start}")
}
