// Holds up a million requests behind one that's retried for nine hours, while the bus refuses every
// write and no image comes. Gaps must take no longer to serve as time goes on. Then both recover.

import framesync { Driver }
import ../sensor { Bus, Settings, Write }
import ../simulator { Sensor }
import ./support { DeadBus, check }

const requests = 1_000_000

// The run needs a fraction of a second. If each gap visited every request, it would need minutes.
const time_limit = 20s

fn main() {
  var chip = Sensor.new(), driver = Driver.new(), reports = 0
  start = Clock.monotonic()

  // The first needs no write, so its attempts last until its image is given up. The others need
  // one, so they can fail sooner.
  _ = driver.submit(sensor.reset_settings, retries: Size.largest())
  for _ in 1..requests {
    _ = driver.submit(Settings { ..sensor.reset_settings, gain: 32 })
  }

  for _ in 0..requests {
    frame = chip.run_to_gap()
    _ = chip.next_image()
    with Bus = DeadBus {} { driver.on_gap(frame) }
    check(Clock.monotonic() - start < time_limit, "a gap's work doesn't grow")
  }

  check(driver.next_report() is none, "no report overtakes the first")
  while driver.outstanding() > 0 {
    frame = chip.run_to_gap()
    while chip.next_image() is some(image) { _ = driver.on_image(image.frame) }
    with Bus = edit chip { driver.on_gap(frame) }
    while driver.next_report() is some(report) {
      check(report.request == reports, "reports are in order")
      check(reports > 0 or report.outcome is :captured(_), "the first gets its picture")
      reports += 1
    }

    check(Clock.monotonic() - start < time_limit, "the backlog clears")
  }

  Console.print("{reports} reports took {Clock.monotonic() - start}")
}
