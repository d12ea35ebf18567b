// Runs the viewfinder for a million frames, which is over nine hours, with new settings before
// every gap and a picture every 100 frames. It checks every frame, and prints how long it took.

import framesync { Driver }
import ../sensor { Bus, Exposure, Focus, Gain, Settings }
import ../simulator { Sensor }
import ./support { check }

const frames = 1_000_000
const picture = Settings { exposure: 20_000, gain: 16, focus: 0 }

// The lens stays put, so no gap needs four writes and no picture has to wait.
fn preview_at(gap: Size) -> Settings {
  Settings { exposure: Exposure(1 + gap * 7919 % 9000), gain: Gain(16 + gap * 31 % 241), focus: 0 }
}

fn has_picture(gap: Size) -> Bool { gap % 100 == 50 }

fn main() {
  var chip = Sensor.new(), driver = Driver.new(), pictures = 0
  start = Clock.monotonic()
  for gap in 0..frames {
    driver.set_preview(preview_at(gap))
    if has_picture(gap) { _ = driver.submit(picture, retries: 0) }
    frame = chip.run_to_gap()

    image = chip.next_image() else panic("every frame has an image")
    check(driver.on_image(frame) == image, "labels are exact")
    if frame >= 2 {
      wanted = if has_picture(frame - 2) { picture } else { preview_at(frame - 2) }
      check(
        (image.exposure, image.gain) == (wanted.exposure, wanted.gain),
        "a frame has the settings from two gaps before",
      )
      check(image.frame_length == max(wanted.exposure + 8, 3333), "no frame is too long")
    }

    with Bus = edit chip { driver.on_gap(frame) }

    while driver.next_report() is some(report) {
      check(report.outcome == :captured(image), "a picture is reported with its image")
      pictures += 1
    }
  }

  check(chip.overruns == 0, "writes fit in the gap")
  check(pictures == frames / 100, "every request is captured")
  Console.print("{frames} frames with {pictures} pictures took {Clock.monotonic() - start}")
}
