// Compares the driver with a plain model of the rules for requests, canceling and the preview, when
// nothing goes wrong. The model decides frames and not writes, and shares no code with the driver.

import random
import ../sensor { Label, Settings }
import ./link { Lag, Link }
import ./record { Age }
import ./rig { Rig, shot }

data Request { number: Size, settings: Settings }

data Model {
  preview: Settings? = none,
  waiting: Deque<Request> = Deque(),
  pictures: Map<Int, Request> = Map(),

  // The gain that each preview frame was set up with.
  preview_gains: Map<Int, Int> = Map(),

  // By frame, as far as they're decided. `lens` has the position as each frame begins.
  exposures: List<Int> = [1000, 1000],
  gains: List<Int> = [16],
  lens: List<Int> = [0, 0],
  focus: Int = 0,
}

fn length_for(exposure: Int) -> Int { max(exposure + 8, 3333) }

fn Model.last_picture(self) -> Int { @pictures.keys().last() else -1 }

// Returns the frame that a request gets in gap n, or none if it has to wait.
fn Model.frame_for(self, request: Settings, n: Int) -> Int? {
  last = @last_picture()
  if last > n + 1 { return none }
  if last == n + 1 and @pictures.get(last)?.settings.focus != request.focus { return none }
  distance = (Int(request.focus) - @lens[n + 1]).abs()
  is_ready = @exposures[n + 1] == request.exposure and distance == 0 and @focus == request.focus
  if last <= n and is_ready { n + 1 } else { n + 1 + max(distance.ceil_div(256), 1) }
}

// Decides the gain and the lens of frame n + 1, and the exposure of frame n + 2.
fn Model.gap(edit self) {
  n = @gains.size - 1
  old_focus = @focus
  while @waiting.first() is some(request) and @frame_for(request.settings, n) is some(frame) {
    @pictures[frame] = request
    @focus = request.settings.focus
    @waiting.pop_front()
  }

  preview = if @waiting.is_empty() and @last_picture() < n + 2 { @preview } else { none }
  var exposure = min(@exposures[n + 1], 3325), gain = @preview_gains.get(n + 1) else @gains[n]
  if @pictures.get(n + 1) is some(picture) { gain = picture.settings.gain }
  if @pictures.get(n + 2) is some(picture) { exposure = picture.settings.exposure }
  if preview is some(settings) {
    exposure = settings.exposure
    @preview_gains[n + 2] = settings.gain
    if @last_picture() <= n { @focus = settings.focus }
  }

  needs_four_writes = gain != @gains[n]
    and @focus != old_focus
    and length_for(exposure) != length_for(@exposures[n + 1])
  if needs_four_writes and preview is none {
    gain = @gains[n]
  } else if needs_four_writes {
    exposure = @exposures[n + 1]
    @preview_gains[n + 2] = gain
  }

  @exposures.push(exposure)
  @gains.push(gain)
  @lens.push(@focus.clamp(@lens[n + 1] - 256, @lens[n + 1] + 256))
}

// Forgets a request, unless its image has come. What's been decided for its frame stays.
fn Model.cancel(edit self, number: Size, images: Size) -> Bool {
  before = @waiting.size + @pictures.size
  @waiting.retain(request => request.number != number)
  @pictures.retain((frame, request) => request.number != number or frame < images)
  @waiting.size + @pictures.size < before
}

fn Model.label(self, frame: Size) -> Label {
  (start, end) = (sensor.Focus(@lens[frame]), sensor.Focus(@lens[frame + 1]))
  Label {
    frame,
    exposure: sensor.Exposure(@exposures[frame]),
    frame_length: sensor.FrameLength(length_for(@exposures[frame])),
    gain: sensor.Gain(@gains[frame]),
    lens: if start == end { :settled(start) } else { :moving(start, end) },
  }
}

type Step = set_preview(Settings) | stop_preview | submit(Settings) | cancel(Age) | gap

fn compare(steps: [Step], lag: Size) {
  var rig = Rig { link: Link { lag } }, model = Model {}
  for step in steps + List.filled(5 * steps.size + 20, Step.gap) {
    match step {
      :set_preview(settings) => {
        rig.set_preview(settings)
        model.preview = settings
      }
      :stop_preview => {
        rig.stop_preview()
        model.preview = none
      }
      :submit(settings) => {
        model.waiting.push_back(Request { number: rig.record.requests.size, settings })
        rig.submit([settings], retries: 0)
      }
      :cancel(age) => {
        number = rig.record.number_at(age)
        expect rig.cancel(number) == model.cancel(number, rig.link.next_frame)
      }
      :gap => {
        rig.step()
        model.gap()
      }
    }
  }

  for image in rig.record.truth { expect image == model.label(image.frame) }
  expect rig.picture_frames().size == rig.record.requests.size - rig.record.canceled.size
  expect rig.picture_frames().map(frame => Int(frame)) == model.pictures.keys()
}

test "every frame is as the model says" (steps: List<Step>, lag: Lag) { compare(steps, lag) }

// With few values, the preview and the requests often find each other's settings in place.
fn familiar_shot(edit rng: random.Rng) -> Settings {
  exposures: [u16] = [500, 1000, 3325, 8000, 9000]
  gains: [u16] = [16, 32, 64]
  focuses: [u16] = [0, 0, 0, 100, 256, 1023]
  shot(exposures[rng.below(5)], gains[rng.below(3)], focuses[rng.below(6)])
}

test "every frame of a long, busy run is as the model says" (seed: u64, lag: Lag) {
  var rng = random.new(seed), steps = List<Step>()
  for _ in 0..300 {
    steps.push(match rng.below(20) {
      0..=5 => :set_preview(familiar_shot(edit rng))
      6 => :stop_preview
      7..=8 => :submit(familiar_shot(edit rng))
      else => :gap
    })
  }

  compare(steps, lag)
}

test "every frame of a long run with many cancels is as the model says" (seed: u64, lag: Lag) {
  var rng = random.new(seed), steps = List<Step>()
  for _ in 0..300 {
    steps.push(match rng.below(20) {
      0..=1 => :set_preview(familiar_shot(edit rng))
      2 => :stop_preview
      3..=7 => :submit(familiar_shot(edit rng))
      8..=12 => :cancel(rng.below(8))
      else => :gap
    })
  }

  compare(steps, lag)
}
