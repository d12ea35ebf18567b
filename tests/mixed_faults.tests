// Generated runs, in which every kind of fault can meet every other. The rig checks each label and
// each report as they come.

import random
import ../sensor { Frame, Settings }
import ../simulator { Delivery }
import ./buses { stuck_lens }
import ./link { Lag, Link }
import ./record { Age }
import ./rig { Rig, shot }

// With few values, a request often finds some of its settings already in place.
type Choice = Int where 0 <= it < 3
const exposures: [u16] = [1000, 3326, 65_527]
const gains: [u16] = [16, 17, 256]
const focuses: [u16] = [0, 256, 1023]

// A bit of a frame's number.
type Bit = Int where 0 <= it < 56

type Trouble =
  | bad_write(Delivery)
  | skip_gap
  | stale_gap
  | stale_then_fresh_gap
  | damage_image
  | flip_bit_in_number(Bit)
  | lose_image

type Step =
  | submit(Settings)
  | submit_familiar(Choice, Choice, Choice)
  | set_preview(Choice, Choice, Choice)
  | stop_preview
  | cancel(Age)
  | run(Choice)
  | run_with_images_first
  | trouble(Trouble)

fn Rig.perform(edit self, step: Step, retries: Size) {
  match step {
    :submit(settings) => @submit([settings], retries)
    :submit_familiar(exposure, gain, focus) =>
      @submit([shot(exposures[exposure], gains[gain], focuses[focus])], retries)
    :set_preview(exposure, gain, focus) =>
      @set_preview(shot(exposures[exposure], gains[gain], focuses[focus]))
    :stop_preview => @stop_preview()
    :cancel(age) => _ = @cancel(@record.number_at(age))
    :run(more) => for _ in 0..=more { @step() }
    :run_with_images_first => @step_in(:images_first)
    :trouble(:bad_write(delivery)) => @chip.deliver_next([delivery])
    :trouble(:skip_gap) => _ = @chip.run_to_gap()
    :trouble(:stale_gap) => {
      frame = @chip.run_to_gap()
      _ = @chip.run_to_gap()
      @serve(frame)
    }
    :trouble(:stale_then_fresh_gap) => {
      frame = @chip.run_to_gap()
      next = @chip.run_to_gap()
      @serve(frame)
      @serve(next)
    }
    :trouble(:damage_image) => @link.damaged.add(@link.next_frame)
    :trouble(:flip_bit_in_number(bit)) => {
      @link.damaged.add(@link.next_frame)
      @link.wrong_numbers[@link.next_frame] = @link.next_frame ^ (1 << bit)
    }
    :trouble(:lose_image) => @link.lost.add(@link.next_frame)
  }
}

fn play(steps: [Step], lag: Size, retries: Size) -> Rig {
  var rig = Rig { link: Link { lag } }
  for step in steps { rig.perform(step, retries) }
  rig.finish()
  rig
}

test "every request is reported, whatever goes wrong" (
  steps: List<Step>,
  lag: u8,
  retries: Choice,
) {
  rig = play(steps, lag % 20, retries)
  expect rig.record.outcomes.size == rig.record.requests.size
}

test "one fault costs a request at most one retry" (steps: List<Step>, lag: Lag) {
  rig = play(steps, lag, retries: steps.count(step => step is :trouble(_)))
  expect rig.picture_frames().size == rig.record.requests.size - rig.record.canceled.size
}

// After each step, one of two rigs gets an extra image, some way above the current frame.
test "a damaged image that's ignored changes no write, label or report" (
  steps: List<(Step, Frame)>,
  lag: Lag,
  retries: Choice,
) {
  var rig = Rig { link: Link { lag } }
  for (step, distance) in steps {
    rig.perform(step, retries)
    rig.pass_image(min(rig.record.current_frame + 1 + distance, Size.largest()), is_intact: false)
  }

  rig.finish()
  plain = play(steps.map(((step, _)) => step), lag, retries)
  expect rig.record.writes == plain.record.writes
  expect rig.record.labels == plain.record.labels
  expect rig.record.outcomes == plain.record.outcomes
}

fn any_trouble(edit rng: random.Rng) -> Trouble {
  troubles = [
    Trouble.bad_write(:refused),
    :bad_write(:late(1)),
    :bad_write(:late(2)),
    :skip_gap,
    :stale_gap,
    :stale_then_fresh_gap,
    :damage_image,
    :flip_bit_in_number(rng.below(5)),
    :flip_bit_in_number(rng.below(56)),
    :lose_image,
  ]

  troubles[rng.below(troubles.size)]
}

// Generated lists are short, so these runs are for the states that take a while to reach.
test "a long, busy run keeps every rule" (seed: u64, lag: Lag, retries: Choice) {
  var rng = random.new(seed), steps = List<Step>()
  for _ in 0..150 {
    focus = if rng.below(4) == 0 { rng.below(3) } else { 0 }
    steps.push(:submit_familiar(rng.below(3), rng.below(3), focus))
    if rng.below(4) == 0 { steps.push(:trouble(any_trouble(edit rng))) }
    steps.push(if rng.below(4) == 0 { :run_with_images_first } else { :run(rng.below(3)) })
  }

  expect play(steps, lag, retries).record.outcomes.size == 150
}

// Returns a long run in which the preview keeps changing, and is sometimes left to recover.
fn preview_steps(seed: u64, has_requests: Bool) -> List<Step> {
  var rng = random.new(seed), steps = List<Step>()
  for _ in 0..400 {
    match rng.below(20) {
      0..=3 => steps.push(:set_preview(rng.below(3), rng.below(3), rng.below(3)))
      4 => steps.push(:stop_preview)
      5 if has_requests => steps.push(:submit_familiar(rng.below(3), rng.below(3), rng.below(3)))
      6..=8 => steps.push(:trouble(any_trouble(edit rng)))
      9 => steps.grow_by(rng.below(4), :trouble(:bad_write(:refused)))
      10 => steps.push(:run_with_images_first)
      else => steps.push(:run(rng.below(2)))
    }
  }

  steps
}

test "a long run with a preview keeps every rule" (seed: u64, lag: Lag, retries: Choice) {
  rig = play(preview_steps(seed, has_requests: true), lag, retries)
  expect rig.record.outcomes.size == rig.record.requests.size
}

test "whatever goes wrong, a preview's new gain only shows with its own exposure" (seed: u64) {
  rig = play(preview_steps(seed, has_requests: false), 0, 0)
  for frame in 1..rig.record.truth.size {
    image = rig.record.truth[frame]
    if image.gain != rig.record.truth[frame - 1].gain {
      expect rig.record.previews.any(
        set => set.exposure == image.exposure and set.gain == image.gain
      )
    }
  }
}

// The rig holds the driver to frame n + 6, here and whenever the run has a quiet spell.
test "whatever went wrong before, the preview recovers though the lens refuses its writes" (
  seed: u64,
  lag: Lag,
  retries: Choice,
) {
  var rng = random.new(seed), rig = Rig { link: Link { lag } }
  for step in preview_steps(seed, has_requests: true)[..200] {
    if rng.below(10) == 0 { rig.lens.refusals = rng.below(30) }
    rig.perform(step, retries)
    if rng.below(10) > 0 or rig.driver.outstanding() > 0 { continue }
    for _ in 0..8 { rig.step() }
  }

  rig.lens = stuck_lens
  rig.set_preview(shot(exposures[rng.below(3)], gains[rng.below(3)], 100))
  rig.finish()
  while rig.promises.gaps_punctual_but_for_focus < 10 { rig.step() }
}

// Returns a long run with more requests than the sensor can take, some of which are canceled.
fn cancel_steps(seed: u64) -> List<Step> {
  var rng = random.new(seed), steps = List<Step>()
  for step in preview_steps(seed, has_requests: true)[..150] {
    steps.push(step)
    if rng.below(3) == 0 { steps.push(:submit_familiar(rng.below(3), rng.below(3), 0)) }
    if rng.below(3) == 0 { steps.push(:cancel(rng.below(8))) }
  }

  steps
}

test "a long run with cancels keeps every rule" (seed: u64, lag: Lag, retries: Choice) {
  rig = play(cancel_steps(seed), lag, retries)
  expect rig.record.outcomes.size == rig.record.requests.size
}

// After each request, one of two rigs gets up to 49 more, and cancels them in any order.
test "requests that are canceled before a gap change no write, label or other report" (
  seed: u64,
  lag: Lag,
  retries: Choice,
) {
  steps = cancel_steps(seed).filter(step => step is not :cancel(_))
  var rng = random.new(seed), rig = Rig { link: Link { lag } }
  for step in steps {
    rig.perform(step, retries)
    if step is not :submit_familiar(_, _, _) { continue }
    var extras = List.filled_by(rng.below(2) * rng.below(50), at => rig.record.requests.size + at)
    rig.submit(List.filled(extras.size, shot(20_000, 99, 700)))
    rng.shuffle(edit extras)
    for request in extras { expect rig.cancel(request) }
  }

  rig.finish()
  plain = play(steps, lag, retries)

  expect rig.record.writes == plain.record.writes
  expect rig.record.labels == plain.record.labels
  expect rig.record.outcomes.filter(outcome => outcome != :canceled) == plain.record.outcomes
}
