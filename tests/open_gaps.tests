// A gap's room on a bus whose writes can hang and then be refused, which the simulator's can't.

import framesync { Driver }
import random
import ../sensor { Bus, Frame, Write }
import ./rig { shot }

// What happens to a write once it has hung for some frames. A hang ends in the middle of a frame.
data Fate { hang: Size = 0, is_refused: Bool = false }

// It only keeps the time, and notes the frame that each write ended in.
type HangingBus {
  frame: Frame = 0,
  is_gap_open: Bool = false,
  fates: Deque<Fate> = Deque(),
  writes: List<(Frame, Write)> = [],
}

HangingBus is Bus {
  fn write(edit self, write: Write) -> Bus.write {
    fate = @fates.pop_front() else Fate {}
    @frame += fate.hang
    if fate.hang > 0 { @is_gap_open = false }
    @writes.push((@frame, write))
    if fate.is_refused { :refused } else { :landed(@frame) }
  }
}

fn HangingBus.run_to_gap(edit self) -> Frame {
  if @is_gap_open { @frame += 1 }
  @is_gap_open = true
  @frame
}

fn HangingBus.writes_in(self, frame: Frame) -> List<Write> {
  @writes.filter_map(((ended, write)) => if ended == frame { write } else { none })
}

fn serve(edit driver: Driver, edit bus: HangingBus, frame: Frame) {
  with Bus = edit bus { driver.on_gap(frame) }
}

fn serve_next_gap(edit driver: Driver, edit bus: HangingBus) {
  frame = bus.run_to_gap()
  serve(edit driver, edit bus, frame)
}

// Serves gap 0 for a request whose first write hangs until frame 2, and is refused three times.
fn hang_in_gap_0(edit driver: Driver) -> HangingBus {
  var bus = HangingBus {}
  for hang in [2, 0, 0] { bus.fates.push_back(Fate { hang, is_refused: true }) }
  _ = driver.submit(shot(8000, 16, 100))
  serve_next_gap(edit driver, edit bus)
  bus
}

test "if a gap that's over isn't passed, the next one leaves room for the refused writes" {
  var driver = Driver.new()
  var bus = hang_in_gap_0(edit driver)
  for _ in 2..=3 { serve_next_gap(edit driver, edit bus) }
  expect bus.writes_in(2) == List.filled(3, Write.focus(100))
  expect bus.writes_in(3) == [:focus(100), :frame_length(8008), :exposure(8000)]
}

test "passing a gap that's over can overfill the next, even if it's the newest" {
  var driver = Driver.new()
  var bus = hang_in_gap_0(edit driver)
  serve(edit driver, edit bus, 1)
  serve_next_gap(edit driver, edit bus)
  expect bus.writes_in(2).size == 6
}

test "if gaps are only passed while they're open, none gets more writes than fit" (seed: u64) {
  var rng = random.new(seed), driver = Driver.new(), bus = HangingBus {}
  for _ in 0..300 {
    hang = if rng.below(4) == 0 { 1 + rng.below(3) } else { 0 }
    bus.fates.push_back(Fate { hang, is_refused: rng.below(2) == 0 })
  }

  for _ in 0..300 {
    settings = shot(
      sensor.Exposure(1 + 3000 * rng.below(4)),
      sensor.Gain(16 + rng.below(3)),
      sensor.Focus(200 * rng.below(3)),
    )
    match rng.below(20) {
      0 => _ = driver.submit(settings, retries: 0)
      1..=5 => driver.set_preview(settings)
      6..=7 => _ = bus.run_to_gap()
      8 if bus.is_gap_open => serve(edit driver, edit bus, bus.frame)
      else => serve_next_gap(edit driver, edit bus)
    }
  }

  var counts = Map<Frame, Int>()
  for (frame, _) in bus.writes { counts.increment(frame) }
  expect counts.all((_, count) => count <= 3)
}
