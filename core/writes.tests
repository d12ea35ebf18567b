import sim
import tasks
import ../simulator { Delivery, Sensor }

type Rig { chip: Sensor = Sensor.new(), history: History = History.new(), spill: Spill = Spill {} }

// Serves the next gap, and returns the writes that were sent in it.
fn Rig.gap(
  edit self,
  target: Settings,
  deliveries: [Delivery] = [],
  order: Order = :gain_exposure_focus,
) -> List<Write> {
  frame = @chip.run_to_gap()
  @chip.deliver_next(deliveries)
  with Bus = edit @chip {
    earlier = Bus.write.calls.size
    @spill = send(edit @history, target, frame, @spill.room_in(frame), order)
    Bus.write.calls[earlier..].map(call => call.args.write)
  }
}

const short = sensor.reset_settings
const long = Settings { ..short, exposure: 9000 }

test frame_length_for {
  1      => 3333
  3325   => 3333
  3326   => 3334
  65_527 => 65_535
}

test "a frame is stretched before a long exposure, and shortened after it" {
  var rig = Rig {}
  expect rig.gap(long) == [:frame_length(9008), :exposure(9000)]
  expect rig.gap(long) == []
  expect rig.gap(short) == [:exposure(1000), :frame_length(3333)]
}

test "gain goes first, or last if that's asked for" {
  var rig = Rig {}
  expect rig.gap(Settings { ..long, gain: 32 }) == [:gain(32), :frame_length(9008), :exposure(9000)]
  expect rig.gap(short, order: :focus_exposure_gain)
    == [:exposure(1000), :frame_length(3333), :gain(16)]
}

test "focus goes before the exposure, or last if that's asked for" {
  var rig = Rig {}
  expect rig.gap(Settings { ..long, focus: 9 }, order: :focus_exposure_gain)
    == [:focus(9), :frame_length(9008), :exposure(9000)]
  expect rig.gap(short) == [:exposure(1000), :frame_length(3333), :focus(0)]
}

test "nothing follows a late write until the next gap" {
  var rig = Rig {}
  expect rig.gap(long, [:late(1)]) == [:frame_length(9008)]
  expect rig.gap(long) == [:exposure(9000)]
}

test "a refused write is sent again, but only while the gap lasts" {
  var rig = Rig {}
  expect rig.gap(long, [:refused, :refused, :refused]) == List.filled(3, Write.frame_length(9008))
  expect rig.gap(long) == []  // Nothing shows that those three didn't go into this gap.
  expect rig.gap(long, [:refused]) == [:frame_length(9008), :frame_length(9008), :exposure(9000)]
}

// Returns the room in gap 1, and in gap 2 if gap 1 is skipped, after three writes were due in
// gap 0.
fn room_after(deliveries: [Delivery]) -> (Room, Room) {
  var rig = Rig {}
  _ = rig.gap(Settings { ..long, gain: 32 }, deliveries)
  (rig.spill.room_in(1), rig.spill.room_in(2))
}

test room_after {
  [:on_time, :on_time, :on_time] => (3, 3)
  [:refused, :refused, :on_time] => (3, 3)
  [:refused, :on_time, :late(1)] => (2, 3)
  [:refused, :late(1)]           => (1, 3)
  [:on_time, :on_time, :refused] => (2, 2)
  [:refused, :refused, :refused] => (0, 0)
}

// The simulator panics if an exposure doesn't fit.
test "no gap is overrun, and every exposure fits its frame" (
  gaps: List<(Settings, List<Delivery>, Order)>,
) {
  var rig = Rig {}
  for (target, deliveries, order) in gaps { _ = rig.gap(target, deliveries, order) }
  for _ in 0..3 { _ = rig.chip.run_to_gap() }
  expect rig.chip.overruns == 0
}

test "a bus whose frame count goes backward stops the driver, since labels would be false" {
  sim.allow_panics(1)
  Bus.write.answer_next(:landed(4))
  was_stopped = {
    _ = tasks.isolated(() => {
      var history = History.new()
      send(edit history, long, 5, 3, :gain_exposure_focus)
    })

    false
  } catch tasks.StopReport(_) {
    true
  }

  expect was_stopped
}
