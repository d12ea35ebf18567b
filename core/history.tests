import ../sensor { Bus, Focus, Gain }
import ../simulator { Delivery, Sensor }

test "each setting appears in the labels after its own delay" {
  var history = History.new()
  for write in [Write.gain(32), :exposure(2000), :focus(300)] { history.record(write, 5) }
  labels = List.filled_by(4, i => history.label(5 + i) else panic("it's recent"))
  expect labels.map(label => (label.gain, label.exposure, label.lens)) == [
    (16, 1000, :settled(0)),
    (32, 1000, :moving(0, 256)),
    (32, 2000, :moving(256, 300)),
    (32, 2000, :settled(300)),
  ]
}

test "a frame that's too old gets no label, and not a guess" {
  var history = History.new()
  for frame in 0..100 { history.record(:gain(Gain(16 + frame)), frame) }
  expect history.label(86)?.gain == 101
  expect history.label(85) is none
}

test "frames without writes forget nothing" {
  var history = History.new()
  history.record(:focus(1023), 3)
  history.record(:gain(32), 1 << 50)
  expect history.label(0)?.lens == :settled(0)
  expect history.label(1 << 50)?.lens == :settled(1023)
  expect history.label(1 << 50)?.gain == 16
}

type Step = wait | write(Write, Delivery)

test "labels agree with the sensor, whatever is written and whenever it lands" (steps: List<Step>) {
  var chip = Sensor.new(), history = History.new()
  for step in steps + List.filled(6, Step.wait) {
    match step {
      :wait => _ = chip.run_to_gap()
      :write(write, delivery) => {
        // The simulator stops at an exposure that doesn't fit, and the driver never sends one.
        next = history.latest().after(write, 0)
        if Int(next.exposure) + sensor.exposure_margin > next.frame_length { continue }
        chip.deliver_next([delivery])
        answer = with Bus = edit chip { Bus.write(write) }
        if answer is :landed(frame) { history.record(write, frame) }
      }
    }

    while chip.next_image() is some(truth) { expect history.label(truth.frame) == truth }
  }
}
