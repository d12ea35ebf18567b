fn Sensor.send(edit self, write: Write) -> Bus.write {
  with Bus = edit self { Bus.write(write) }
}

// Runs until `count` frames have ended, and returns their images.
fn Sensor.first_images(edit self, count: Size) -> List<Label> {
  while @images.size < count { _ = @run_to_gap() }
  List.filled_by(count, i => @images[i])
}

fn in_first_gap() -> Sensor {
  var chip = Sensor.new()
  expect chip.run_to_gap() == 0
  chip
}

test "gain takes effect one frame late, and exposure and frame length two" {
  var chip = in_first_gap()
  for write in [Write.gain(32), :frame_length(6000), :exposure(5000)] {
    expect chip.send(write) == :landed(0)
  }

  expect chip.first_images(3).map(image => (image.gain, image.exposure, image.frame_length))
    == [(16, 1000, 3333), (32, 1000, 3333), (32, 5000, 6000)]
  expect chip.overruns == 0
}

test "the lens takes longer to settle the further it goes" {
  var chip = in_first_gap()
  _ = chip.send(:focus(600))
  expect chip.first_images(5).map(image => image.lens)
    == [:settled(0), :moving(0, 256), :moving(256, 512), :moving(512, 600), :settled(600)]
}

test "a late write counts from the frame that it lands in, and a refused one does nothing" {
  var chip = in_first_gap()
  chip.deliver_next([:refused, :late(2)])
  expect chip.send(:gain(99)) == :refused
  expect chip.send(:gain(32)) == :landed(2)
  expect chip.first_images(4).map(image => image.gain) == [16, 16, 16, 32]
}

test "a fourth write misses the gap" {
  var chip = in_first_gap()
  for _ in 0..3 { expect chip.send(:gain(32)) == :landed(0) }
  expect chip.send(:gain(32)) == :landed(1)
  expect chip.overruns == 1
}
