import ../sensor { Frame }

const wanted = sensor.reset_settings

fn good_label(frame: Frame) -> Label {
  Label { frame, exposure: 1000, frame_length: 3333, gain: 16, lens: :settled(0) }
}

// Returns a queue with a request for each count of retries, booked for frames 10, 11 and so on.
fn booked_queue(retries: [Size]) -> Queue {
  var queue = Queue.new()
  for id, count in retries {
    expect queue.submit(wanted, count) == id
    queue.book(10 + id)
  }

  queue
}

test "a request is reported once, when it has its picture" {
  var queue = booked_queue([0])
  expect queue.next_report() is none
  queue.receive(good_label(10), true)
  expect queue.next_report() == Report { request: 0, outcome: :captured(good_label(10)) }
  expect queue.next_report() is none
  expect queue.submit(wanted, 0) == 1
}

test "a picture with any wrong setting isn't accepted" {
  var queue = booked_queue([0])
  good = good_label(10)
  wrong = each(
    Label { ..good, exposure: 1001 },
    Label { ..good, gain: 17 },
    Label { ..good, lens: :settled(1) },
    Label { ..good, lens: :moving(5, 0) },
  )

  queue.receive(wrong, true)
  expect queue.next_report()?.outcome == :failed(:missed_write)
}

test "a failure isn't reported ahead of an earlier request" {
  var queue = booked_queue([0, 0])
  queue.spoil(1, :missed_write)
  expect queue.next_report() is none
  queue.receive(good_label(10), true)
  expect queue.next_report()?.request == 0
  expect queue.next_report() == Report { request: 1, outcome: :failed(:missed_write) }
}

test "a retry undoes later bookings for free, and doesn't revive a failed request" {
  var queue = booked_queue([1, 0, 0])
  queue.spoil(1, :missed_write)
  queue.spoil(0, :damaged)
  expect queue.last_booking() is none
  for frame in [20, 21] { queue.book(frame) }
  expect queue.next_waiting() is none
  for frame in [20, 21] { queue.receive(good_label(frame), true) }
  expect queue.next_report()?.outcome == :captured(good_label(20))
  expect queue.next_report()?.outcome == :failed(:missed_write)
  expect queue.next_report()?.outcome == :captured(good_label(21))
}
