import random

// Checks every step that can be taken against a plain search of the flags.
fn expect_same(runs: Runs, is_canceled: [Bool]) {
  expect runs.is_clear() == not is_canceled.has(true)
  for at in 0..=is_canceled.size {
    if is_canceled.get(at) == true { continue }
    expect runs.before(at) == (is_canceled[..at].find_last_where(flag => not flag) else -1)
    if at < is_canceled.size {
      later = is_canceled[at + 1..]
      expect runs.after(at) == at + 1 + (later.find(false) else later.size)
    }
  }
}

test "canceled positions are stepped over, in whatever order they come and go" (seed: u64) {
  var rng = random.new(seed), runs = Runs.new(), is_canceled = List<Bool>()
  for _ in 0..200 {
    choice = rng.below(10)
    if choice < 3 or is_canceled.is_empty() {
      runs.push_back()
      is_canceled.push(false)
    } else if choice < 5 {
      runs.pop_front()
      _ = is_canceled.remove(0)
    } else {
      at = rng.below(is_canceled.size)
      if not is_canceled[at] { runs.cancel(at) }
      is_canceled[at] = true
    }

    expect_same(runs, is_canceled)
  }
}
