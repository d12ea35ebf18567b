// Which positions in the queue hold canceled requests. Any number of them in a row can be stepped
// over at once, and no call's work depends on how many there are.

// A length is 0 for a request that isn't canceled. The first and the last of each run of canceled
// ones have that run's length, and those in between have some length other than 0.
//
// No position from `clear_from` on is canceled, so a queue without cancels needn't read a length.
pub type Runs { lengths: Deque<Size>, clear_from: Size }

pub fn Runs.new() -> Runs { Runs { lengths: Deque(), clear_from: 0 } }

// Whether no position is canceled.
pub fn Runs.is_clear(self) -> Bool { @clear_from == 0 }

// Adds a position at the end, which isn't canceled.
pub fn Runs.push_back(edit self) { @lengths.push_back(0) }

// Removes the first position, so that the others each move down by one.
pub fn Runs.pop_front(edit self) {
  require @lengths.size > 0

  rest = @lengths[0] - 1
  @lengths.pop_front()
  if @clear_from > 0 { @clear_from -= 1 }
  if rest > 0 {
    @lengths[0] = rest
    @lengths[rest - 1] = rest
  }
}

// Cancels a position, which joins the runs on either side of it.
pub fn Runs.cancel(edit self, at: Size) {
  require at < @lengths.size

  first = @before(at) + 1
  end = @after(at)
  @clear_from = max(@clear_from, end)
  @lengths[first] = end - first
  @lengths[at] = end - first
  @lengths[end - 1] = end - first
}

// Returns the next position that isn't canceled, or the size. `at` mustn't be canceled itself.
pub fn Runs.after(self, at: Size) -> Size {
  next = at + 1
  if next < @clear_from { next + @lengths[next] } else { next }
}

// Returns the previous position that isn't canceled, or -1. `at` mustn't be canceled itself.
pub fn Runs.before(self, at: Size) -> Int { at - 1 - (@lengths.get(at - 1) else 0) }
