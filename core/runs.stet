// Which positions in the queue hold canceled requests. Any number of them in a row can be stepped
// over at once, and no call's work depends on how many there are.

// A length is 0 for a request that isn't canceled. The first and the last of each run of canceled
// ones have that run's length, and those in between have some length other than 0.
//
// No position from `clear_from` on is canceled, so a queue without cancels needn't read a length.
pub type Runs { lengths: Deque<Size>, clear_from: Size } where clear_from <= lengths.size
  claim every at in @clear_from..@lengths.size { @lengths[at] == 0 }
  claim every at in 0..@lengths.size {
    if @has(at) and not @has(at - 1) { @is_run(at, at + @lengths[at]) }
  }

  claim every at in 0..@lengths.size {
    if @has(at) and not @has(at + 1) { @is_run(at + 1 - @lengths[at], at + 1) }
  }

pub spec fn Runs.count(self) -> Int { @lengths.size }

// Whether a position is canceled.
pub spec fn Runs.has(self, at: Int) -> Bool { 0 <= at < @lengths.size and @lengths[at] > 0 }

// Whether the positions from `first` up to `end` are canceled, and those on either side aren't.
pub spec fn Runs.is_run(self, first: Int, end: Int) -> Bool {
  0 <= first <= end <= @lengths.size
    and not @has(first - 1)
    and not @has(end)
    and every at in first..end { @has(at) }
}

pub fn Runs.new() -> Runs { Runs { lengths: Deque(), clear_from: 0 } }

// Whether no position is canceled.
pub fn Runs.is_clear(self) -> Bool {
  claim if result {
    every at in 0..@count() { not @has(at) }
  }

  @clear_from == 0
}

// Adds a position at the end, which isn't canceled.
pub fn Runs.push_back(edit self) {
  claim @count() == (old self).count() + 1
  claim every at in 0..@count() { @has(at) == (old self).has(at) }

  @lengths.push_back(0)
}

// Removes the first position, so that the others each move down by one.
pub fn Runs.pop_front(edit self) {
  proved require @count() > 0
  claim @count() == (old self).count() - 1
  claim every at in 0..@count() { @has(at) == (old self).has(at + 1) }

  rest = @lengths[0] - 1
  @lengths.pop_front()
  if @clear_from > 0 { @clear_from -= 1 }
  if rest > 0 {
    @lengths[0] = rest
    @lengths[rest - 1] = rest
  }
}

// Cancels a position, which joins the runs on either side of it.
pub fn Runs.cancel(edit self, at: Size) {
  proved require at < @count() and not @has(at)
  claim @count() == (old self).count()
  claim every other in 0..@count() { @has(other) == (other == at or (old self).has(other)) }

  first = @before(at) + 1
  end = @after(at)
  @clear_from = max(@clear_from, end)
  @lengths[first] = end - first
  @lengths[at] = end - first
  @lengths[end - 1] = end - first
}

// Returns the next position that isn't canceled, or the size.
pub fn Runs.after(self, at: Size) -> Size {
  proved require at < @count() and not @has(at)
  claim @is_run(at + 1, result)

  next = at + 1
  if next < @clear_from { next + @lengths[next] } else { next }
}

// Returns the previous position that isn't canceled, or -1.
pub fn Runs.before(self, at: Size) -> Int {
  proved require at <= @count() and not @has(at)
  claim @is_run(result + 1, at)

  at - 1 - (@lengths.get(at - 1) else 0)
}
