// Counts the requests that are under way, for the limit on them. They run from the oldest
// unfinished request up to the first that's waiting. Failed ones count, and canceled ones don't.
// None of this is compiled.

// Counts the numbers from `from` up to `to` that aren't in `canceled`.
pub spec fn count(canceled: [Size], from: Int, to: Int) -> Int {
  claim 0 <= result <= max(to - from, 0)
  decreases max(to - from, 0)

  if to <= from { return 0 }
  count(canceled, from, to - 1) + if was_canceled(canceled, to - 1) { 0 } else { 1 }
}

pub spec fn was_canceled(canceled: [Size], request: Int) -> Bool {
  any number in canceled { number == request }
}

// Canceled requests at the end add nothing.
pub proof fn ignores_a_run(canceled: [Size], from: Int, first: Int, to: Int) {
  require from <= first <= to, every request in first..to { was_canceled(canceled, request) }
  claim count(canceled, from, to) == count(canceled, from, first)
  decreases to - first

  if to > first { ignores_a_run(canceled, from, first, to - 1) }
}
