// Counts the requests that still stand, which are those that haven't been canceled. The limit on
// the requests that are under way is stated in these terms, and none of this is compiled.

// Counts the numbers from `from` up to `to` that aren't in `canceled`.
pub spec fn between(canceled: [Size], from: Int, to: Int) -> Int {
  claim 0 <= result <= max(to - from, 0)
  decreases max(to - from, 0)

  if to <= from { return 0 }
  between(canceled, from, to - 1) + if was_canceled(canceled, to - 1) { 0 } else { 1 }
}

pub spec fn was_canceled(canceled: [Size], request: Int) -> Bool {
  any number in canceled { number == request }
}

// Canceled requests at the end add nothing.
pub proof fn ignores_a_run(canceled: [Size], from: Int, first: Int, to: Int) {
  require from <= first <= to, every request in first..to { was_canceled(canceled, request) }
  claim between(canceled, from, to) == between(canceled, from, first)
  decreases to - first

  if to > first { ignores_a_run(canceled, from, first, to - 1) }
}
