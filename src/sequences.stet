import diff

// The items that keep their order from one list to the other, as pairs of their positions in each.
pub fn in_common<T: Key>(before: [T], after: [T]) -> List<(Size, Size)> {
  claim every pair in result {
    pair.0 < before.size and pair.1 < after.size and before[pair.0] == after[pair.1]
  }

  // The library's search isn't proved, so a pair is only used if its items really are the same.
  var pairs = List<(Size, Size)>()
  for change in diff.items(before, after) {
    if change is :same(from, to) and before[from] == after[to] { pairs.push((from, to)) }
  }

  pairs
}

expect in_common(["a", "b", "c"], ["b", "c", "d", "a"]) == [(1, 0), (2, 1)]
