import diff

// The items that keep their order from one list to the other, as pairs of their positions in each.
pub fn in_common<T: Key>(before: [T], after: [T]) -> List<(Size, Size)> {
  claim every pair in result {
    pair.0 < before.size and pair.1 < after.size and before[pair.0] == after[pair.1]
  }

  claim every j in 0..result.size {
    every i in 0..j { result[i].0 < result[j].0 and result[i].1 < result[j].1 }
  }

  // The library's search isn't proved, so a pair is only used if its items really are the same, and
  // come after the last pair's.
  var pairs = List<(Size, Size)>()
  for change in diff.items(before, after) {
    :same(from, to) = change else continue
    if pairs.last() is some(last) and (from <= last.0 or to <= last.1) { continue }
    if before[from] == after[to] { pairs.push((from, to)) }
  }

  pairs
}

expect in_common(["a", "b", "c"], ["b", "c", "d", "a"]) == [(1, 0), (2, 1)]
