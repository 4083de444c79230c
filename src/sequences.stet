import diff

// The items that keep their order from one list to the other, as pairs of their positions in each.
pub fn in_common<T: Key>(before: [T], after: [T]) -> List<(Size, Size)> {
  diff.items(before, after).filter_map(change => {
    if change is :same(from, to) { (from, to) } else { none }
  })
}

expect in_common(["a", "b", "c"], ["b", "c", "d", "a"]) == [(1, 0), (2, 1)]
