// Why the marks of the two columns are those of the whole board.
part of marks

proof fn both_columns_are_marked(
  left: [Mark],
  right: [Mark],
  entries: [Entry],
  left_entries: [Entry],
  right_entries: [Entry],
) {
  require has_distinct_words(entries),
    are_marks_of(left, left_entries),
    are_marks_of(right, right_entries)
  require (entries == left_entries and right_entries.is_empty())
    or (entries.get(left_entries.size) is some(divider)
      and divider.words().is_empty()
      and entries == left_entries + [divider] + right_entries)
  claim are_marks_of(left + right, entries)
}
