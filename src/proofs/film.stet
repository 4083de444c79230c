// Why there are always steps from one version's board to the next.
part of film

proof fn marks_can_follow(
  marks: [Mark],
  entries: [Entry],
  next_marks: [Mark],
  next_entries: [Entry],
  version: Int,
) {
  require are_marks_of(marks, entries), are_marks_of(next_marks, next_entries)
  require has_distinct_words(entries),
    is_written_before(entries, version),
    is_new_or_kept(next_entries, entries, version)
  claim steps.can_follow(marks, next_marks)
}
