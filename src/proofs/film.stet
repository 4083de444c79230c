// Why there are always steps from one version's board to the next.
part of film

proof fn marks_can_follow(
  marks: [Mark],
  rows: [Row],
  next_marks: [Mark],
  next_rows: [Row],
  version: Int,
) {
  require are_marks_of(marks, rows), are_marks_of(next_marks, next_rows)
  require has_distinct_words(rows),
    is_written_before(rows, version),
    is_new_or_kept(next_rows, rows, version)
  claim steps.can_follow(marks, next_marks)
}
